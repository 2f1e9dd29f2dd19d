FAILING: 56.03% of calls were answered within 20 s. The target is 80%.
The 95% confidence range is 51.9-60.1%.
Adding more of the available shifts didn't lead to a pass.
In 20 days (seed 1) there were 1,747 calls: 1,179 answered, 564 abandoned and 4 still waiting.
The current roster (1 agent, 1.5 hours a day) fails at 0.00%.

Roster: 5 agents, 8.0 hours a day
Shift         Hours                     Topics          Current  Agents  Available
billing day   09:00-10:00, 10:15-11:00  billing               0       2          2
sales day     09:00-11:00               sales                 0       1          1
peak          09:30-10:30               billing, sales        0       1          1
returns desk  09:00-10:30               returns               1       1          2

Shifts in the order they were added
Step  Shift        Prompt  Abandoned
1     billing day   12.6%      78.2%
2     billing day   30.5%      57.6%
3     peak          45.0%      42.5%
4     sales day     56.0%      32.3%

By half hour, on an average day
Period   Agents  Calls  Answered  Abandoned  Waiting  Prompt   95% range    Wait    95% range
09:00       4.0   14.3      10.8        3.5      0.0   69.5%  61.5-76.6%  16.3 s  10.2-26.9 s  low
09:30       5.0   28.4      21.6        6.8      0.0   62.9%  56.5-68.9%  22.1 s  16.6-30.4 s  low
10:00       4.0   30.9      16.4       14.4      0.0   40.0%  34.2-46.2%  34.9 s  30.1-41.0 s  low
10:30       3.0   13.8      10.1        3.5      0.2   63.6%  55.6-71.0%  20.9 s  12.2-36.9 s  low
All day           87.3      59.0       28.2      0.2   56.0%  51.9-60.1%  25.5 s  22.1-29.7 s  low

By topic, on an average day
Topic    Agents  Calls  Answered  Abandoned  Waiting  Prompt   95% range    Wait    95% range
billing       3   69.4      46.9       22.4      0.2   54.4%  49.7-59.2%  27.8 s  23.7-33.2 s  low
sales         2   17.9      12.1        5.8      0.0   62.1%  55.5-68.4%  16.5 s  12.5-22.4 s  low
returns       1    0.0       0.0        0.0      0.0       -           -       -            -

Prompt   the share of all calls answered within 20 s, marked "low" if it's under the target
Wait     the mean time in the queue, including calls that were never answered
Waiting  calls that were still in the queue when the lines closed
Ranges are for the long-run average. Single days vary more.

FAILING: 56.03% of calls were answered within 20 s. The target is 80%.
