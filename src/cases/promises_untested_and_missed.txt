FAILING: 37.56% of calls were answered within 20 s. The target is 80%. Promises kept: 3 of 4.
The 95% confidence range is 30.1-45.6%.
There are no more agents to add.
In 10 days (seed 1) there were 197 calls: 84 answered, 109 abandoned and 4 still waiting.

Promises
Promise        Period   Promised  Reached  95% range
steady         09:00         70%        -          -  untested
steady         10:00         70%        -          -  untested
steady         10:30         70%    0.00%   0.0-9.1%  missed
alarms hourly  09:30         90%        -          -  untested
alarms hourly  10:00         90%        -          -  untested
alarms         All day       90%        -          -  untested
old            All day       90%        -          -

Roster: 2 agents, 2.0 hours a day
Shift  Hours        Topics       Agents  Available
desk   09:00-10:00  help, alarm       2          2

Shifts in the order they were added
Step  Shift  Prompt  Abandoned
1     desk    22.3%      71.1%
2     desk    37.5%      55.3%

By half hour, on an average day
Period   Agents  Calls  Answered  Abandoned  Waiting  Prompt   95% range    Wait     95% range
09:00       2.0    0.0       0.0        0.0      0.0       -           -       -             -
09:30       2.0   10.3       8.4        1.9      0.0   71.8%  56.4-83.5%  22.6 s   10.4-47.8 s  low
10:00       0.0    0.0       0.0        0.0      0.0       -           -       -             -
10:30       0.0    9.4       0.0        9.0      0.4    0.0%    0.0-9.1%  84.5 s  63.0-116.7 s  low
All day           19.7       8.4       10.9      0.4   37.5%  30.1-45.6%  52.1 s   43.6-63.4 s  low

By topic, on an average day
Topic  Agents  Calls  Answered  Abandoned  Waiting  Prompt   95% range    Wait    95% range
help        2   19.7       8.4       10.9      0.4   37.5%  30.1-45.6%  52.1 s  43.6-63.4 s  low
alarm       2    0.0       0.0        0.0      0.0       -           -       -            -
old         0    0.0       0.0        0.0      0.0       -           -       -            -

Prompt   the share of all calls answered within 20 s, marked "low" if it's under the target
Wait     the mean time in the queue, including calls that were never answered
Waiting  calls that were still in the queue when the lines closed
Ranges are for the long-run average. Single days vary more.

FAILING: 37.56% of calls were answered within 20 s. The target is 80%. Promises kept: 3 of 4.
