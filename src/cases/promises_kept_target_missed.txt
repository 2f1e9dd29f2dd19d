FAILING: 67.41% of calls were answered within 20 s. The target is 95%. Promises kept: 2 of 2.
The 95% confidence range is 60.9-73.3%.
There are no more agents to add.
In 20 days (seed 1) there were 672 calls: 521 answered, 149 abandoned and 2 still waiting.

Promises
Promise      Period   Promised  Reached   95% range
quick sales  All day      100%        -           -
steady       09:00       62.5%   69.87%  60.4-77.9%  narrow

Roster: 2 agents, 4.0 hours a day
Shift   Hours        Topics          Agents  Available
senior  09:00-11:00  billing, sales       2          2

Shifts in the order they were added
Step  Shift   Prompt  Abandoned
1     senior   38.0%      48.4%
2     senior   67.4%      22.2%

By half hour, on an average day
Period   Agents  Calls  Answered  Abandoned  Waiting  Prompt   95% range    Wait    95% range
09:00       2.0   12.4       9.3        3.2      0.0   62.6%  52.1-72.1%  20.5 s  14.1-30.7 s  low
09:30       2.0    0.0       0.0        0.0      0.0       -           -       -            -
10:00       2.0   12.7       9.7        3.0      0.0   67.1%  58.1-75.1%  18.1 s  12.6-26.8 s  low
10:30       2.0    8.5       7.2        1.3      0.1   74.7%  64.4-82.8%  14.7 s  10.3-21.8 s  low
All day           33.6      26.1        7.5      0.1   67.4%  60.9-73.3%  18.1 s  14.5-23.2 s  low

By topic, on an average day
Topic    Agents  Calls  Answered  Abandoned  Waiting  Prompt   95% range    Wait    95% range
billing       2   33.6      26.1        7.5      0.1   67.4%  60.9-73.3%  18.1 s  14.5-23.2 s  low
sales         2    0.0       0.0        0.0      0.0       -           -       -            -

Prompt   the share of all calls answered within 20 s, marked "low" if it's under the target
Wait     the mean time in the queue, including calls that were never answered
Waiting  calls that were still in the queue when the lines closed
Ranges are for the long-run average. Single days vary more.

FAILING: 67.41% of calls were answered within 20 s. The target is 95%. Promises kept: 2 of 2.
