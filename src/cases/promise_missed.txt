FAILING: 67.86% of calls were answered within 20 s. The target is 66%. Promises kept: 1 of 2.
The 95% confidence range is 64.6-71.0%.
Adding more of the available shifts didn't lead to a pass.
In 20 days (seed 1) there were 946 calls: 672 answered, 269 abandoned and 5 still waiting.

Promises
Promise            Period   Promised  Reached   95% range
sales all morning  10:00         75%    0.00%    0.0-5.0%  missed
sales all morning  10:30         75%    0.00%    0.0-4.8%  missed
billing answered   All day       85%   86.16%  81.2-90.0%  narrow

Roster: 4 agents, 6.0 hours a day
Shift        Hours        Topics   Agents  Available
billing      09:00-11:00  billing       2          9
early sales  09:00-10:00  sales         2          5

Shifts in the order they were added
Step  Shift        Prompt  Abandoned
1     billing       30.2%      63.6%
2     early sales   42.6%      50.5%
3     billing       61.5%      34.4%
4     early sales   67.8%      28.4%

By half hour, on an average day
Period   Agents  Calls  Answered  Abandoned  Waiting  Prompt   95% range    Wait    95% range
09:00       4.0   14.1      12.1        2.0      0.0   82.6%  75.0-88.3%   8.8 s   5.0-15.7 s
09:30       4.0   12.2      10.8        1.4      0.0   84.8%  76.7-90.5%   7.9 s   3.8-16.0 s
10:00       2.0    8.6       4.1        4.5      0.0   46.1%  38.4-54.2%  24.6 s  19.2-32.5 s  low
10:30       2.0   12.4       6.7        5.5      0.3   49.3%  42.8-56.0%  26.4 s  20.4-35.1 s  low
All day           47.3      33.6       13.4      0.3   67.8%  64.6-71.0%  16.1 s  14.2-18.3 s

By topic, on an average day
Topic    Agents  Calls  Answered  Abandoned  Waiting  Prompt   95% range    Wait    95% range
billing       2   28.6      24.6        3.8      0.1   81.4%  75.4-86.3%  11.3 s   8.2-16.0 s
sales         2   18.8       9.0        9.7      0.1   47.2%  41.8-52.6%  23.3 s  19.2-28.9 s  low

Prompt   the share of all calls answered within 20 s, marked "low" if it's under the target
Wait     the mean time in the queue, including calls that were never answered
Waiting  calls that were still in the queue when the lines closed
Ranges are for the long-run average. Single days vary more.

FAILING: 67.86% of calls were answered within 20 s. The target is 66%. Promises kept: 1 of 2.
