PASSING: 91.29% of calls were answered within 20 s. The target is 80%. Promises kept: 1 of 1.
The 95% confidence range is 87.4-94.1%.
In 20 days (seed 1) there were 1,022 calls: 957 answered, 65 abandoned and 0 still waiting.

Promises
Promise      Period   Promised  Reached   95% range
quick sales  All day       90%   92.62%  88.9-95.2%  narrow

Roster: 6 agents, 9.0 hours a day
Shift   Hours        Topics          Agents  Available
sales   09:00-11:00  sales                1          2
senior  09:00-11:00  billing, sales       2          3
early   09:00-10:00  billing              2          4
late    10:00-11:00  billing, sales       1          4

Shifts in the order they were added
Step  Shift   Prompt  Abandoned
1     late     15.1%      78.5%
2     late     30.6%      64.0%
3     senior   56.4%      35.2%
4     early    67.6%      24.6%
5     early    75.2%      18.4%
6     sales    86.1%      10.1%
7     late     89.7%       7.3%
8     senior   96.8%       2.2%

Spare agents taken off
Step  Shift  Prompt  Abandoned
9     late    94.9%       3.6%
10    late    91.2%       6.4%

By half hour, on an average day
Period   Agents  Calls  Answered  Abandoned  Waiting  Prompt   95% range   Wait   95% range
09:00       5.0   16.6      15.9        0.7      0.0   93.6%  89.2-96.3%  2.4 s   0.9-5.9 s
09:30       5.0    7.3       7.2        0.1      0.0   98.6%  93.9-99.7%  0.7 s   0.0-4.6 s
10:00       4.0   14.2      12.9        1.3      0.0   88.0%  82.5-92.0%  5.4 s  2.6-11.2 s
10:30       4.0   13.1      11.8        1.3      0.0   87.7%  78.6-93.3%  5.1 s  1.8-12.4 s
All day           51.1      47.9        3.3      0.0   91.2%  87.4-94.1%  3.7 s   2.3-6.2 s

By topic, on an average day
Topic    Agents  Calls  Answered  Abandoned  Waiting  Prompt   95% range   Wait  95% range
billing       5   34.1      31.9        2.2      0.0   90.6%  85.7-94.0%  4.7 s  2.6-8.4 s
sales         4   16.9      15.9        1.1      0.0   92.6%  88.9-95.2%  1.8 s  1.0-3.1 s

Prompt   the share of all calls answered within 20 s, marked "low" if it's under the target
Wait     the mean time in the queue, including calls that were never answered
Waiting  calls that were still in the queue when the lines closed
Ranges are for the long-run average. Single days vary more.

PASSING: 91.29% of calls were answered within 20 s. The target is 80%. Promises kept: 1 of 1.
