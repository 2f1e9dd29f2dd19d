PASSING: 92.94% of calls were answered within 20 s. The target is 80%. Promises kept: 1 of 1.
The 95% confidence range is 89.1-95.5%.
In 20 days (seed 1) there were 1,078 calls: 1,020 answered, 56 abandoned and 2 still waiting.

Promises
Promise  Period  Promised  Reached   95% range
steady   09:00        80%   87.88%  78.3-93.6%  narrow

Roster: 6 agents, 10.0 hours a day
Shift    Hours        Topics          Agents  Available
billing  09:00-11:00  billing              1          2
sales    09:00-11:00  sales                1          1
senior   09:00-11:00  billing, sales       2          2
early    09:00-10:00  billing              1          1
late     10:00-11:00  billing, sales       1          3

Shifts in the order they were added
Step  Shift    Prompt  Abandoned
1     early     10.8%      82.9%
2     late      24.8%      64.6%
3     senior    52.2%      37.9%
4     senior    75.0%      19.1%
5     late      79.1%      15.9%
6     billing   88.1%       9.3%
7     sales     94.2%       4.6%

Spare agents taken off
Step  Shift  Prompt  Abandoned
8     late    92.9%       5.2%

By half hour, on an average day
Period   Agents  Calls  Answered  Abandoned  Waiting  Prompt   95% range   Wait   95% range
09:00       5.0   19.4      17.5        1.9      0.0   87.8%  78.3-93.6%  4.2 s  0.9-12.5 s
09:30       5.0    9.8       9.4        0.4      0.0   94.8%  90.3-97.4%  1.9 s   0.3-5.8 s
10:00       5.0    9.5       9.4        0.1      0.0   98.9%  94.2-99.8%  0.4 s   0.0-3.8 s
10:30       5.0   15.2      14.7        0.4      0.1   94.4%  86.9-97.8%  2.7 s  0.0-15.3 s
All day           53.9      51.0        2.8      0.1   92.9%  89.1-95.5%  2.7 s   1.2-5.8 s

By topic, on an average day
Topic    Agents  Calls  Answered  Abandoned  Waiting  Prompt   95% range   Wait  95% range
billing       5   34.0      32.7        1.1      0.1   93.9%  90.2-96.4%  2.9 s  0.9-7.6 s
sales         4   19.9      18.3        1.6      0.0   91.2%  84.8-95.1%  2.4 s  0.8-5.7 s

Prompt   the share of all calls answered within 20 s, marked "low" if it's under the target
Wait     the mean time in the queue, including calls that were never answered
Waiting  calls that were still in the queue when the lines closed
Ranges are for the long-run average. Single days vary more.

PASSING: 92.94% of calls were answered within 20 s. The target is 80%. Promises kept: 1 of 1.
