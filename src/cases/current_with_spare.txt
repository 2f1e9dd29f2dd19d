PASSING: 87.79% of calls were answered within 20 s. The target is 80%. Promises kept: 2 of 2.
The 95% confidence range is 84.0-90.8%.
In 20 days (seed 1) there were 1,606 calls: 1,487 answered, 117 abandoned and 2 still waiting.
The current roster (3 agents, 6.0 hours a day) fails at 46.80%. Promises kept: 0 of 2.

Promises
Promise         Period   Promised  Reached   95% range
steady          10:00         75%   83.27%  75.5-89.0%
sales answered  All day       85%   93.59%  89.1-96.3%

Roster: 6 agents, 9.8 hours a day
Shift        Hours                     Topics          Current  Agents  Available
billing day  09:00-10:00, 10:15-11:00  billing               0       1          4
sales day    09:00-11:00               sales                 1       1          3
senior       09:00-11:00               billing, sales        2       2          3
peak         09:30-10:30               billing, sales        0       2          3

Shifts in the order they were added
Step  Shift        Prompt  Abandoned
1     peak          63.1%      24.6%
2     peak          75.0%      15.7%
3     peak          82.8%      11.0%
4     billing day   92.5%       4.3%

Spare agents taken off
Step  Shift  Prompt  Abandoned
5     peak    87.7%       7.3%

By half hour, on an average day
Period   Agents  Calls  Answered  Abandoned  Waiting  Prompt   95% range   Wait   95% range
09:00       4.0   13.6      12.8        0.8      0.0   89.3%  82.8-93.6%  5.1 s  1.4-14.0 s
09:30       6.0   27.3      25.9        1.4      0.0   89.5%  84.6-93.1%  5.0 s   2.7-9.4 s
10:00       5.5   27.5      24.6        3.0      0.0   83.2%  75.5-89.0%  7.3 s  3.7-14.3 s
10:30       4.0   11.9      11.2        0.7      0.1   92.4%  87.6-95.5%  2.9 s   0.8-7.8 s
All day           80.3      74.3        5.8      0.1   87.7%  84.0-90.8%  5.5 s   3.6-8.7 s

By topic, on an average day
Topic    Agents  Calls  Answered  Abandoned  Waiting  Prompt   95% range   Wait  95% range
billing       5   62.4      57.5        4.7      0.1   86.7%  82.8-89.9%  6.1 s  3.9-9.8 s
sales         5   17.9      16.8        1.1      0.0   91.3%  85.0-95.2%  3.4 s  1.4-7.7 s

Prompt   the share of all calls answered within 20 s, marked "low" if it's under the target
Wait     the mean time in the queue, including calls that were never answered
Waiting  calls that were still in the queue when the lines closed
Ranges are for the long-run average. Single days vary more.

PASSING: 87.79% of calls were answered within 20 s. The target is 80%. Promises kept: 2 of 2.
