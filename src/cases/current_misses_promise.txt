PASSING: 91.41% of calls were answered within 20 s. The target is 80%. Promises kept: 2 of 2.
The 95% confidence range is 88.5-93.6%.
In 20 days (seed 1) there were 1,595 calls: 1,517 answered, 78 abandoned and 0 still waiting.
The current roster (6 agents, 11.3 hours a day) fails at 84.46%. Promises kept: 1 of 2.

Promises
Promise         Period   Promised  Reached   95% range
steady          10:00         75%   80.47%  72.9-86.3%  narrow
sales answered  All day       85%   96.37%  93.4-98.1%

Roster: 7 agents, 12.3 hours a day
Shift        Hours                     Topics          Current  Agents  Available
billing day  09:00-10:00, 10:15-11:00  billing               3       3          4
sales day    09:00-11:00               sales                 1       1          3
senior       09:00-11:00               billing, sales        2       2          3
peak         09:30-10:30               billing, sales        0       1          3

Shifts in the order they were added
Step  Shift  Prompt  Abandoned
1     peak    91.4%       4.9%

By half hour, on an average day
Period   Agents  Calls  Answered  Abandoned  Waiting  Prompt   95% range   Wait   95% range
09:00       6.0   13.5      13.4        0.1      0.0   98.5%  93.8-99.6%  1.0 s   0.0-4.3 s
09:30       7.0   27.1      26.6        0.4      0.0   95.9%  91.3-97.7%  2.1 s   0.9-4.6 s
10:00       5.5   27.4      24.1        3.3      0.0   80.4%  72.9-86.3%  9.3 s  6.0-14.8 s
10:30       6.0   11.8      11.7        0.1      0.0   98.3%  93.6-99.5%  0.4 s   0.0-1.7 s
All day           79.8      75.8        3.9      0.0   91.4%  88.5-93.6%  4.1 s   2.9-6.1 s

By topic, on an average day
Topic    Agents  Calls  Answered  Abandoned  Waiting  Prompt   95% range   Wait  95% range
billing       6   61.8      58.5        3.3      0.0   90.4%  87.0-93.1%  4.8 s  3.2-7.3 s
sales         4   17.9      17.3        0.7      0.0   94.7%  91.2-96.9%  1.9 s  0.6-4.7 s

Prompt   the share of all calls answered within 20 s, marked "low" if it's under the target
Wait     the mean time in the queue, including calls that were never answered
Waiting  calls that were still in the queue when the lines closed
Ranges are for the long-run average. Single days vary more.

PASSING: 91.41% of calls were answered within 20 s. The target is 80%. Promises kept: 2 of 2.
