PASSING: 100.00% of calls were answered within 20 s. The target is 80%. Promises kept: 1 of 1.
The 95% confidence range is 88.7-100.0%.
In 5 days (seed 1) there were 61 calls: 61 answered, 0 abandoned and 0 still waiting.

Promises
Promise  Period  Promised  Reached    95% range
steady   09:00        90%  100.00%  70.0-100.0%  narrow

Roster: 3 agents, 6.0 hours a day
Shift   Hours        Topics          Agents  Available
sales   09:00-11:00  sales                1          2
senior  09:00-11:00  billing, sales       2          4

Shifts in the order they were added
Step  Shift   Prompt  Abandoned
1     senior   70.4%      24.6%
2     senior   91.8%       4.9%
3     sales   100.0%       0.0%

By half hour, on an average day
Period   Agents  Calls  Answered  Abandoned  Waiting  Prompt    95% range   Wait  95% range
09:00       3.0    3.6       3.6        0.0      0.0  100.0%  70.0-100.0%  0.0 s          -
09:30       3.0    3.4       3.4        0.0      0.0  100.0%  68.8-100.0%  0.0 s          -
10:00       3.0    2.4       2.4        0.0      0.0  100.0%  60.8-100.0%  0.0 s          -
10:30       3.0    2.8       2.8        0.0      0.0  100.0%  64.4-100.0%  0.0 s          -
All day           12.2      12.2        0.0      0.0  100.0%  88.7-100.0%  0.0 s          -

By topic, on an average day
Topic    Agents  Calls  Answered  Abandoned  Waiting  Prompt    95% range   Wait  95% range
billing       2    4.6       4.6        0.0      0.0  100.0%  74.9-100.0%  0.0 s          -
sales         3    7.6       7.6        0.0      0.0  100.0%  83.1-100.0%  0.0 s          -

Prompt   the share of all calls answered within 20 s, marked "low" if it's under the target
Wait     the mean time in the queue, including calls that were never answered
Waiting  calls that were still in the queue when the lines closed
Ranges are for the long-run average. Single days vary more.

PASSING: 100.00% of calls were answered within 20 s. The target is 80%. Promises kept: 1 of 1.
