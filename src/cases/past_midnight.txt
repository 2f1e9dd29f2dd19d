PASSING: 79.06% of calls were answered within 20 s. The target is 72.5%. Promises kept: 1 of 1.
The 95% confidence range is 68.0-87.0%. It includes the target, so other days could go either way.
In 10 days (seed 3) there were 363 calls: 307 answered, 56 abandoned and 0 still waiting.
The current roster (1 agent, 24.0 hours a day) fails at 28.73%. Promises kept: 0 of 1.

Promises
Promise  Period  Promised  Reached   95% range
steady   23:45        55%   71.55%  55.1-83.8%

Roster: 3 agents, 39.5 hours a day
Shift    Hours                     Topics  Current  Agents  Available
all day  08:00-08:00               help          1       1          1
night    22:00-00:05, 00:20-06:00  help          0       2          3

Shifts in the order they were added
Step  Shift  Prompt  Abandoned
1     night   59.1%      30.1%
2     night   79.0%      15.4%

By half hour, on an average day
Period   Agents  Calls  Answered  Abandoned  Waiting  Prompt   95% range    Wait    95% range
23:15       3.0   15.0      12.8        2.2      0.0   78.6%  63.5-88.7%  16.3 s   2.2-54.5 s
23:45       2.3   11.6       9.1        2.5      0.0   71.5%  55.1-83.8%  27.2 s  14.4-51.9 s  low
00:15       2.7    6.8       6.0        0.8      0.0   85.2%  73.1-92.6%  11.2 s   5.8-21.6 s
00:45       3.0    2.9       2.8        0.1      0.0   96.5%  79.1-99.6%   2.3 s   0.0-29.4 s
All day           36.3      30.7        5.6      0.0   79.0%  68.0-87.0%  17.7 s  10.2-31.6 s

By topic, on an average day
Topic  Agents  Calls  Answered  Abandoned  Waiting  Prompt   95% range    Wait    95% range
help        3   36.3      30.7        5.6      0.0   79.0%  68.0-87.0%  17.7 s  10.2-31.6 s

Prompt   the share of all calls answered within 20 s, marked "low" if it's under the target
Wait     the mean time in the queue, including calls that were never answered
Waiting  calls that were still in the queue when the lines closed
Ranges are for the long-run average. Single days vary more.

PASSING: 79.06% of calls were answered within 20 s. The target is 72.5%. Promises kept: 1 of 1.
