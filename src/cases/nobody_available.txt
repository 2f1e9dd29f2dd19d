FAILING: 0.00% of calls were answered within 20 s. The target is 80%. Promises kept: 0 of 1.
The 95% confidence range is 0.0-10.1%.
There are no more agents to add.
In 5 days (seed 1) there were 69 calls: 0 answered, 59 abandoned and 10 still waiting.

Promises
Promise   Period   Promised  Reached  95% range
answered  All day       50%    0.00%  0.0-10.1%  missed

Roster: nobody

By half hour, on an average day
Period   Agents  Calls  Answered  Abandoned  Waiting  Prompt  95% range     Wait       95% range
09:00       0.0    6.6       0.0        6.6      0.0    0.0%  0.0-19.0%  593.7 s  338.1-1069.1 s  low
09:30       0.0    7.2       0.0        5.2      2.0    0.0%  0.0-17.7%  482.5 s   249.8-939.5 s  low
All day           13.8       0.0       11.8      2.0    0.0%  0.0-10.1%  535.7 s   410.5-719.3 s  low

By topic, on an average day
Topic  Agents  Calls  Answered  Abandoned  Waiting  Prompt  95% range     Wait      95% range
help        0   13.8       0.0       11.8      2.0    0.0%  0.0-10.1%  535.7 s  410.5-719.3 s  low

Prompt   the share of all calls answered within 20 s, marked "low" if it's under the target
Wait     the mean time in the queue, including calls that were never answered
Waiting  calls that were still in the queue when the lines closed
Ranges are for the long-run average. Single days vary more.

FAILING: 0.00% of calls were answered within 20 s. The target is 80%. Promises kept: 0 of 1.
