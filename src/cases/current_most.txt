FAILING: 50.00% of calls were answered within 20 s. The target is 80%.
The 95% confidence range is 1.6-98.4%. It includes the target, so other days could go either way.
There are no more agents to add.
In 2 days (seed 1) there were 40 calls: 20 answered, 18 abandoned and 2 still waiting.
The current roster (10,000 agents, 4000.0 hours a day) fails at 50.00%.

Roster: 10,000 agents, 4000.0 hours a day
Shift  Hours        Topics  Current  Agents  Available
one    09:00-09:30  help       6000    6000       6000
two    09:00-09:15  help       4000    4000       4000

By half hour, on an average day
Period   Agents  Calls  Answered  Abandoned  Waiting  Prompt    95% range     Wait     95% range
09:00    8000.0   10.0      10.0        0.0      0.0  100.0%  11.0-100.0%    0.0 s             -
09:30       0.0   10.0       0.0        9.0      1.0    0.0%    0.0-89.0%  112.5 s  63.2-205.0 s  low
All day           20.0      10.0        9.0      1.0   50.0%    1.6-98.4%   56.3 s  0.0-1526.8 s  low

By topic, on an average day
Topic  Agents  Calls  Answered  Abandoned  Waiting  Prompt  95% range    Wait     95% range
help    10000   20.0      10.0        9.0      1.0   50.0%  1.6-98.4%  56.3 s  0.0-1526.8 s  low

Prompt   the share of all calls answered within 20 s, marked "low" if it's under the target
Wait     the mean time in the queue, including calls that were never answered
Waiting  calls that were still in the queue when the lines closed
Ranges are for the long-run average. Single days vary more.

FAILING: 50.00% of calls were answered within 20 s. The target is 80%.
