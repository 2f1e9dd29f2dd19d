PASSING: 99.09% of calls were answered within 20 s. The target is 99%. Promises kept: 2 of 2.
The 95% confidence range is 94.5-99.6%. It includes the target, so other days could go either way.
In 10 days (seed 1) there were 4,405 calls: 4,385 answered, 20 abandoned and 0 still waiting.
The current roster (16 agents, 32.0 hours a day) passes at 100.00%. Promises kept: 2 of 2.

Promises
Promise           Period   Promised  Reached   95% range
tickets answered  All day       99%   99.23%  91.2-99.7%  narrow
all answered      All day       97%   99.54%  95.0-99.8%  narrow

Roster: 11 agents, 22.0 hours a day
Shift  Hours        Topics            Current  Agents  Available
desk   09:00-11:00  tickets, parcels       16      11         16

Spare agents taken off
Step  Shift  Prompt  Abandoned
1     desk   100.0%       0.0%
2     desk    99.9%       0.0%
3     desk    99.9%       0.0%
4     desk    99.7%       0.2%
5     desk    99.0%       0.5%

By half hour, on an average day
Period   Agents  Calls  Answered  Abandoned  Waiting  Prompt    95% range   Wait  95% range
09:00      11.0  207.5     205.5        2.0      0.0   98.0%   89.1-99.2%  0.9 s  0.2-2.5 s  low
09:30      11.0   15.5      15.5        0.0      0.0  100.0%  90.9-100.0%  0.0 s          -
10:00      11.0  135.7     135.7        0.0      0.0  100.0%  90.9-100.0%  0.1 s  0.0-0.6 s
10:30      11.0   81.8      81.8        0.0      0.0  100.0%  90.9-100.0%  0.0 s          -
All day          440.5     438.5        2.0      0.0   99.0%   94.5-99.6%  0.4 s  0.1-1.2 s

By topic, on an average day
Topic    Agents  Calls  Answered  Abandoned  Waiting  Prompt    95% range   Wait  95% range
tickets      11  235.6     233.8        1.8      0.0   98.4%   90.5-99.4%  0.8 s  0.2-2.2 s  low
parcels      11  204.9     204.7        0.2      0.0   99.8%  94.2-100.0%  0.1 s  0.0-0.3 s

Prompt   the share of all calls answered within 20 s, marked "low" if it's under the target
Wait     the mean time in the queue, including calls that were never answered
Waiting  calls that were still in the queue when the lines closed
Ranges are for the long-run average. Single days vary more.

PASSING: 99.09% of calls were answered within 20 s. The target is 99%. Promises kept: 2 of 2.
