PASSING: 100.00% of calls were answered within 20 s. The target is 80%.
In 2 days (seed 4) there were 2 calls: 2 answered, 0 abandoned and 0 still waiting.

Roster: 1 agent, 1.0 hours a day
Shift  Hours        Topics  Agents  Available
desk   09:00-10:00  help         1          2

Shifts in the order they were added
Step  Shift  Prompt  Abandoned
1     desk   100.0%       0.0%

By half hour, on an average day
Period   Agents  Calls  Answered  Abandoned  Waiting  Prompt  95% range   Wait  95% range
09:00       1.0    0.5       0.5        0.0      0.0  100.0%          -  0.0 s          -
09:30       1.0    0.5       0.5        0.0      0.0  100.0%          -  0.0 s          -
All day            1.0       1.0        0.0      0.0  100.0%          -  0.0 s          -

By topic, on an average day
Topic  Agents  Calls  Answered  Abandoned  Waiting  Prompt  95% range   Wait  95% range
help        1    1.0       1.0        0.0      0.0  100.0%          -  0.0 s          -

Prompt   the share of all calls answered within 20 s, marked "low" if it's under the target
Wait     the mean time in the queue, including calls that were never answered
Waiting  calls that were still in the queue when the lines closed
Ranges are for the long-run average. Single days vary more.

PASSING: 100.00% of calls were answered within 20 s. The target is 80%.
