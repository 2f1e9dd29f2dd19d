PASSING: 99.78% of calls were answered within 20 s. The target is 99%.
The 95% confidence range is 95.0-100.0%. It includes the target, so other days could go either way.
In 20 days (seed 7) there were 6,082 calls: 6,076 answered, 6 abandoned and 0 still waiting.
The current roster (50 agents, 400.0 hours a day) passes at 99.78%.

Roster: 50 agents, 400.0 hours a day
Shift  Hours        Topics   Current  Agents  Available
desk   09:00-17:00  tickets       50      50         50

By half hour, on an average day
Period   Agents  Calls  Answered  Abandoned  Waiting  Prompt    95% range   Wait  95% range
09:00      50.0  304.1     303.8        0.3      0.0   99.7%  95.0-100.0%  0.2 s  0.0-0.7 s
09:30      50.0    0.0       0.0        0.0      0.0       -            -      -          -
10:00      50.0    0.0       0.0        0.0      0.0       -            -      -          -
10:30      50.0    0.0       0.0        0.0      0.0       -            -      -          -
11:00      50.0    0.0       0.0        0.0      0.0       -            -      -          -
11:30      50.0    0.0       0.0        0.0      0.0       -            -      -          -
12:00      50.0    0.0       0.0        0.0      0.0       -            -      -          -
12:30      50.0    0.0       0.0        0.0      0.0       -            -      -          -
13:00      50.0    0.0       0.0        0.0      0.0       -            -      -          -
13:30      50.0    0.0       0.0        0.0      0.0       -            -      -          -
14:00      50.0    0.0       0.0        0.0      0.0       -            -      -          -
14:30      50.0    0.0       0.0        0.0      0.0       -            -      -          -
15:00      50.0    0.0       0.0        0.0      0.0       -            -      -          -
15:30      50.0    0.0       0.0        0.0      0.0       -            -      -          -
16:00      50.0    0.0       0.0        0.0      0.0       -            -      -          -
16:30      50.0    0.0       0.0        0.0      0.0       -            -      -          -
All day          304.1     303.8        0.3      0.0   99.7%  95.0-100.0%  0.2 s  0.0-0.7 s

By topic, on an average day
Topic    Agents  Calls  Answered  Abandoned  Waiting  Prompt    95% range   Wait  95% range
tickets      50  304.1     303.8        0.3      0.0   99.7%  95.0-100.0%  0.2 s  0.0-0.7 s

Prompt   the share of all calls answered within 20 s, marked "low" if it's under the target
Wait     the mean time in the queue, including calls that were never answered
Waiting  calls that were still in the queue when the lines closed
Ranges are for the long-run average. Single days vary more.

PASSING: 99.78% of calls were answered within 20 s. The target is 99%.
