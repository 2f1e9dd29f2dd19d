PASSING: 81.47% of calls were answered within 20 s. The target is 80%. Promises kept: 1 of 1.
The 95% confidence range is 79.7-83.2%. It includes the target, so other days could go either way.
In 100 days (seed 1) there were 7,961 calls: 7,091 answered, 857 abandoned and 13 still waiting.

Promises
Promise  Period  Promised  Reached   95% range
alarms   09:30        90%   90.00%  53.6-98.6%  narrow
alarms   10:30        90%        -           -  untested

Roster: 5 agents, 9.5 hours a day
Shift  Hours        Topics  Agents  Available
desk   09:00-11:00  help         4          8
alarm  09:00-10:30  alarm        1          3

Shifts in the order they were added
Step  Shift  Prompt  Abandoned
1     desk    19.4%      66.7%
2     desk    42.4%      40.5%
3     desk    64.9%      21.9%
4     desk    81.0%      11.1%
5     alarm   81.4%      10.8%

By half hour, on an average day
Period   Agents  Calls  Answered  Abandoned  Waiting  Prompt   95% range    Wait   95% range
09:00       5.0   20.3      18.4        2.0      0.0   83.8%  80.7-86.7%   7.5 s   5.8-9.8 s
09:30       5.0   19.9      17.4        2.5      0.0   78.7%  75.0-82.0%  12.2 s  9.6-16.0 s  low
10:00       5.0   20.1      17.9        2.2      0.0   80.0%  76.6-83.2%  10.4 s  8.1-13.5 s
10:30       4.0   19.3      17.3        1.9      0.1   83.1%  79.8-86.1%   7.6 s  5.9-10.0 s
All day           79.6      70.9        8.6      0.1   81.4%  79.7-83.2%   9.4 s  8.4-10.7 s

By topic, on an average day
Topic  Agents  Calls  Answered  Abandoned  Waiting  Prompt   95% range   Wait   95% range
help        4   79.3      70.6        8.6      0.1   81.4%  79.6-83.1%  9.5 s  8.4-10.7 s
alarm       1    0.3       0.3        0.0      0.0   96.7%  82.8-99.5%  0.6 s   0.0-6.0 s

Prompt   the share of all calls answered within 20 s, marked "low" if it's under the target
Wait     the mean time in the queue, including calls that were never answered
Waiting  calls that were still in the queue when the lines closed
Ranges are for the long-run average. Single days vary more.

PASSING: 81.47% of calls were answered within 20 s. The target is 80%. Promises kept: 1 of 1.
