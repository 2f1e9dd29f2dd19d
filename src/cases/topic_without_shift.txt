FAILING: 67.25% of calls were answered within 20 s. The target is 80%.
The 95% confidence range is 60.6-73.2%.
Adding more of the available shifts didn't lead to a pass.
In 10 days (seed 1) there were 284 calls: 191 answered, 93 abandoned and 0 still waiting.

Roster: 6 agents, 6.0 hours a day
Shift  Hours        Topics  Agents  Available
desk   09:00-10:00  help         6         20

Shifts in the order they were added
Step  Shift  Prompt  Abandoned
1     desk    30.2%      61.3%
2     desk    51.7%      44.4%
3     desk    61.2%      37.0%
4     desk    65.8%      33.8%
5     desk    66.9%      33.1%
6     desk    67.2%      32.7%

By half hour, on an average day
Period   Agents  Calls  Answered  Abandoned  Waiting  Prompt   95% range    Wait    95% range
09:00       6.0   14.9      10.4        4.5      0.0   69.7%  60.7-77.6%  24.5 s  16.3-38.2 s  low
09:30       6.0   13.5       8.7        4.8      0.0   64.4%  54.7-73.1%  21.8 s  13.5-36.1 s  low
All day           28.4      19.1        9.3      0.0   67.2%  60.6-73.2%  23.2 s  17.6-31.4 s  low

By topic, on an average day
Topic  Agents  Calls  Answered  Abandoned  Waiting  Prompt    95% range    Wait    95% range
help        6   19.1      19.1        0.0      0.0  100.0%  95.2-100.0%   0.0 s            -
sales       0    9.3       0.0        9.3      0.0    0.0%     0.0-5.3%  70.8 s  53.9-95.9 s  low

Prompt   the share of all calls answered within 20 s, marked "low" if it's under the target
Wait     the mean time in the queue, including calls that were never answered
Waiting  calls that were still in the queue when the lines closed
Ranges are for the long-run average. Single days vary more.

FAILING: 67.25% of calls were answered within 20 s. The target is 80%.
