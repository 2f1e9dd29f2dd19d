FAILING: 73.52% of calls were answered within 20 s. The target is 99%.
The 95% confidence range is 49.7-88.7%.
Adding more of the available shifts didn't lead to a pass.
In 5 days (seed 6) there were 34 calls: 26 answered, 8 abandoned and 0 still waiting.

Roster: 3 agents, 4.5 hours a day
Shift  Hours        Topics  Agents  Available
early  09:00-10:30  help         3          6

Shifts in the order they were added
Step  Shift  Prompt  Abandoned
1     early   52.9%      44.1%
2     early   67.6%      26.5%
3     early   73.5%      23.5%

By half hour, on an average day
Period   Agents  Calls  Answered  Abandoned  Waiting  Prompt    95% range    Wait     95% range
09:00       3.0    1.8       1.8        0.0      0.0  100.0%  47.0-100.0%   0.0 s             -
09:30       3.0    2.4       2.4        0.0      0.0  100.0%  54.2-100.0%   0.0 s             -
10:00       3.0    1.2       1.0        0.2      0.0   66.6%   11.2-97.0%  44.7 s   0.0-555.1 s  low
10:30       0.0    1.4       0.0        1.4      0.0    0.0%    0.0-59.2%  53.3 s  14.7-147.8 s  low
All day            6.8       5.2        1.6      0.0   73.5%   49.7-88.7%  18.9 s    0.0-98.4 s  low

By topic, on an average day
Topic  Agents  Calls  Answered  Abandoned  Waiting  Prompt   95% range    Wait   95% range
help        3    6.8       5.2        1.6      0.0   73.5%  49.7-88.7%  18.9 s  0.0-98.4 s  low

Prompt   the share of all calls answered within 20 s, marked "low" if it's under the target
Wait     the mean time in the queue, including calls that were never answered
Waiting  calls that were still in the queue when the lines closed
Ranges are for the long-run average. Single days vary more.

FAILING: 73.52% of calls were answered within 20 s. The target is 99%.
