PASSING: 84.46% of calls were answered within 20 s. The target is 80%.
The 95% confidence range is 81.6-86.9%.
In 20 days (seed 1) there were 1,622 calls: 1,457 answered, 165 abandoned and 0 still waiting.
The current roster (4 agents, 7.3 hours a day) fails at 58.44%.

Roster: 6 agents, 11.3 hours a day
Shift        Hours                     Topics          Current  Agents  Available
billing day  09:00-10:00, 10:15-11:00  billing               3       3          4
sales day    09:00-11:00               sales                 1       1          3
senior       09:00-11:00               billing, sales        0       2          3

Shifts in the order they were added
Step  Shift   Prompt  Abandoned
1     senior   73.8%      18.8%
2     senior   84.4%      10.2%

By half hour, on an average day
Period   Agents  Calls  Answered  Abandoned  Waiting  Prompt   95% range    Wait    95% range
09:00       6.0   13.5      13.4        0.1      0.0   98.5%  93.8-99.6%   1.0 s    0.0-4.3 s
09:30       6.0   27.3      25.6        1.6      0.0   88.6%  83.8-92.2%   5.4 s    3.1-9.5 s
10:00       4.5   28.3      21.9        6.3      0.0   67.9%  61.1-74.2%  16.1 s  12.2-21.9 s  low
10:30       6.0   12.1      11.9        0.1      0.0   97.9%  93.2-99.4%   0.6 s    0.0-4.5 s
All day           81.1      72.8        8.3      0.0   84.4%  81.6-86.9%   7.7 s    6.2-9.7 s

By topic, on an average day
Topic    Agents  Calls  Answered  Abandoned  Waiting  Prompt   95% range   Wait   95% range
billing       5   63.1      56.5        6.7      0.0   83.2%  80.2-85.8%  8.7 s  7.0-11.1 s
sales         3   17.9      16.4        1.6      0.0   88.8%  84.5-92.1%  3.9 s   2.2-6.8 s

Prompt   the share of all calls answered within 20 s, marked "low" if it's under the target
Wait     the mean time in the queue, including calls that were never answered
Waiting  calls that were still in the queue when the lines closed
Ranges are for the long-run average. Single days vary more.

PASSING: 84.46% of calls were answered within 20 s. The target is 80%.
