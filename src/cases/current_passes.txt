PASSING: 81.61% of calls were answered within 20 s. The target is 80%.
The 95% confidence range is 78.7-84.2%. It includes the target, so other days could go either way.
In 20 days (seed 1) there were 1,626 calls: 1,405 answered, 221 abandoned and 0 still waiting.
The current roster (6 agents, 11.0 hours a day) passes at 81.61%.

Roster: 6 agents, 11.0 hours a day
Shift        Hours                     Topics          Current  Agents  Available
billing day  09:00-10:00, 10:15-11:00  billing               4       4          4
senior       09:00-11:00               billing, sales        2       2          3

By half hour, on an average day
Period   Agents  Calls  Answered  Abandoned  Waiting  Prompt   95% range    Wait    95% range
09:00       6.0   13.4      13.3        0.1      0.0   97.7%  93.1-99.2%   1.0 s    0.0-4.6 s
09:30       6.0   27.1      25.3        1.8      0.0   89.8%  85.1-93.2%   4.9 s    2.6-9.2 s
10:00       4.0   28.7      20.1        8.6      0.0   60.8%  55.9-65.5%  21.8 s  18.1-26.8 s  low
10:30       6.0   12.1      11.5        0.6      0.0   94.6%  90.1-97.0%   1.9 s    0.4-5.9 s
All day           81.3      70.3       11.1      0.0   81.6%  78.7-84.2%   9.8 s   8.1-12.1 s

By topic, on an average day
Topic    Agents  Calls  Answered  Abandoned  Waiting  Prompt   95% range    Wait   95% range
billing       6   63.4      56.0        7.3      0.0   83.3%  80.7-85.7%   9.7 s  7.8-12.2 s
sales         2   17.9      14.2        3.8      0.0   75.4%  70.3-80.1%  10.3 s  7.4-14.6 s  low

Prompt   the share of all calls answered within 20 s, marked "low" if it's under the target
Wait     the mean time in the queue, including calls that were never answered
Waiting  calls that were still in the queue when the lines closed
Ranges are for the long-run average. Single days vary more.

PASSING: 81.61% of calls were answered within 20 s. The target is 80%.
