PASSING: 83.59% of calls were answered within 20 s. The target is 80%.
The 95% confidence range is 78.8-87.5%. It includes the target, so other days could go either way.
In 20 days (seed 1) there were 1,609 calls: 1,447 answered, 160 abandoned and 2 still waiting.

Roster: 5 agents, 8.8 hours a day
Shift        Hours                     Topics          Agents  Available
billing day  09:00-10:00, 10:15-11:00  billing              1          4
senior       09:00-11:00               billing, sales       3          3
peak         09:30-10:30               billing, sales       1          3

Shifts in the order they were added
Step  Shift        Prompt  Abandoned
1     senior        14.3%      74.0%
2     senior        35.4%      49.0%
3     senior        56.7%      29.3%
4     billing day   71.8%      18.0%
5     peak          83.5%       9.9%

By half hour, on an average day
Period   Agents  Calls  Answered  Abandoned  Waiting  Prompt   95% range    Wait   95% range
09:00       4.0   13.6      12.9        0.7      0.0   92.2%  85.1-96.2%   4.0 s  0.6-13.2 s
09:30       5.0   27.4      24.9        2.5      0.0   82.6%  75.2-88.3%   9.1 s  5.0-16.8 s
10:00       4.5   27.6      23.3        4.3      0.0   75.9%  66.5-83.4%  10.9 s  6.9-17.9 s  low
10:30       4.0   11.9      11.3        0.5      0.1   93.6%  88.7-96.6%   2.0 s   0.0-7.8 s
All day           80.5      72.3        8.0      0.1   83.5%  78.8-87.5%   7.8 s  5.6-11.3 s

By topic, on an average day
Topic    Agents  Calls  Answered  Abandoned  Waiting  Prompt   95% range   Wait   95% range
billing       5   62.5      56.8        5.7      0.1   83.9%  79.4-87.6%  8.2 s  5.8-11.9 s
sales         4   17.9      15.6        2.4      0.0   82.4%  75.0-88.1%  6.7 s  3.8-11.9 s

Prompt   the share of all calls answered within 20 s, marked "low" if it's under the target
Wait     the mean time in the queue, including calls that were never answered
Waiting  calls that were still in the queue when the lines closed
Ranges are for the long-run average. Single days vary more.

PASSING: 83.59% of calls were answered within 20 s. The target is 80%.
