PASSING: 80.65% of calls were answered within 20 s. The target is 65%.
The 95% confidence range is 75.6-84.9%.
In 20 days (seed 1) there were 584 calls: 503 answered, 81 abandoned and 0 still waiting.
The current roster (9 agents, 10.0 hours a day) passes at 99.48%.

Roster: 3 agents, 3.3 hours a day
Shift        Hours                     Topics  Current  Agents  Available
main         09:00-09:40, 09:45-10:30  help          6       2          6
break cover  09:30-10:00               help          2       1          2
late         10:30-11:00               help          1       0          1

Spare agents taken off
Step  Shift        Prompt  Abandoned
1     main          99.4%       0.3%
2     main          98.2%       1.2%
3     main          93.8%       4.3%
4     main          83.2%      12.5%
5     late          83.2%      12.5%
6     break cover   80.6%      13.9%

By half hour, on an average day
Period   Agents  Calls  Answered  Abandoned  Waiting  Prompt   95% range    Wait   95% range
09:00       2.0   10.0       8.2        1.9      0.0   75.0%  64.9-82.9%  13.8 s  7.7-25.5 s
09:30       2.7    9.3       8.7        0.7      0.0   89.2%  80.8-94.3%   6.1 s  1.9-16.0 s
10:00       2.0    9.9       8.3        1.6      0.0   78.2%  66.0-87.0%  12.1 s  5.5-25.7 s
10:30       0.0    0.0       0.0        0.0      0.0       -           -       -           -
All day           29.2      25.1        4.0      0.0   80.6%  75.6-84.9%  10.8 s  7.4-16.2 s

By topic, on an average day
Topic  Agents  Calls  Answered  Abandoned  Waiting  Prompt   95% range    Wait   95% range
help        3   29.2      25.1        4.0      0.0   80.6%  75.6-84.9%  10.8 s  7.4-16.2 s

Prompt   the share of all calls answered within 20 s, marked "low" if it's under the target
Wait     the mean time in the queue, including calls that were never answered
Waiting  calls that were still in the queue when the lines closed
Ranges are for the long-run average. Single days vary more.

PASSING: 80.65% of calls were answered within 20 s. The target is 65%.
