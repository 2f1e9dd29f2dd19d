PASSING: 91.74% of calls were answered within 20 s. The target is 90%.
The 95% confidence range is 87.9-94.5%. It includes the target, so other days could go either way.
In 20 days (seed 1) there were 739 calls: 703 answered, 34 abandoned and 2 still waiting.

Roster: 5 agents, 10.0 hours a day
Shift    Hours        Topics   Agents  Available
billing  09:00-11:00  billing       3          3
repairs  09:00-11:00  repairs       2          4

Shifts in the order they were added
Step  Shift    Prompt  Abandoned
1     billing   35.0%      56.3%
2     senior    54.6%      34.4%
3     repairs   68.6%      21.9%
4     billing   84.1%       9.6%
5     repairs   89.9%       5.4%
6     billing   94.8%       2.2%

Spare agents taken off
Step  Shift   Prompt  Abandoned
7     senior   91.7%       4.6%

By half hour, on an average day
Period   Agents  Calls  Answered  Abandoned  Waiting  Prompt   95% range    Wait   95% range
09:00       5.0   12.0      11.4        0.6      0.0   92.0%  85.4-95.9%   7.5 s  0.0-32.8 s
09:30       5.0    5.7       5.5        0.1      0.0   95.5%  89.5-98.2%   3.5 s  0.0-18.5 s
10:00       5.0    7.1       7.0        0.1      0.0   95.7%  90.6-98.2%   4.2 s  0.2-15.5 s
10:30       5.0   12.2      11.3        0.8      0.1   87.2%  79.7-92.3%  11.5 s  4.8-25.8 s  low
All day           37.0      35.1        1.7      0.1   91.7%  87.9-94.5%   7.6 s  3.0-17.6 s

By topic, on an average day
Topic    Agents  Calls  Answered  Abandoned  Waiting  Prompt   95% range    Wait   95% range
billing       3   25.1      24.3        0.8      0.0   95.2%  91.2-97.5%   1.9 s   0.5-5.1 s
repairs       2   11.8      10.9        0.8      0.1   84.3%  75.6-90.4%  19.6 s  6.9-48.4 s  low

Prompt   the share of all calls answered within 20 s, marked "low" if it's under the target
Wait     the mean time in the queue, including calls that were never answered
Waiting  calls that were still in the queue when the lines closed
Ranges are for the long-run average. Single days vary more.

PASSING: 91.74% of calls were answered within 20 s. The target is 90%.
