PASSING: 85.80% of calls were answered within 20 s. The target is 80%.
The 95% confidence range is 82.1-88.9%.
In 20 days (seed 1) there were 1,120 calls: 1,008 answered, 109 abandoned and 3 still waiting.

Roster: 6 agents, 11.0 hours a day
Shift         Hours        Topics   Agents  Available
billing       09:00-11:00  billing       4          4
late repairs  09:30-11:00  repairs       2          2

Shifts in the order they were added
Step  Shift         Prompt  Abandoned
1     billing        22.8%      66.3%
2     billing        47.9%      42.7%
3     billing        64.7%      30.6%
4     late repairs   73.9%      19.0%
5     billing        79.3%      15.2%
6     late repairs   85.8%       9.7%

By half hour, on an average day
Period   Agents  Calls  Answered  Abandoned  Waiting  Prompt   95% range    Wait    95% range
09:00       4.0   10.5       8.5        2.0      0.0   78.5%  71.4-84.4%  32.3 s  20.1-53.6 s  low
09:30       6.0   17.6      16.8        0.8      0.0   91.7%  85.8-95.4%   5.9 s   2.2-14.1 s
10:00       6.0   15.1      14.2        0.9      0.0   92.3%  81.4-97.1%   2.8 s   0.0-11.1 s
10:30       6.0   12.9      10.9        1.8      0.1   75.9%  66.9-83.2%  28.7 s  13.0-61.5 s  low
All day           56.0      50.4        5.5      0.1   85.8%  82.1-88.9%  15.3 s  10.9-22.1 s

By topic, on an average day
Topic    Agents  Calls  Answered  Abandoned  Waiting  Prompt   95% range    Wait    95% range
billing       4   41.8      40.3        1.6      0.0   93.8%  89.0-96.7%   3.0 s    1.3-6.5 s
repairs       2   14.2      10.2        3.9      0.1   61.9%  55.7-67.8%  51.5 s  38.4-71.3 s  low

Prompt   the share of all calls answered within 20 s, marked "low" if it's under the target
Wait     the mean time in the queue, including calls that were never answered
Waiting  calls that were still in the queue when the lines closed
Ranges are for the long-run average. Single days vary more.

PASSING: 85.80% of calls were answered within 20 s. The target is 80%.
