PASSING: 81.97% of calls were answered within 20 s. The target is 80%.
The 95% confidence range is 77.2-86.0%. It includes the target, so other days could go either way.
In 20 days (seed 1) there were 1,304 calls: 1,149 answered, 150 abandoned and 5 still waiting.

Roster: 6 agents, 11.5 hours a day
Shift    Hours        Topics            Agents  Available
billing  09:00-11:00  billing                2          4
repairs  09:00-11:00  repairs                3          3
senior   09:00-10:30  billing, repairs       1          3

Shifts in the order they were added
Step  Shift    Prompt  Abandoned
1     billing   23.9%      68.7%
2     billing   41.4%      53.1%
3     repairs   52.1%      36.9%
4     senior    63.6%      25.5%
5     repairs   72.9%      17.6%
6     billing   78.5%      13.7%
7     repairs   87.1%       7.5%

Spare agents taken off
Step  Shift    Prompt  Abandoned
8     billing   81.9%      11.5%

By half hour, on an average day
Period   Agents  Calls  Answered  Abandoned  Waiting  Prompt   95% range    Wait    95% range
09:00       6.0   12.9      12.2        0.8      0.0   92.2%  86.1-95.8%   3.8 s   0.7-11.9 s
09:30       6.0   12.9      12.3        0.7      0.0   93.4%  87.1-96.8%   3.6 s   0.7-11.2 s
10:00       6.0   15.3      14.2        1.1      0.0   88.8%  78.4-94.6%   9.5 s   2.6-26.3 s
10:30       5.0   24.1      18.8        5.0      0.3   65.9%  59.6-71.8%  27.6 s  19.5-40.3 s  low
All day           65.2      57.5        7.5      0.3   81.9%  77.2-86.0%  13.9 s  10.0-19.8 s

By topic, on an average day
Topic    Agents  Calls  Answered  Abandoned  Waiting  Prompt   95% range    Wait    95% range
billing       3   36.1      31.9        4.2      0.0   84.4%  79.7-88.4%   8.8 s   6.1-13.2 s
repairs       4   29.1      25.6        3.3      0.3   78.8%  72.1-84.3%  20.2 s  12.7-33.2 s  low

Prompt   the share of all calls answered within 20 s, marked "low" if it's under the target
Wait     the mean time in the queue, including calls that were never answered
Waiting  calls that were still in the queue when the lines closed
Ranges are for the long-run average. Single days vary more.

PASSING: 81.97% of calls were answered within 20 s. The target is 80%.
