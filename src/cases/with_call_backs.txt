PASSING: 70.80% of calls were answered within 20 s. The target is 70%.
The 95% confidence range is 66.4-74.9%. It includes the target, so other days could go either way.
In 20 days (seed 1) there were 1,521 calls: 1,236 answered, 273 abandoned and 12 still waiting.

Roster: 7 agents, 10.0 hours a day
Shift          Hours        Topics            Agents  Available
senior         09:00-10:30  billing, repairs       3          3
late           10:00-11:00  billing, repairs       1          4
early billing  09:00-10:30  billing                2          3
late repairs   09:30-11:00  repairs                1          3

Shifts in the order they were added
Step  Shift          Prompt  Abandoned
1     early billing   12.9%      78.9%
2     early billing   27.7%      63.9%
3     early billing   37.7%      56.5%
4     senior          45.1%      44.6%
5     senior          53.4%      36.1%
6     senior          62.2%      28.5%
7     late repairs    68.8%      23.6%
8     late            76.7%      14.3%

Spare agents taken off
Step  Shift          Prompt  Abandoned
9     early billing   70.8%      17.9%

By half hour, on an average day
Period   Agents  Calls  Answered  Abandoned  Waiting  Prompt   95% range    Wait    95% range
09:00       5.0   21.4      18.6        2.9      0.0   79.4%  70.6-86.2%  14.0 s   6.1-30.8 s
09:30       6.0   28.5      24.4        4.1      0.0   70.0%  62.2-76.8%  21.7 s  16.3-29.6 s
10:00       7.0   12.4      12.2        0.3      0.0   94.3%  84.8-98.1%   3.2 s   0.0-13.8 s
10:30       2.0   13.7       6.7        6.4      0.6   37.5%  30.1-45.7%  43.7 s  32.3-61.0 s  low
All day           76.0      61.8       13.7      0.6   70.8%  66.4-74.9%  20.5 s  16.8-25.5 s

By topic, on an average day
Topic    Agents  Calls  Answered  Abandoned  Waiting  Prompt   95% range    Wait    95% range
billing       6   48.0      38.5        9.2      0.3   71.3%  66.1-76.1%  16.4 s  12.9-21.4 s
repairs       5   28.1      23.4        4.5      0.3   69.9%  64.1-75.2%  27.3 s  21.6-35.3 s  low

Prompt   the share of all calls answered within 20 s, marked "low" if it's under the target
Wait     the mean time in the queue, including calls that were never answered
Waiting  calls that were still in the queue when the lines closed
Ranges are for the long-run average. Single days vary more.

PASSING: 70.80% of calls were answered within 20 s. The target is 70%.
