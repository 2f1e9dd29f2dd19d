PASSING: 94.23% of calls were answered within 20 s. The target is 80%. Promises kept: 3 of 3.
The 95% confidence range is 89.7-96.9%.
In 20 days (seed 1) there were 1,179 calls: 1,129 answered, 50 abandoned and 0 still waiting.

Promises
Promise      Period   Promised  Reached   95% range
steady       09:00         75%   86.78%  74.2-93.8%  narrow
quick sales  All day       85%   90.88%  84.7-94.7%  narrow
answered     All day       95%   95.75%  92.4-97.7%  narrow

Roster: 7 agents, 10.0 hours a day
Shift   Hours        Topics          Agents  Available
senior  09:00-11:00  billing, sales       3          3
early   09:00-10:00  billing              1          4
late    10:00-11:00  billing, sales       3          4

Shifts in the order they were added
Step  Shift   Prompt  Abandoned
1     late     10.0%      81.4%
2     senior   36.9%      50.9%
3     early    50.5%      38.2%
4     late     64.6%      27.1%
5     late     73.9%      20.6%
6     early    79.8%      16.0%
7     senior   90.7%       6.8%
8     senior   96.1%       3.0%

Spare agents taken off
Step  Shift  Prompt  Abandoned
9     early   94.2%       4.2%

By half hour, on an average day
Period   Agents  Calls  Answered  Abandoned  Waiting  Prompt   95% range   Wait   95% range
09:00       4.0   11.3      10.1        1.3      0.0   86.7%  74.2-93.8%  6.4 s  2.0-16.5 s
09:30       4.0   14.1      13.3        0.8      0.0   91.4%  80.0-96.7%  4.3 s  0.2-15.9 s
10:00       6.0   15.4      15.2        0.3      0.0   97.4%  90.1-99.4%  1.6 s  0.0-10.8 s
10:30       6.0   18.1      17.9        0.3      0.0   98.3%  93.6-99.5%  0.4 s   0.0-1.5 s
All day           59.0      56.5        2.5      0.0   94.2%  89.7-96.9%  2.8 s   1.1-6.5 s

By topic, on an average day
Topic    Agents  Calls  Answered  Abandoned  Waiting  Prompt   95% range   Wait  95% range
billing       7   40.9      39.6        1.3      0.0   95.3%  90.3-97.9%  2.7 s  0.7-7.4 s
sales         6   18.1      16.9        1.3      0.0   91.7%  85.3-95.5%  3.1 s  0.9-8.4 s

Prompt   the share of all calls answered within 20 s, marked "low" if it's under the target
Wait     the mean time in the queue, including calls that were never answered
Waiting  calls that were still in the queue when the lines closed
Ranges are for the long-run average. Single days vary more.

PASSING: 94.23% of calls were answered within 20 s. The target is 80%. Promises kept: 3 of 3.
