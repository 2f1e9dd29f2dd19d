PASSING: 83.59% of calls were answered within 20 s. The target is 80%.
The 95% confidence range is 77.6-88.3%. It includes the target, so other days could go either way.
In 20 days (seed 1) there were 1,103 calls: 976 answered, 124 abandoned and 3 still waiting.

Roster: 4 agents, 8.0 hours a day
Shift    Hours        Topics          Agents  Available
billing  09:00-11:00  billing              1          2
sales    09:00-11:00  sales                1          1
senior   09:00-11:00  billing, sales       2          2

Shifts in the order they were added
Step  Shift    Prompt  Abandoned
1     senior    25.4%      64.8%
2     senior    51.8%      37.0%
3     billing   74.2%      20.1%
4     sales     83.5%      11.2%

By half hour, on an average day
Period   Agents  Calls  Answered  Abandoned  Waiting  Prompt   95% range    Wait   95% range
09:00       4.0   20.0      16.1        4.0      0.0   72.7%  60.8-82.2%  12.2 s  5.6-25.7 s  low
09:30       4.0   10.2       9.6        0.6      0.0   91.6%  86.6-94.9%   3.6 s   1.6-7.7 s
10:00       4.0    9.6       9.2        0.4      0.0   94.2%  87.7-97.5%   2.4 s   0.3-8.2 s
10:30       4.0   15.4      14.0        1.3      0.1   85.7%  75.0-92.4%   6.9 s  1.3-21.5 s
All day           55.1      48.8        6.2      0.1   83.5%  77.6-88.3%   7.4 s  4.4-13.0 s

By topic, on an average day
Topic    Agents  Calls  Answered  Abandoned  Waiting  Prompt   95% range   Wait   95% range
billing       3   35.2      31.2        3.9      0.1   81.8%  74.7-87.3%  9.5 s  5.3-17.1 s
sales         3   19.9      17.6        2.4      0.0   86.7%  79.5-91.7%  3.9 s   1.8-8.2 s

Prompt   the share of all calls answered within 20 s, marked "low" if it's under the target
Wait     the mean time in the queue, including calls that were never answered
Waiting  calls that were still in the queue when the lines closed
Ranges are for the long-run average. Single days vary more.

PASSING: 83.59% of calls were answered within 20 s. The target is 80%.
