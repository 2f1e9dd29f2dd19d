PASSING: 79.58% of calls were answered within 20 s. The target is 70%.
The 95% confidence range is 71.1-86.1%.
In 10 days (seed 1) there were 622 calls: 551 answered, 70 abandoned and 1 still waiting.
The current roster (8 agents, 11.0 hours a day) passes at 90.99%.

Roster: 5 agents, 7.0 hours a day
Shift          Hours        Topics   Current  Agents  Available
desk           09:00-10:30  help           5       4          6
early refunds  09:00-10:00  refunds        2       1          2
old line       09:00-10:30  old            1       0          1

Spare agents taken off
Step  Shift          Prompt  Abandoned
1     old line        90.9%       4.3%
2     desk            79.5%      11.3%
3     early refunds   79.5%      11.3%

By half hour, on an average day
Period   Agents  Calls  Answered  Abandoned  Waiting  Prompt   95% range    Wait   95% range
09:00       5.0   21.0      18.1        2.9      0.0   79.0%  65.6-88.2%  10.8 s  2.8-30.6 s
09:30       5.0   20.7      18.5        2.2      0.0   78.2%  62.7-88.6%  12.5 s  2.9-36.7 s
10:00       4.0   20.5      18.5        1.9      0.1   81.4%  73.1-87.7%   8.5 s  2.8-21.8 s
All day           62.2      55.1        7.0      0.1   79.5%  71.1-86.1%  10.6 s  6.2-18.5 s

By topic, on an average day
Topic    Agents  Calls  Answered  Abandoned  Waiting  Prompt   95% range    Wait    95% range
help          4   61.1      55.1        6.0      0.0   81.0%  72.5-87.4%  10.2 s   5.7-18.4 s
refunds       1    1.1       0.0        1.0      0.1    0.0%   0.0-35.3%  35.2 s  12.3-87.9 s  low
old           0    0.0       0.0        0.0      0.0       -           -       -            -

Prompt   the share of all calls answered within 20 s, marked "low" if it's under the target
Wait     the mean time in the queue, including calls that were never answered
Waiting  calls that were still in the queue when the lines closed
Ranges are for the long-run average. Single days vary more.

PASSING: 79.58% of calls were answered within 20 s. The target is 70%.
