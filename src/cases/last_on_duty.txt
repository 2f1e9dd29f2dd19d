PASSING: 80.93% of calls were answered within 20 s. The target is 80%.
The 95% confidence range is 79.4-82.4%. It includes the target, so other days could go either way.
In 100 days (seed 1) there were 12,844 calls: 11,431 answered, 1,393 abandoned and 20 still waiting.
The current roster (18 agents, 112.0 hours a day) passes at 96.91%.

Roster: 12 agents, 72.0 hours a day
Shift        Hours        Topics        Current  Agents  Available
day          09:00-17:00  help, outage        8       5          8
late         17:00-21:00  help                8       6          8
outage desk  17:00-01:00  outage              2       1          2

Spare agents taken off
Step  Shift        Prompt  Abandoned
1     outage desk   95.2%       3.1%
2     day           93.4%       4.0%
3     day           90.3%       5.6%
4     day           85.5%       8.5%
5     late          84.0%       9.2%
6     late          80.9%      10.8%

By half hour, on an average day
Period   Agents  Calls  Answered  Abandoned  Waiting  Prompt   95% range    Wait    95% range
16:00       5.0   29.8      26.4        3.3      0.0   79.7%  76.7-82.5%   9.6 s   7.8-12.2 s  low
16:30       5.0   30.4      25.7        4.7      0.0   72.9%  69.4-76.3%  13.8 s  11.7-16.6 s  low
17:00       7.0   33.9      31.1        2.9      0.0   85.8%  83.7-87.8%   7.6 s    6.4-9.2 s
17:30       7.0   34.4      31.1        3.1      0.2   84.1%  81.7-86.3%   8.5 s   6.9-10.5 s
All day          128.4     114.3       13.9      0.2   80.9%  79.4-82.4%   9.8 s   8.8-10.9 s

By topic, on an average day
Topic   Agents  Calls  Answered  Abandoned  Waiting  Prompt   95% range    Wait    95% range
help        11  120.6     108.7       11.8      0.1   82.0%  80.4-83.5%   8.7 s    7.8-9.9 s
outage       6    7.9       5.6        2.2      0.1   64.5%  59.9-68.8%  25.7 s  20.9-32.2 s  low

Prompt   the share of all calls answered within 20 s, marked "low" if it's under the target
Wait     the mean time in the queue, including calls that were never answered
Waiting  calls that were still in the queue when the lines closed
Ranges are for the long-run average. Single days vary more.

PASSING: 80.93% of calls were answered within 20 s. The target is 80%.
