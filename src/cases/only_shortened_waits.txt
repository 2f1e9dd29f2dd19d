PASSING: 20.33% of calls were answered within 20 s. The target is 20%.
The 95% confidence range is 14.4-27.9%. It includes the target, so other days could go either way.
In 10 days (seed 2) there were 3,083 calls: 1,772 answered, 111 abandoned and 1,200 still waiting.

Roster: 14 agents, 21.0 hours a day
Shift        Hours        Topics  Agents  Available
north        09:30-11:00  claims       1          2
orders desk  09:30-11:00  orders      13         16

Shifts in the order they were added
Step  Shift        Prompt  Abandoned
1     north          0.0%       6.6%
2     north          0.0%       6.1%
3     south          0.0%       5.9%
4     orders desk    0.0%       5.7%
5     orders desk    0.0%       5.6%
6     orders desk    0.0%       5.4%
7     orders desk    0.0%       5.1%
8     orders desk    0.0%       4.9%
9     orders desk    0.0%       4.6%
10    orders desk    0.0%       4.3%
11    orders desk    0.1%       4.0%
12    orders desk    2.7%       3.7%
13    orders desk    7.0%       3.4%
14    orders desk   12.0%       3.1%
15    orders desk   16.2%       3.0%
16    orders desk   20.3%       3.0%

Spare agents taken off
Step  Shift  Prompt  Abandoned
17    south   20.3%       3.2%
18    north   20.3%       3.6%

By half hour, on an average day
Period   Agents  Calls  Answered  Abandoned  Waiting  Prompt   95% range      Wait        95% range
09:00       0.0  103.3      61.2        6.8     35.3    0.0%    0.0-9.1%  3459.5 s  3301.0-3632.5 s  low
09:30      14.0   67.5      38.3        2.3     26.9    6.6%   2.0-19.6%  2148.3 s  1997.7-2320.0 s  low
10:00      14.0   65.9      38.3        1.1     26.5   38.2%  25.4-52.9%  1159.4 s   976.8-1399.4 s
10:30      14.0   71.6      39.4        0.9     31.3   46.0%  34.8-57.8%   406.3 s    358.3-465.7 s
All day          308.3     177.2       11.1    120.0   20.3%  14.4-27.9%  1971.7 s  1878.3-2073.9 s

By topic, on an average day
Topic   Agents  Calls  Answered  Abandoned  Waiting  Prompt   95% range      Wait        95% range
claims       1  149.5      19.7        9.8    120.0    0.0%    0.0-3.9%  3557.9 s  3447.2-3675.5 s  low
orders      13  158.8     157.5        1.3      0.0   39.4%  26.8-53.8%   478.4 s    344.3-687.5 s

Prompt   the share of all calls answered within 20 s, marked "low" if it's under the target
Wait     the mean time in the queue, including calls that were never answered
Waiting  calls that were still in the queue when the lines closed
Ranges are for the long-run average. Single days vary more.

PASSING: 20.33% of calls were answered within 20 s. The target is 20%.
