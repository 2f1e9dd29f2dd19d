FAILING: 28.80% of calls were answered within 20 s. The target is 50%.
The 95% confidence range is 24.6-33.4%.
There are no more agents to add.
In 10 days (seed 2) there were 3,083 calls: 2,163 answered, 87 abandoned and 833 still waiting.

Roster: 19 agents, 28.5 hours a day
Shift        Hours        Topics  Agents  Available
north        09:30-11:00  claims       2          2
south        09:30-11:00  claims       1          1
orders desk  09:30-11:00  orders      16         16

Shifts in the order they were added
Step  Shift        Prompt  Abandoned
1     north          0.0%       6.6%
2     north          0.0%       6.1%
3     south          0.0%       5.9%
4     orders desk    0.0%       5.7%
5     orders desk    0.0%       5.6%
6     orders desk    0.0%       5.4%
7     orders desk    0.0%       5.1%
8     orders desk    0.0%       4.9%
9     orders desk    0.0%       4.6%
10    orders desk    0.0%       4.3%
11    orders desk    0.1%       4.0%
12    orders desk    2.7%       3.7%
13    orders desk    7.0%       3.4%
14    orders desk   12.0%       3.1%
15    orders desk   16.2%       3.0%
16    orders desk   20.3%       3.0%
17    orders desk   23.3%       2.9%
18    orders desk   26.7%       2.8%
19    orders desk   28.8%       2.8%

By half hour, on an average day
Period   Agents  Calls  Answered  Abandoned  Waiting  Prompt   95% range      Wait        95% range
09:00       0.0  103.3      96.4        4.7      2.2    0.0%    0.0-9.1%  2408.5 s  2202.4-2649.7 s  low
09:30      19.0   67.5      42.1        2.1     23.3   19.7%  11.2-32.3%  1984.5 s  1824.0-2170.9 s  low
10:00      19.0   65.9      38.3        1.1     26.5   54.6%  45.6-63.4%  1096.6 s   915.4-1337.7 s
10:30      19.0   71.6      39.5        0.8     31.3   55.1%  50.1-59.4%   389.3 s    346.7-441.2 s
All day          308.3     216.3        8.7     83.3   28.8%  24.6-33.4%  1566.3 s  1466.7-1678.5 s  low

By topic, on an average day
Topic   Agents  Calls  Answered  Abandoned  Waiting  Prompt   95% range      Wait        95% range
claims       3  149.5      58.4        7.8     83.3    0.0%    0.0-3.9%  2851.7 s  2689.2-3032.8 s  low
orders      16  158.8     157.9        0.9      0.0   55.9%  46.3-65.1%   356.1 s    284.1-457.3 s

Prompt   the share of all calls answered within 20 s, marked "low" if it's under the target
Wait     the mean time in the queue, including calls that were never answered
Waiting  calls that were still in the queue when the lines closed
Ranges are for the long-run average. Single days vary more.

FAILING: 28.80% of calls were answered within 20 s. The target is 50%.
