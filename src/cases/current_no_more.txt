FAILING: 62.12% of calls were answered within 20 s. The target is 80%.
The 95% confidence range is 58.2-65.9%.
There are no more agents to add.
In 20 days (seed 1) there were 1,716 calls: 1,243 answered, 471 abandoned and 2 still waiting.
The current roster (4 agents, 7.5 hours a day) fails at 62.12%.

Roster: 4 agents, 7.5 hours a day
Shift        Hours                     Topics          Current  Agents  Available
billing day  09:00-10:00, 10:15-11:00  billing               2       2          2
sales day    09:00-11:00               sales                 1       1          1
senior       09:00-11:00               billing, sales        1       1          1

By half hour, on an average day
Period   Agents  Calls  Answered  Abandoned  Waiting  Prompt   95% range    Wait    95% range
09:00       4.0   13.6      12.7        0.9      0.0   88.6%  82.2-92.9%   5.5 s   1.7-14.2 s
09:30       4.0   28.4      21.5        6.8      0.0   62.7%  56.2-69.0%  22.2 s  16.7-30.4 s  low
10:00       3.0   30.6      16.3       14.3      0.0   39.9%  34.2-46.0%  35.1 s  30.3-41.2 s  low
10:30       4.0   13.2      11.7        1.4      0.1   84.8%  78.1-89.8%   5.9 s   3.3-10.6 s
All day           85.8      62.1       23.6      0.1   62.1%  58.2-65.9%  21.6 s  19.1-24.8 s  low

By topic, on an average day
Topic    Agents  Calls  Answered  Abandoned  Waiting  Prompt   95% range    Wait    95% range
billing       3   67.8      48.5       19.3      0.1   59.6%  55.1-64.0%  24.2 s  21.1-28.1 s  low
sales         2   17.9      13.7        4.3      0.0   71.5%  65.4-77.1%  11.9 s   9.1-16.1 s  low

Prompt   the share of all calls answered within 20 s, marked "low" if it's under the target
Wait     the mean time in the queue, including calls that were never answered
Waiting  calls that were still in the queue when the lines closed
Ranges are for the long-run average. Single days vary more.

FAILING: 62.12% of calls were answered within 20 s. The target is 80%.
