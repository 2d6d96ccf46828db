Plan
Time   Goal  Outfield  Off  On
10:00  Cy    Ben       -    -

2027-03-06 10:00, 10 minutes of play
Child  Available  Played  In goal  Credited  Owed  Short
Ana           10       0        0         0     4      4
Ben           10      10        0        10     4      -
Cy            10      10       10       2.5     4    1.5

Plan
Time   Goal  Outfield  Off  On
11:00  Ben   Ana       -    -

2027-03-06 11:00, 10 minutes of play
Child  Available  Played  In goal  Credited  Owed  Short
Ana           10      10        0        10     4      -
Ben           10      10       10       2.5     4    1.5
Cy            10       0        0         0     0      -

Day, if the plan is followed
Child  09:00  10:00  11:00  Total  Left
Ana       20      0     10     30     0
Ben        0     10     10     20    10
Cy        20     10      0     30     0

Season, if the plan is followed
Child  Available  Played  In goal  Credited  Behind
Ana           40      30       20        15       1
Ben           40      20       10      12.5     3.5
Cy            40      30       10      22.5     1.5
Di             0       0        0         0       -
