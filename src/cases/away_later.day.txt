Plan
Time   Goal  Outfield  Off  On
09:00  Ana   -         -    -

2027-03-06 09:00, 10 minutes of play
Child  Available  Played  In goal  Credited  Owed  Short
Ana           10      10       10        10     5      -
Ben            0       0        0         0     0      -
Cy             0       0        0         0     0      -

Plan
Time   Goal  Outfield  Off  On
11:00  Cy    -         -    -
11:10  Ben   -         Cy   Ben

2027-03-06 11:00, 20 minutes of play
Child  Available  Played  In goal  Credited  Owed  Short
Ana            0       0        0         0     0      -
Ben           20      10       10        10    10      -
Cy            10      10       10        10     5      -

Day, if the plan is followed
Child  09:00  11:00  Total  Left
Ana       10      0     10     -
Ben        0     10     10     -
Cy         0     10     10     -

Season, if the plan is followed
Child  Available  Played  In goal  Credited  Behind
Ana           10      10       10        10       -
Ben           20      10       10        10       -
Cy            10      10       10        10       -
