Plan
Time  Goal  Outfield  Off  On

2027-03-06 10:00, 0 minutes of play
Child  Available  Played  In goal  Credited  Owed  Short
Ana            0       0        0         0     0      -
Ben            0       0        0         0     0      -

Plan
Time   Goal  Outfield  Off  On
10:10  Ana   -         -    -
10:20  Ben   -         Ana  Ben

2027-03-06 10:10, 20 minutes of play
Child  Available  Played  In goal  Credited  Owed  Short
Ana           20      10       10        10    10      -
Ben           10      10       10        10     5      -

Day, if the plan is followed
Child  10:00  10:10  Total  Left
Ana        0     10     10     -
Ben        0     10     10     -

Season, if the plan is followed
Child  Available  Played  In goal  Credited  Behind
Ana           20      10       10        10       -
Ben           10      10       10        10       -
