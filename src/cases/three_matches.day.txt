Plan
Time   Goal  Outfield  Off  On
10:00  Cy    Ana       -    -
10:15  Ben   Cy        Ana  Ben

2027-03-06 10:00, 20 minutes of play
Child  Available  Played  In goal  Credited  Owed  Short
Ana           20      10        0        10    10      -
Ben           10      10       10         5     5      -
Cy            20      20       10        15    10      -

Plan
Time   Goal  Outfield  Off  On
11:00  Ana   Ben       -    -

2027-03-06 11:00, 10 minutes of play
Child  Available  Played  In goal  Credited  Owed  Short
Ana           10      10       10         5     5      -
Ben           10      10        0        10     5      -
Cy             0       0        0         0     0      -

Plan
Time   Goal  Outfield  Off       On
12:00  Ana   Ben       -         -
12:15  Cy    -         Ana, Ben  Cy  1 player short

2027-03-06 12:00, 20 minutes of play
Child  Available  Played  In goal  Credited  Owed  Short
Ana           10      10       10         5     5      -
Ben           20      10        0        10    10      -
Cy            20      10       10         5    10      5

Day, if the plan is followed
Child  10:00  11:00  12:00  Total  Left
Ana       10     10     10     30     0
Ben       10     10     10     30     0
Cy        20      0     10     30     0

Season, if the plan is followed
Child  Available  Played  In goal  Credited  Behind
Ana           60      50       20        40       -
Ben           60      30       10        25       5
Cy            60      50       40        30       5
