Plan
Time   Goal  Outfield  Off  On
10:00  Ben   Cy        -    -

2027-03-06 10:00, 10 minutes of play
Child  Available  Played  In goal  Credited  Owed  Short
Ana           10       0        0         0     5      5
Ben           10      10       10         5     5      -
Cy            10      10        0        10     5      -

Plan
Time   Goal  Outfield  Off  On
11:00  Ana   Cy        -    -
11:15  Ben   Ana       Cy   Ben

2027-03-06 11:00, 20 minutes of play
Child  Available  Played  In goal  Credited  Owed  Short
Ana           20      20       10        15    10      -
Ben           10      10       10         5     5      -
Cy            10      10        0        10     5      -

Day, if the plan is followed
Child  10:00  11:00  Total  Left
Ana        0     20     20     0
Ben       10     10     20     0
Cy        10     10     20     0

Season, if the plan is followed
Child  Available  Played  In goal  Credited  Behind
Ana           50      40       10        35       -
Ben           40      40       40        20       -
Cy            40      20        0        20       -
