Plan
Time   Goal  Outfield  Off  On
10:00  Ben   Cy        -    -
10:10  Ben   Ana       Cy   Ana

2027-03-06 10:00, 15 minutes of play
Child  Available  Played  In goal  Credited  Owed  Short
Ana           15       5        0         5     6      1
Ben           15      15       15         0     6      6
Cy            15      10        0        10     6      -

Plan
Time   Goal  Outfield  Off  On
11:00  Ana   Cy        -    -
11:12  Ana   Ben       Cy   Ben

2027-03-06 11:00, 20 minutes of play
Child  Available  Played  In goal  Credited  Owed  Short
Ana           20      20       20         0     8      8
Ben           20       8        0         8     8      -
Cy            20      12        0        12     8      -

Day, if the plan is followed
Child  10:00  11:00  Total  Left
Ana        5     20     25     -
Ben       15      8     23     -
Cy        10     12     22     -

Season, if the plan is followed
Child  Available  Played  In goal  Credited  Behind
Ana           75      50       20        30       9
Ben           75      38       15        23       7
Cy            75      62       40        22       8
