2027-03-06 09:00, 40 minutes of play
Child  Available  Played  In goal  Credited  Owed  Short
Ana           40      40       40        40    20      -
Ben           30      30        0        30    15      -
Cy             0       0        0         0     0      -
Di             0       0        0         0     0      -

2027-03-06 11:00, 40 minutes of play
Child  Available  Played  In goal  Credited  Owed  Short
Ana           40       0        0         0    20     20
Ben           40      40        0        40    20      -
Cy            40      40       40        40    20      -
Di             0       0        0         0     0      -

Season
Child  Available  Played  In goal  Credited  Behind
Ana           80      40       40        40      20
Ben           70      70        0        70       -
Cy            40      40       40        40       -
Di             0       0        0         0       -
