2027-02-27 10:00, 25 minutes of play
Child  Available  Played  In goal  Credited  Owed  Short
Ana           25      25       25        25  12.5      -
Ben           25      25        0        25  12.5      -
Cy            25       0        0         0  12.5   12.5

2027-03-06 10:00, 20 minutes of play
Child  Available  Played  In goal  Credited  Owed  Short
Ana           20      20        0        20    10      -
Ben           20       0        0         0    10     10
Cy            20      20       20        20    10      -
Di            20       0        0         0    10     10

Season
Child  Available  Played  In goal  Credited  Behind
Ana           45      45       25        45       -
Ben           45      25        0        25      10
Cy            45      20       20        20     2.5
Di            20       0        0         0      10
