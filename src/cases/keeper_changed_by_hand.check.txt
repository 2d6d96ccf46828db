2027-02-27 09:00, 20 minutes of play
Child  Available  Played  In goal  Credited  Owed  Short
Ana           20      10       10         5    10      5
Ben           20      20       10        15    10      -
Cy            20      10        0        10    10      -

Season
Child  Available  Played  In goal  Credited  Behind
Ana           20      10       10         5       5
Ben           20      20       10        15       -
Cy            20      10        0        10       -
