2027-03-06 09:00, 10 minutes of play
Child  Available  Played  In goal  Credited  Owed  Short
Ana           10      10       10        10     5      -
Ben           10       0        0         0     5      5

2027-03-06 11:00, 10 minutes of play
Child  Available  Played  In goal  Credited  Owed  Short
Ana           10       0        0         0     5      5
Ben           10      10       10        10     5      -

Season
Child  Available  Played  In goal  Credited  Behind
Ana           20      10       10        10       5
Ben           20      10       10        10       -
Cy             0       0        0         0       -
