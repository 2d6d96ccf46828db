2027-02-13 09:00, 40 minutes of play
Child  Available  Played  In goal  Credited  Owed  Short
Ana           40      40       40        40    20      -  5 minutes over the daily limit
Ben           40      40        0        40    20      -  5 minutes over the daily limit
Cy            40       0        0         0    20     20

2027-02-20 09:00, 40 minutes of play
Child  Available  Played  In goal  Credited  Owed  Short
Ana           40      40       40        40    20      -  5 minutes over the daily limit
Ben           40      40        0        40    10      -  30 minutes over the daily limit
Cy            40       0        0         0    20     20

2027-02-27 09:00, 40 minutes of play
Child  Available  Played  In goal  Credited  Owed  Short
Ana           40      40       40        40    20      -  5 minutes over the daily limit
Ben           40      40        0        40    20      -  5 minutes over the daily limit
Cy            40       0        0         0    10     10

Season
Child  Available  Played  In goal  Credited  Behind
Ana          120     120      120       120       -
Ben          120     120        0       120       -
Cy           120       0        0         0      50
