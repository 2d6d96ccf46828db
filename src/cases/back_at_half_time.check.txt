2027-03-06 09:00, 40 minutes of play
Child  Available  Played  In goal  Credited  Owed  Short
Ana           40      40       40        40    20      -
Ben           18      18        0        18     9      -
Cy            40      15        0        15    20      5

Season
Child  Available  Played  In goal  Credited  Behind
Ana           40      40       40        40       -
Ben           18      18        0        18       -
Cy            40      15        0        15       5
