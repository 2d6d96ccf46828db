Plan
Time   Goal  Outfield  Off  On
10:00  Ana   Cy        -    -
10:08  Ben   Ana       Cy   Ben
10:25  Ana   Ben       -    -
10:33  Cy    Ben       Ana  Cy

2027-03-06 10:00, 25 minutes of play
Child  Available  Played  In goal  Credited  Owed  Short
Ana           25      23       16        15    15      -
Ben           25      17        7      13.5    15    1.5
Cy            25      10        2         9    15      6

Season, if the plan is followed
Child  Available  Played  In goal  Credited  Behind
Ana           65      33       16        25      14
Ben           65      57       47      33.5     5.5
Cy            65      40        2        39       6
