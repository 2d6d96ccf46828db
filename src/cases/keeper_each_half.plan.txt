Plan
Time   Goal  Outfield  Off  On
10:00  Cy    Ben       -    -
10:08  Cy    Ana       Ben  Ana
10:25  Ben   Ana       Cy   Ben
10:33  Ben   Cy        Ana  Cy

2027-03-06 10:00, 25 minutes of play
Child  Available  Played  In goal  Credited  Owed  Short
Ana           25      15        0        15    15      -
Ben           25      18       10        13    15      2
Cy            25      17       15       9.5    15    5.5

Season, if the plan is followed
Child  Available  Played  In goal  Credited  Behind
Ana           65      25        0        25      14
Ben           65      58       50        33       6
Cy            65      47       15      39.5     5.5
