Plan
Time   Goal  Outfield  Off  On
10:00  Cy    Ben       -    -
10:05  Cy    Ana       Ben  Ana
10:25  Ana   Ben       Cy   Ben
10:37  Ana   Cy        Ben  Cy

2027-03-06 10:00, 30 minutes of play
Child  Available  Played  In goal  Credited  Owed  Short
Ana           30      25       15      17.5    18    0.5  5 minutes too long in goal
Ben           30      17        0        17    18      1
Cy            30      18       15      10.5    18    7.5  5 minutes too long in goal

Season, if the plan is followed
Child  Available  Played  In goal  Credited  Behind
Ana           70      25       15      17.5    24.5
Ben           70      57       40        37       5
Cy            70      58       15      50.5     7.5
