Plan
Time   Goal  Outfield  Off  On
10:00  Ben   Ana       -    -
10:15  Ben   Cy        Ana  Cy
10:30  Cy    Ana       Ben  Ana
10:38  Cy    Ben       Ana  Ben

2027-03-06 10:00, 30 minutes of play
Child  Available  Played  In goal  Credited  Owed  Short
Ana           30      18        0        18    18      -
Ben           30      22       15      14.5    18    3.5
Cy            30      20       15      12.5    18    5.5

Season, if the plan is followed
Child  Available  Played  In goal  Credited  Behind
Ana           70      33        0        33       9
Ben           70      62       55      34.5     7.5
Cy            70      45       15      37.5     5.5
