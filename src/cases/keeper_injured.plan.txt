Plan
Time   Goal  Outfield  Off  On
10:00  Ana   -         -    -    1 player short
10:02  Ana   Ben       -    Ben  between breaks
10:05  Ben   -         Ana  -    between breaks, 1 player short
10:08  Ben   Ana       -    Ana  between breaks

2027-03-06 10:00, 20 minutes of play
Child  Available  Played  In goal  Credited  Owed  Short
Ana           17      17        5        17   8.5      -
Ben           18      18       15        18     9      -  5 minutes too long in goal

Season, if the plan is followed
Child  Available  Played  In goal  Credited  Behind
Ana           17      17        5        17       -
Ben           18      18       15        18       -
