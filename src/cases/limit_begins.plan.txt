Plan
Time   Goal  Outfield  Off  On
10:00  Ana   -         -    -
10:15  Ben   -         Ana  Ben

2027-03-06 10:00, 30 minutes of play
Child  Available  Played  In goal  Credited  Owed  Short
Ana           30      10       10        10    10      -
Ben           30      20       20        20    15      -

Season, if the plan is followed
Child  Available  Played  In goal  Credited  Behind
Ana           70      10       10        10      20
Ben           70      60       60        60       -
