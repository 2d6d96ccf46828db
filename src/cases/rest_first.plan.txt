Plan
Time   Goal  Outfield  Off  On
10:00  Ben   Cy        -    -

2027-03-06 10:00, 10 minutes of play
Child  Available  Played  In goal  Credited  Owed  Short
Ana           10       0        0         0     5      5
Ben           10      10       10         5     5      -
Cy            10      10        0        10     5      -

Season, if the plan is followed
Child  Available  Played  In goal  Credited  Behind
Ana           30      20        0        20       5
Ben           30      30       30        15       -
Cy            30      10        0        10       5
