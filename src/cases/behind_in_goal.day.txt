Plan
Time   Goal  Outfield  Off  On
10:00  Di    Ana       -    -

2027-03-06 10:00, 20 minutes of play
Child  Available  Played  In goal  Credited  Owed  Short
Ana           20      20        0        20    15      -
Ben           20       0        0         0    15     15
Cy            20       0        0         0    15     15
Di            20      20       20        10    15      5

Plan
Time   Goal  Outfield  Off      On
11:00  Ben   Cy        -        -
11:25  Di    Ana       Ben, Cy  Ana, Di

2027-03-06 11:00, 30 minutes of play
Child  Available  Played  In goal  Credited  Owed  Short
Ana           30      10        0        10    10      -
Ben           30      20       20        10  22.5   12.5
Cy            30      20        0        20  22.5    2.5
Di            30      10       10         5    10      5

Day, if the plan is followed
Child  10:00  11:00  Total  Left
Ana       20     10     30     0
Ben        0     20     20    10
Cy         0     20     20    10
Di        20     10     30     0

Season, if the plan is followed
Child  Available  Played  In goal  Credited  Behind
Ana           90      30        0        30      25
Ben           90      50       20        40    27.5
Cy            90      30        0        30    37.5
Di            90      70       70        35      20
