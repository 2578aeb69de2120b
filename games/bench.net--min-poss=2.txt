NET RATINGS, in points per possession

Herons: 9 points in 1 game, 5 allowed
Lineup                    Min  Pts  Poss  Offense  Opp pts  Opp poss  Defense     Net  +/-
Ada; Bea; Cam; Dee; Eve  1:10    4     2    2.000        3         2    1.500  +0.500   +1
others                   2:50    5     2        -        2         2        -       -   +3
unassigned               0:00    0     0        -        0         0        -       -   +0

Otters: 5 points in 1 game, 9 allowed
Lineup                     Min  Pts  Poss  Offense  Opp pts  Opp poss  Defense     Net  +/-
Max; Ned; Oli; Pat; Quin  4:00    5     4    1.250        9         4    2.250  -1.000   -4
unassigned                0:00    0     0        -        0         0        -       -   +0

STRETCHES LEFT OUT OF THE NEW RATINGS: 0
