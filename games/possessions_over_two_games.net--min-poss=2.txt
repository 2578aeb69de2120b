NET RATINGS, in points per possession

Herons: 7 points in 2 games, 5 allowed
Lineup                    Min  Pts  Poss  Offense  Opp pts  Opp poss  Defense     Net  +/-
Ada; Bea; Cam; Dee; Eve  2:00    4     2    2.000        5         2    2.500  -0.500   -1
others                   3:00    3     1        -        0         1        -       -   +3
unassigned               0:00    0     0        -        0         0        -       -   +0

Otters: 2 points in 1 game, 5 allowed
Lineup                     Min  Pts  Poss  Offense  Opp pts  Opp poss  Defense     Net  +/-
Max; Ned; Oli; Pat; Quin  4:00    2     2    1.000        5         2    2.500  -1.500   -3
unassigned                0:00    0     0        -        0         0        -       -   +0

Wrens: 3 points in 1 game, 2 allowed
Lineup       Min  Pts  Poss  Offense  Opp pts  Opp poss  Defense  Net  +/-
others      1:00    3     1        -        2         1        -    -   +1
unassigned  0:00    0     0        -        0         0        -    -   +0

STRETCHES LEFT OUT OF THE NEW RATINGS: 0
