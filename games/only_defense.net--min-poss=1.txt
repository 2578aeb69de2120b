NET RATINGS, in points per possession

Herons: 2 points in 1 game, 3 allowed
Lineup                    Min  Pts  Poss  Offense  Opp pts  Opp poss  Defense  Net  +/-
Ada; Bea; Cam; Dee; Eve  0:30    2     1    2.000        0         0        -    -   +2
others                   3:30    0     0        -        3         1        -    -   -3
unassigned               0:00    0     0        -        0         0        -    -   +0

Otters: 3 points in 1 game, 2 allowed
Lineup                     Min  Pts  Poss  Offense  Opp pts  Opp poss  Defense     Net  +/-
Max; Ned; Oli; Pat; Quin  4:00    3     1    3.000        2         1    2.000  +1.000   +1
unassigned                0:00    0     0        -        0         0        -       -   +0

STRETCHES LEFT OUT OF THE NEW RATINGS: 0
