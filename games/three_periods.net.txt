NET RATINGS, in points per possession

Herons: 5 points in 1 game, 4 allowed
Lineup                      Min  Pts  Poss  Offense  Opp pts  Opp poss  Defense     Net  +/-
Ada; Bea; Cam; Dee; Eve  3:41.5    5     3    1.667        3         2    1.500  +0.167   +2
Ada; Bea; Cam; Dee; Fay  0:03.5    0     0        -        0         0        -       -   +0
Ada; Bea; Cam; Dee; Gil    0:00    0     0        -        1         0        -       -   -1
unassigned                 0:00    0     0        -        0         0        -       -   +0

Otters: 4 points in 1 game, 5 allowed
Lineup                     Min  Pts  Poss  Offense  Opp pts  Opp poss  Defense     Net  +/-
Max; Ned; Oli; Rob; Sam   3:23    4     2    2.000        5         3    1.667  +0.333   -1
Max; Ned; Oli; Pat; Quin  0:22    0     0        -        0         0        -       -   +0
unassigned                0:00    0     0        -        0         0        -       -   +0

STRETCHES LEFT OUT OF THE NEW RATINGS: 0
