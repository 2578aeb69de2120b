NET RATINGS, in points per possession

Herons: 4 points in 1 game, 3 allowed
Lineup                     Min  Pts  Poss  Offense  Opp pts  Opp poss  Defense     Net  +/-
Ada; Bea; Cam; Dee; Eve  20:00    4     3    1.333        3         2    1.500  -0.167   +1
unassigned                0:00    0     0        -        0         0        -       -   +0

Otters: 3 points in 1 game, 4 allowed
Lineup                      Min  Pts  Poss  Offense  Opp pts  Opp poss  Defense     Net  +/-
Max; Ned; Oli; Pat; Quin  20:00    3     2    1.500        4         3    1.333  +0.167   -1
unassigned                 0:00    0     0        -        0         0        -       -   +0

STRETCHES LEFT OUT OF THE NEW RATINGS: 0
