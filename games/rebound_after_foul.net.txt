NET RATINGS, in points per possession

Herons: 7 points in 2 games, 0 allowed
Lineup                     Min  Pts  Poss  Offense  Opp pts  Opp poss  Defense     Net  +/-
Ada; Bea; Cam; Dee; Gil  10:00    3     1    3.000        0         0        -       -   +3
Ada; Bea; Cam; Dee; Fay   8:30    2     2    1.000        0         1    0.000  +1.000   +2
Ada; Bea; Cam; Dee; Eve   1:30    2     1    2.000        0         0        -       -   +2
unassigned                0:00    0     0        -        0         0        -       -   +0

Otters: 0 points in 2 games, 7 allowed
Lineup                      Min  Pts  Poss  Offense  Opp pts  Opp poss  Defense     Net  +/-
Max; Ned; Oli; Pat; Quin  20:00    0     1    0.000        7         4    1.750  -1.750   -7
unassigned                 0:00    0     0        -        0         0        -       -   +0

STRETCHES LEFT OUT OF THE NEW RATINGS: 0
