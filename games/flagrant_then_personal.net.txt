NET RATINGS, in points per possession

Herons: 15 points in 2 games, 0 allowed
Lineup                     Min  Pts  Poss  Offense  Opp pts  Opp poss  Defense     Net  +/-
Ada; Bea; Cam; Dee; Gil  10:00    3     1    3.000        0         1    0.000  +3.000   +3
Ada; Bea; Cam; Dee; Fay   8:30    6     2    3.000        0         0        -       -   +6
Ada; Bea; Cam; Dee; Eve   1:30    6     1    6.000        0         1    0.000  +6.000   +6
unassigned                0:00    0     0        -        0         0        -       -   +0

Otters: 0 points in 2 games, 15 allowed
Lineup                      Min  Pts  Poss  Offense  Opp pts  Opp poss  Defense     Net  +/-
Max; Ned; Oli; Pat; Quin  20:00    0     2    0.000       15         4    3.750  -3.750  -15
unassigned                 0:00    0     0        -        0         0        -       -   +0

STRETCHES LEFT OUT OF THE NEW RATINGS: 0
