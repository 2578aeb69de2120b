NET RATINGS, in points per possession

Herons: 2 points in 1 game, 0 allowed
Lineup                     Min  Pts  Poss  Offense  Opp pts  Opp poss  Defense  Net  +/-
Ada; Bea; Cam; Dee; Eve  10:00    0     0        -        0         0        -    -   +0
Ada; Bea; Cam; Dee; Fay  10:00    2     1    2.000        0         0        -    -   +2
unassigned                0:00    0     0        -        0         0        -    -   +0

Otters: 0 points in 1 game, 2 allowed
Lineup                      Min  Pts  Poss  Offense  Opp pts  Opp poss  Defense  Net  +/-
Max; Ned; Oli; Pat; Quin  20:00    0     0        -        2         1    2.000    -   -2
unassigned                 0:00    0     0        -        0         0        -    -   +0

STRETCHES LEFT OUT OF THE NEW RATINGS: 0
