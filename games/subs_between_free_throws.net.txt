NET RATINGS, in points per possession

Herons: 5 points in 1 game, 5 allowed
Lineup                    Min  Pts  Poss  Offense  Opp pts  Opp poss  Defense     Net  +/-
Ada; Bea; Cam; Dee; Fay  1:30    3     1    3.000        2         2    1.000  +2.000   +1
Ada; Bea; Cam; Dee; Eve  0:30    2     1    2.000        3         1    3.000  -1.000   -1
unassigned               0:00    0     0        -        0         0        -       -   +0

Otters: 5 points in 1 game, 5 allowed
Lineup                     Min  Pts  Poss  Offense  Opp pts  Opp poss  Defense     Net  +/-
Max; Ned; Oli; Pat; Rob   1:30    2     2    1.000        3         1    3.000  -2.000   -1
Max; Ned; Oli; Pat; Quin  0:30    3     1    3.000        2         1    2.000  +1.000   +1
unassigned                0:00    0     0        -        0         0        -       -   +0

STRETCHES LEFT OUT OF THE NEW RATINGS: 0
