NET RATINGS, in points per possession

Herons: 5 points in 1 game, 3 allowed
Lineup                    Min  Pts  Poss  Offense  Opp pts  Opp poss  Defense     Net  +/-
Ada; Bea; Cam; Dee; Fay  0:45    3     1    3.000        3         1    3.000  +0.000   +0
Ada; Bea; Cam; Dee; Eve  0:15    2     1    2.000        0         0        -       -   +2
unassigned               0:00    0     0        -        0         0        -       -   +0

Otters: 3 points in 1 game, 5 allowed
Lineup                     Min  Pts  Poss  Offense  Opp pts  Opp poss  Defense     Net  +/-
Max; Ned; Oli; Pat; Quin  1:00    3     1    3.000        5         2    2.500  +0.500   -2
unassigned                0:00    0     0        -        0         0        -       -   +0

STRETCHES LEFT OUT OF THE NEW RATINGS: 0
