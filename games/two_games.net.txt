NET RATINGS, in points per possession

Herons: 8 points in 2 games, 7 allowed
Lineup                    Min  Pts  Poss  Offense  Opp pts  Opp poss  Defense     Net  +/-
Ada; Bea; Cam; Dee; Eve  1:30    5     3    1.667        5         3    1.667  +0.000   +0
Ada; Bea; Cam; Dee; Fay  1:30    3     1    3.000        2         2    1.000  +2.000   +1
unassigned               0:00    0     0        -        0         0        -       -   +0

Otters: 5 points in 1 game, 5 allowed
Lineup                     Min  Pts  Poss  Offense  Opp pts  Opp poss  Defense     Net  +/-
Max; Ned; Oli; Pat; Rob   1:30    2     2    1.000        3         1    3.000  -2.000   -1
Max; Ned; Oli; Pat; Quin  0:30    3     1    3.000        2         1    2.000  +1.000   +1
unassigned                0:00    0     0        -        0         0        -       -   +0

Wrens: 2 points in 1 game, 3 allowed
Lineup                    Min  Pts  Poss  Offense  Opp pts  Opp poss  Defense     Net  +/-
Ada; Uma; Val; Wyn; Zoe  1:00    2     2    1.000        3         2    1.500  -0.500   -1
unassigned               0:00    0     0        -        0         0        -       -   +0

STRETCHES LEFT OUT OF THE NEW RATINGS: 0
