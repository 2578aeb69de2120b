NET RATINGS, in points per possession

Herons: 3 points in 1 game, 2 allowed
Lineup                          Min  Pts  Poss  Offense  Opp pts  Opp poss  Defense     Net  +/-
Bea; Cam; Dee; Roy, Jr.; Zoë  10:00    3     1    3.000        2         1    2.000  +1.000   +1
unassigned                     0:00    0     0        -        0         0        -       -   +0

Otters: 2 points in 1 game, 3 allowed
Lineup                      Min  Pts  Poss  Offense  Opp pts  Opp poss  Defense     Net  +/-
Max; Ned; Oli; Pat; Quin  10:00    2     1    2.000        3         1    3.000  -1.000   -1
unassigned                 0:00    0     0        -        0         0        -       -   +0

STRETCHES LEFT OUT OF THE NEW RATINGS: 0
