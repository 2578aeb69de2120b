NET RATINGS, in points per possession

Herons: 8 points in 2 games, 7 allowed
Player       Min  Pts  Poss  Offense  Opp pts  Opp poss  Defense     Net  +/-  Net without  On-off
Ada         3:00    8     4    2.000        7         5    1.400  +0.600   +1            -       -
Bea         3:00    8     4    2.000        7         5    1.400  +0.600   +1            -       -
Cam         3:00    8     4    2.000        7         5    1.400  +0.600   +1            -       -
Dee         3:00    8     4    2.000        7         5    1.400  +0.600   +1            -       -
Eve         1:30    5     3    1.667        5         3    1.667  +0.000   +0       +2.000  -2.000
Fay         1:30    3     1    3.000        2         2    1.000  +2.000   +1       +0.000  +2.000
unassigned  0:00    0     0        -        0         0        -       -   +0            -       -

Otters: 5 points in 1 game, 5 allowed
Player       Min  Pts  Poss  Offense  Opp pts  Opp poss  Defense     Net  +/-  Net without  On-off
Max         2:00    5     3    1.667        5         2    2.500  -0.833   +0            -       -
Ned         2:00    5     3    1.667        5         2    2.500  -0.833   +0            -       -
Oli         2:00    5     3    1.667        5         2    2.500  -0.833   +0            -       -
Pat         2:00    5     3    1.667        5         2    2.500  -0.833   +0            -       -
Rob         1:30    2     2    1.000        3         1    3.000  -2.000   -1       +1.000  -3.000
Quin        0:30    3     1    3.000        2         1    2.000  +1.000   +1       -2.000  +3.000
unassigned  0:00    0     0        -        0         0        -       -   +0            -       -

Wrens: 2 points in 1 game, 3 allowed
Player       Min  Pts  Poss  Offense  Opp pts  Opp poss  Defense     Net  +/-  Net without  On-off
Ada         1:00    2     2    1.000        3         2    1.500  -0.500   -1            -       -
Uma         1:00    2     2    1.000        3         2    1.500  -0.500   -1            -       -
Val         1:00    2     2    1.000        3         2    1.500  -0.500   -1            -       -
Wyn         1:00    2     2    1.000        3         2    1.500  -0.500   -1            -       -
Zoe         1:00    2     2    1.000        3         2    1.500  -0.500   -1            -       -
unassigned  0:00    0     0        -        0         0        -       -   +0            -       -

STRETCHES LEFT OUT OF THE NEW RATINGS: 0
