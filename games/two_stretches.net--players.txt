NET RATINGS, in points per possession

Herons: 8 points in 1 game, 5 allowed
Player       Min  Pts  Poss  Offense  Opp pts  Opp poss  Defense     Net  +/-  Net without  On-off
Ada         1:15    2     2    1.000        3         3    1.000  +0.000   -1            -       -
Bea         1:15    2     2    1.000        3         3    1.000  +0.000   -1            -       -
Cam         1:15    2     2    1.000        3         3    1.000  +0.000   -1            -       -
Dee         1:15    2     2    1.000        3         3    1.000  +0.000   -1            -       -
Eve         1:15    2     2    1.000        3         3    1.000  +0.000   -1            -       -
unassigned  0:45    6     3        -        2         1        -       -   +4            -       -

Otters: 5 points in 1 game, 8 allowed
Player       Min  Pts  Poss  Offense  Opp pts  Opp poss  Defense     Net  +/-  Net without  On-off
Max         1:15    3     3    1.000        2         2    1.000  +0.000   +1            -       -
Ned         1:15    3     3    1.000        2         2    1.000  +0.000   +1            -       -
Oli         1:15    3     3    1.000        2         2    1.000  +0.000   +1            -       -
Pat         1:15    3     3    1.000        2         2    1.000  +0.000   +1            -       -
Rob         0:55    3     2    1.500        0         1    0.000  +1.500   +3       -2.000  +3.500
Quin        0:20    0     1    0.000        2         1    2.000  -2.000   -2       +1.500  -3.500
unassigned  0:45    2     1        -        6         3        -       -   -4            -       -

STRETCHES LEFT OUT OF THE NEW RATINGS: 2

g, from period 1 at 1:40 (line 6) to period 1 at 1:15 (line 9)
  Otters: a player on court is unknown
  Unassigned points: Herons 3, Otters 2

g, from period 1 at 0:20 (line 15) to the end of the game
  Herons: the play on line 15 names Fay, who isn't on court
  Unassigned points: Herons 2, Otters 0
