NET RATINGS, in points per possession

Herons: 7 points in 2 games, 3 allowed
Player        Min  Pts  Poss  Offense  Opp pts  Opp poss  Defense     Net  +/-  Net without  On-off
Bea         15:00    5     2    2.500        3         2    1.500  +1.000   +2            -       -
Cam         15:00    5     2    2.500        3         2    1.500  +1.000   +2            -       -
Dee         15:00    5     2    2.500        3         2    1.500  +1.000   +2            -       -
Eve         15:00    5     2    2.500        3         2    1.500  +1.000   +2            -       -
Ada          8:00    3     1    3.000        0         1    0.000  +3.000   +3       -1.000  +4.000
Fay          7:00    2     1    2.000        3         1    3.000  -1.000   -1       +3.000  -4.000
unassigned   5:00    2     1        -        0         0        -       -   +2            -       -

Otters: 3 points in 2 games, 7 allowed
Player        Min  Pts  Poss  Offense  Opp pts  Opp poss  Defense     Net  +/-  Net without  On-off
Max         15:00    3     2    1.500        5         2    2.500  -1.000   -2            -       -
Ned         15:00    3     2    1.500        5         2    2.500  -1.000   -2            -       -
Oli         15:00    3     2    1.500        5         2    2.500  -1.000   -2            -       -
Pat         15:00    3     2    1.500        5         2    2.500  -1.000   -2            -       -
Quin        15:00    3     2    1.500        5         2    2.500  -1.000   -2            -       -
unassigned   5:00    0     0        -        2         1        -       -   -2            -       -

STRETCHES LEFT OUT OF THE NEW RATINGS: 2

g, from period 1 at 10:00 (line 3) to period 1 at 7:00 (line 7)
  Herons: a player is listed twice
  Herons: the substitution on line 4 doesn't fit who was on court
  Unassigned points: Herons 2, Otters 0

h, from period 1 at 10:00 (line 13) to period 1 at 8:00 (line 15)
  Herons: a player on court is unknown
  Unassigned points: Herons 0, Otters 0
