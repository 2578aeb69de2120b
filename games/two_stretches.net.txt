NET RATINGS, in points per possession

Herons: 8 points in 1 game, 5 allowed
Lineup                    Min  Pts  Poss  Offense  Opp pts  Opp poss  Defense     Net  +/-
Ada; Bea; Cam; Dee; Eve  1:15    2     2    1.000        3         3    1.000  +0.000   -1
unassigned               0:45    6     3        -        2         1        -       -   +4

Otters: 5 points in 1 game, 8 allowed
Lineup                     Min  Pts  Poss  Offense  Opp pts  Opp poss  Defense     Net  +/-
Max; Ned; Oli; Pat; Rob   0:55    3     2    1.500        0         1    0.000  +1.500   +3
Max; Ned; Oli; Pat; Quin  0:20    0     1    0.000        2         1    2.000  -2.000   -2
unassigned                0:45    2     1        -        6         3        -       -   -4

STRETCHES LEFT OUT OF THE NEW RATINGS: 2

g, from period 1 at 1:40 (line 6) to period 1 at 1:15 (line 9)
  Otters: a player on court is unknown
  Unassigned points: Herons 3, Otters 2

g, from period 1 at 0:20 (line 15) to the end of the game
  Herons: the play on line 15 names Fay, who isn't on court
  Unassigned points: Herons 2, Otters 0
