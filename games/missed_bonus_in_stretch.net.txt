NET RATINGS, in points per possession

Herons: 7 points in 2 games, 2 allowed
Lineup                     Min  Pts  Poss  Offense  Opp pts  Opp poss  Defense  Net  +/-
Ada; Bea; Cam; Dee; Eve   2:00    3     1    3.000        0         0        -    -   +3
Ada; Bea; Cam; Dee; Fay   1:00    2     0        -        0         0        -    -   +2
unassigned               17:00    2     1        -        2         1        -    -   +0

Otters: 2 points in 2 games, 7 allowed
Lineup                      Min  Pts  Poss  Offense  Opp pts  Opp poss  Defense  Net  +/-
Max; Ned; Oli; Pat; Quin   3:00    0     0        -        5         1    5.000    -   -5
unassigned                17:00    2     1        -        2         1        -    -   +0

STRETCHES LEFT OUT OF THE NEW RATINGS: 2

g, from period 1 at 9:00 (line 6) to the end of the game
  Otters: a player on court is unknown
  Unassigned points: Herons 0, Otters 2

h, from period 1 at 8:00 (line 16) to the end of the game
  Otters: the play on line 16 names Nedd, who isn't on court
  Unassigned points: Herons 2, Otters 0
