NET RATINGS, in points per possession

Herons: 2 points in 1 game, 0 allowed
Lineup                       Min  Pts  Poss  Offense  Opp pts  Opp poss  Defense  Net  +/-
Ada; Bea; Cam; Dee; Eve  28:59.9    0     0        -        0         0        -    -   +0
unassigned                1:00.1    2     1        -        0         0        -    -   +2

Otters: 0 points in 1 game, 2 allowed
Lineup                        Min  Pts  Poss  Offense  Opp pts  Opp poss  Defense  Net  +/-
Max; Ned; Oli; Pat; Quin  28:59.9    0     0        -        0         0        -    -   +0
unassigned                 1:00.1    0     0        -        2         1        -    -   -2

STRETCHES LEFT OUT OF THE NEW RATINGS: 3

g, from period 1 at 0:00.1 (line 4) to period 2 at 10:00 (line 5)
  Herons: a player on court is unknown
  Unassigned points: Herons 0, Otters 0

g, from period 3 at 10:00 (line 7) to period 3 at 9:00 (line 9)
  Herons: a player on court is unknown
  Unassigned points: Herons 2, Otters 0

g, from period 3 at 0:00 (line 10) to the end of the game
  Otters: a player on court is unknown
  Unassigned points: Herons 0, Otters 0
