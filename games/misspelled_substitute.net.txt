NET RATINGS, in points per possession

Herons: 5 points in 1 game, 0 allowed
Lineup                    Min  Pts  Poss  Offense  Opp pts  Opp poss  Defense     Net  +/-
Ada; Bea; Cam; Dee; Eve  1:00    0     0        -        0         0        -       -   +0
Ada; Bea; Cam; Dee; Fey  1:00    2     1    2.000        0         1    0.000  +2.000   +2
unassigned               8:00    3     1        -        0         0        -       -   +3

Otters: 0 points in 1 game, 5 allowed
Lineup                     Min  Pts  Poss  Offense  Opp pts  Opp poss  Defense     Net  +/-
Max; Ned; Oli; Pat; Quin  2:00    0     1    0.000        2         1    2.000  -2.000   -2
unassigned                8:00    0     0        -        3         1        -       -   -3

STRETCHES LEFT OUT OF THE NEW RATINGS: 1

g, from period 1 at 8:00 (line 7) to the end of the game
  Herons: the play on line 7 names Fay, who isn't on court
  Unassigned points: Herons 3, Otters 0
