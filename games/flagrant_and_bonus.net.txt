NET RATINGS, in points per possession

Herons: 3 points in 1 game, 5 allowed
Lineup                    Min  Pts  Poss  Offense  Opp pts  Opp poss  Defense     Net  +/-
Ada; Bea; Cam; Dee; Gil  0:35    1     1    1.000        3         1    3.000  -2.000   -2
Ada; Bea; Cam; Dee; Eve  0:15    0     0        -        2         0        -       -   -2
unassigned               1:10    2     0        -        0         0        -       -   +2

Otters: 5 points in 1 game, 3 allowed
Lineup                     Min  Pts  Poss  Offense  Opp pts  Opp poss  Defense     Net  +/-
Max; Ned; Oli; Pat; Quin  0:50    5     1    5.000        1         1    1.000  +4.000   +4
unassigned                1:10    0     0        -        2         0        -       -   -2

STRETCHES LEFT OUT OF THE NEW RATINGS: 1

g, from period 1 at 1:10 (line 10) to the end of the game
  Herons: the play on line 10 names Fay, who isn't on court
  Unassigned points: Herons 2, Otters 0
