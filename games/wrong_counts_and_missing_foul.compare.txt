RATINGS, in points per possession

Herons: 3 points in 1 game
Lineup                   Old pts  Old poss  Old rating  New pts  New poss  New rating  Change
Ada; Bea; Cam; Dee; Eve        3      1.00       3.000        0         1       0.000  -3.000
unassigned                     0      0.00           -        3         1           -       -

Otters: 1 point in 1 game
Lineup                    Old pts  Old poss  Old rating  New pts  New poss  New rating  Change
Max; Ned; Oli; Pat; Quin        1      0.44       2.273        0         0           -       -
unassigned                      0      0.00           -        1         1           -       -

STRETCHES LEFT OUT OF THE NEW RATINGS: 1

g, from period 1 at 10:00 (line 2) to period 1 at 8:00 (line 6)
  Otters: no lineup has been given
  Otters: 4 players on court
  Otters: 6 players on court
  Unassigned points: Herons 3, Otters 0

PLAYS RESPONSIBLE FOR THE CHANGES, new minus old: 3

g, period 1, Herons
  9:40 Ada makes a 3 (line 3)
  Why: Play without five known players per side is left out.
  +3 pts +1.00 poss  unassigned
  -3 pts -1.00 poss  Ada; Bea; Cam; Dee; Eve

g, period 1, Otters
  7:00 Max makes free throw 1/1 (line 7)
  Why: A free throw has no foul in the log, so it's unassigned.
  Why: The formula took each free throw for 0.44 of a possession.
  +1 pts +1.00 poss  unassigned
  -1 pts -0.44 poss  Max; Ned; Oli; Pat; Quin

g, period 1, Herons
  0:00 Cam rebounds (line 9)
  Why: The formula subtracted a rebound of a dead ball.
  +0 pts +1.00 poss  Ada; Bea; Cam; Dee; Eve
