RATINGS, in points per possession

Herons: 2 points in 1 game
Lineup                   Old pts  Old poss  Old rating  New pts  New poss  New rating  Change
Ada; Bea; Cam; Dee; Eve        0      1.00       0.000        0         1       0.000  +0.000
Ada; Bea; Cam; Dee; Fay        2      1.00       2.000        0         0           -       -
unassigned                     0      0.00           -        2         1           -       -

Otters: 0 points in 1 game
Lineup                    Old pts  Old poss  Old rating  New pts  New poss  New rating  Change
Max; Ned; Oli; Pat; Quin        0      1.00       0.000        0         1       0.000  +0.000
unassigned                      0      0.00           -        0         0           -       -

STRETCHES LEFT OUT OF THE NEW RATINGS: 1

g, from period 1 at 8:08 (line 9) to the end of the game
  Herons: the play on line 9 names Eve, who isn't on court
  Unassigned points: Herons 2, Otters 0

PLAYS RESPONSIBLE FOR THE CHANGES, new minus old: 1

g, period 1, Herons
  8:10 Fay misses a 3 (line 8)
  8:08 Eve rebounds (line 9)
  8:05 Ada makes a 2 (line 10)
  Why: Play without five known players per side is left out.
  -2 pts -1.00 poss  Ada; Bea; Cam; Dee; Fay
  +2 pts +1.00 poss  unassigned
