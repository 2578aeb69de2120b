RATINGS, in points per possession

Herons: 7 points in 1 game
Lineup                   Old pts  Old poss  Old rating  New pts  New poss  New rating  Change
Ada; Bea; Cam; Dee; Eve        5      2.00       2.500        2         1       2.000  -0.500
Ada; Bea; Cam; Dee; Fay        2      1.00       2.000        2         1       2.000  +0.000
unassigned                     0      0.00           -        3         1           -       -

Otters: 2 points in 1 game
Lineup                    Old pts  Old poss  Old rating  New pts  New poss  New rating  Change
Max; Ned; Oli; Pat; Quin        2      2.00       1.000        0         1       0.000  -1.000
unassigned                      0      0.00           -        2         1           -       -

STRETCHES LEFT OUT OF THE NEW RATINGS: 1

g, from period 1 at 8:00 (line 6) to period 1 at 7:30 (line 8)
  Herons: the play on line 6 names Fay, who isn't on court
  Unassigned points: Herons 3, Otters 2

PLAYS RESPONSIBLE FOR THE CHANGES, new minus old: 2

g, period 1, Herons
  8:00 Fay makes a 3 (line 6)
  Why: Play without five known players per side is left out.
  +3 pts +1.00 poss  unassigned
  -3 pts -1.00 poss  Ada; Bea; Cam; Dee; Eve

g, period 1, Otters
  7:40 Ned makes a 2 (line 7)
  Why: Play without five known players per side is left out.
  +2 pts +1.00 poss  unassigned
  -2 pts -1.00 poss  Max; Ned; Oli; Pat; Quin
