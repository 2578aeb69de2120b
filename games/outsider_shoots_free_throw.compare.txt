RATINGS, in points per possession

Herons: 2 points in 1 game
Lineup                   Old pts  Old poss  Old rating  New pts  New poss  New rating  Change
Ada; Bea; Cam; Dee; Eve        2      0.88       2.273        2         1       2.000  -0.273
Ada; Cam; Dee; Eve; Fay        0      1.00       0.000        0         1       0.000  +0.000
unassigned                     0      0.00           -        0         0           -       -

Otters: 2 points in 1 game
Lineup                    Old pts  Old poss  Old rating  New pts  New poss  New rating  Change
Max; Ned; Oli; Pat; Quin        2      1.00       2.000        0         0           -       -
unassigned                      0      0.00           -        2         1           -       -

STRETCHES LEFT OUT OF THE NEW RATINGS: 1

g, from period 1 at 8:40 (line 6) to period 2 at 9:00 (line 8)
  Herons: the play on line 6 names Fay, who isn't on court
  Unassigned points: Herons 0, Otters 2

PLAYS RESPONSIBLE FOR THE CHANGES, new minus old: 2

g, period 1, Herons
  8:40 personal foul by Ned (line 4)
  8:40 Bea makes free throw 1/2 (line 5)
  8:40 Fay makes free throw 2/2 (line 6)
  Why: The formula took each free throw for 0.44 of a possession.
  +0 pts +0.12 poss  Ada; Bea; Cam; Dee; Eve

g, period 1, Otters
  8:20 Max makes a 2 (line 7)
  Why: Play without five known players per side is left out.
  +2 pts +1.00 poss  unassigned
  -2 pts -1.00 poss  Max; Ned; Oli; Pat; Quin
