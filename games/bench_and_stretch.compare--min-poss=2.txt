RATINGS, in points per possession

Herons: 7 points in 1 game
Lineup                   Old pts  Old poss  Old rating  New pts  New poss  New rating  Change
Ada; Bea; Cam; Dee; Eve        5      3.00       1.667        2         2       1.000  -0.667
others                         2      0.88           -        2         1           -       -
unassigned                     0      0.00           -        3         1           -       -

Otters: 7 points in 1 game
Lineup                    Old pts  Old poss  Old rating  New pts  New poss  New rating  Change
Max; Ned; Oli; Pat; Quin        5      3.00       1.667        5         3       1.667  +0.000
unassigned                      2      1.00           -        2         1           -       -

STRETCHES LEFT OUT OF THE NEW RATINGS: 1

g, from period 2 at 4:00 (line 15) to the end of the game
  Otters: a player on court is unknown
  Unassigned points: Herons 3, Otters 2

PLAYS RESPONSIBLE FOR THE CHANGES, new minus old: 1

g, period 2, Herons
  3:40 Dee makes a 3 (line 16)
  Why: Play without five known players per side is left out.
  +3 pts +1.00 poss  unassigned
  -3 pts -1.00 poss  Ada; Bea; Cam; Dee; Eve
