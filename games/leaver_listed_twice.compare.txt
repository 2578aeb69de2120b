RATINGS, in points per possession

Herons: 2 points in 1 game
Lineup                   Old pts  Old poss  Old rating  New pts  New poss  New rating  Change
Ada; Bea; Cam; Dee; Fay        2      1.00       2.000        0         0           -       -
unassigned                     0      0.00           -        2         1           -       -

Otters: 0 points in 1 game
Lineup      Old pts  Old poss  Old rating  New pts  New poss  New rating  Change
unassigned        0      0.00           -        0         0           -       -

STRETCHES LEFT OUT OF THE NEW RATINGS: 1

g, from period 1 at 10:00 (line 3) to the end of the game
  Herons: a player is listed twice
  Herons: the substitution on line 4 doesn't fit who was on court
  Unassigned points: Herons 2, Otters 0

PLAYS RESPONSIBLE FOR THE CHANGES, new minus old: 1

g, period 1, Herons
  8:00 Bea makes a 2 (line 5)
  Why: Play without five known players per side is left out.
  +2 pts +1.00 poss  unassigned
  -2 pts -1.00 poss  Ada; Bea; Cam; Dee; Fay
