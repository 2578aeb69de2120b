RATINGS, in points per possession

Herons: 3 points in 1 game
Lineup                   Old pts  Old poss  Old rating  New pts  New poss  New rating  Change
Ada; Bea; Cam; Fay; Gia        3      1.00       3.000        3         1       3.000  +0.000
Ada; Bea; Cam; Dee; Eve        0      1.00       0.000        0         0           -       -
unassigned                     0      0.00           -        0         1           -       -

Otters: 2 points in 1 game
Lineup                   Old pts  Old poss  Old rating  New pts  New poss  New rating  Change
Max; Ned; Oli; Pat; Rob        2      1.00       2.000        0         0           -       -
unassigned                     0      1.00           -        2         2           -       -

STRETCHES LEFT OUT OF THE NEW RATINGS: 1

g, from period 1 at 9:00 (line 3) to period 1 at 8:00 (line 9)
  Herons: the play on line 5 names Fay, who isn't on court
  Otters: a player on court is unknown
  Unassigned points: Herons 0, Otters 2

PLAYS RESPONSIBLE FOR THE CHANGES, new minus old: 2

g, period 1, Herons
  8:38 Fay rebounds (line 5)
  8:30 Gia turns the ball over (line 6)
  Why: Play without five known players per side is left out.
  +0 pts +1.00 poss  unassigned
  +0 pts -1.00 poss  Ada; Bea; Cam; Dee; Eve

g, period 1, Otters
  8:10 Rob makes a 2 (line 8)
  Why: Play without five known players per side is left out.
  +2 pts +1.00 poss  unassigned
  -2 pts -1.00 poss  Max; Ned; Oli; Pat; Rob
