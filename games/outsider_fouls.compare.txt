RATINGS, in points per possession

Herons: 2 points in 1 game
Lineup                   Old pts  Old poss  Old rating  New pts  New poss  New rating  Change
Ada; Bea; Cam; Dee; Eve        2      0.88       2.273        0         0           -       -
unassigned                     0      0.00           -        2         1           -       -

Otters: 5 points in 1 game
Lineup                    Old pts  Old poss  Old rating  New pts  New poss  New rating  Change
Max; Ned; Oli; Pat; Quin        2      1.00       2.000        2         1       2.000  +0.000
Max; Ned; Oli; Pat; Rob         3      1.00       3.000        0         0           -       -
unassigned                      0      0.00           -        3         1           -       -

STRETCHES LEFT OUT OF THE NEW RATINGS: 1

g, from period 1 at 8:40 (line 5) to the end of the game
  Otters: the play on line 5 names Rob, who isn't on court
  Unassigned points: Herons 2, Otters 3

PLAYS RESPONSIBLE FOR THE CHANGES, new minus old: 2

g, period 1, Herons
  8:40 personal foul by Rob (line 5)
  8:40 Bea makes free throw 1/2 (line 6)
  8:40 Bea makes free throw 2/2 (line 8)
  Why: Play without five known players per side is left out.
  Why: The formula took each free throw for 0.44 of a possession.
  +2 pts +1.00 poss  unassigned
  -2 pts -0.88 poss  Ada; Bea; Cam; Dee; Eve

g, period 1, Otters
  8:20 Rob makes a 3 (line 9)
  Why: Play without five known players per side is left out.
  +3 pts +1.00 poss  unassigned
  -3 pts -1.00 poss  Max; Ned; Oli; Pat; Rob
