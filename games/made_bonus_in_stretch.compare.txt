RATINGS, in points per possession

Herons: 5 points in 1 game
Lineup                   Old pts  Old poss  Old rating  New pts  New poss  New rating  Change
Ada; Bea; Cam; Dee; Eve        5      2.44       2.049        4         2       2.000  -0.049
unassigned                     0      0.00           -        1         0           -       -

Otters: 0 points in 1 game
Lineup                    Old pts  Old poss  Old rating  New pts  New poss  New rating  Change
Max; Ned; Oli; Pat; Quin        0      1.00       0.000        0         1       0.000  +0.000
unassigned                      0      0.00           -        0         0           -       -

STRETCHES LEFT OUT OF THE NEW RATINGS: 1

g, from period 1 at 9:00 (line 7) to the end of the game
  Otters: the play on line 7 names Nedd, who isn't on court
  Unassigned points: Herons 1, Otters 0

PLAYS RESPONSIBLE FOR THE CHANGES, new minus old: 1

g, period 1, Herons
  9:00 Ada makes a 2 (line 6)
  9:00 personal foul by Nedd (line 7)
  9:00 Ada makes free throw 1/1 (line 8)
  Why: Play without five known players per side is left out.
  Why: The formula took each free throw for 0.44 of a possession.
  -1 pts -0.44 poss  Ada; Bea; Cam; Dee; Eve
  +1 pts +0.00 poss  unassigned
