RATINGS, in points per possession

Herons: 9 points in 1 game
Lineup                   Old pts  Old poss  Old rating  New pts  New poss  New rating  Change
Ada; Bea; Cam; Dee; Eve        4      1.88       2.128        4         2       2.000  -0.128
others                         5      2.88           -        5         2           -       -
unassigned                     0      0.00           -        0         0           -       -

Otters: 5 points in 1 game
Lineup                    Old pts  Old poss  Old rating  New pts  New poss  New rating  Change
Max; Ned; Oli; Pat; Quin        5      4.00       1.250        5         4       1.250  +0.000
unassigned                      0      0.00           -        0         0           -       -

STRETCHES LEFT OUT OF THE NEW RATINGS: 0

PLAYS RESPONSIBLE FOR THE CHANGES, new minus old: 1

g, period 1, Herons
  3:10 personal foul by Ned (line 6)
  3:10 Bea makes free throw 1/2 (line 7)
  3:10 Bea makes free throw 2/2 (line 8)
  Why: The formula took each free throw for 0.44 of a possession.
  +0 pts +0.12 poss  Ada; Bea; Cam; Dee; Eve
