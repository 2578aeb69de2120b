RATINGS, in points per possession

Herons: 6 points in 1 game
Lineup                   Old pts  Old poss  Old rating  New pts  New poss  New rating  Change
Ada; Bea; Cam; Dee; Eve        6      2.44       2.459        6         2       3.000  +0.541
unassigned                     0      0.00           -        0         0           -       -

Otters: 0 points in 1 game
Lineup                    Old pts  Old poss  Old rating  New pts  New poss  New rating  Change
Max; Ned; Oli; Pat; Quin        0      1.00       0.000        0         1       0.000  +0.000
unassigned                      0      0.00           -        0         0           -       -

STRETCHES LEFT OUT OF THE NEW RATINGS: 0

PLAYS RESPONSIBLE FOR THE CHANGES, new minus old: 1

g, period 1, Herons
  8:40 technical foul by Coach (line 4)
  8:40 Ada makes free throw 1/1 (line 5)
  Why: A technical free throw uses no possession.
  +0 pts -0.44 poss  Ada; Bea; Cam; Dee; Eve
