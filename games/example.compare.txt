RATINGS, in points per possession

Herons: 5 points in 1 game
Lineup                   Old pts  Old poss  Old rating  New pts  New poss  New rating  Change
Ada; Bea; Cam; Dee; Eve        1      0.44       2.273        2         1       2.000  -0.273
Ada; Bea; Cam; Dee; Fay        4      1.44       2.778        3         1       3.000  +0.222
unassigned                     0      0.00           -        0         0           -       -

Otters: 3 points in 1 game
Lineup                    Old pts  Old poss  Old rating  New pts  New poss  New rating  Change
Max; Ned; Oli; Pat; Quin        3      1.00       3.000        3         1       3.000  +0.000
unassigned                      0      0.00           -        0         0           -       -

STRETCHES LEFT OUT OF THE NEW RATINGS: 0

PLAYS RESPONSIBLE FOR THE CHANGES, new minus old: 1

demo, period 1, Herons
  0:45 personal foul by Ned (line 4)
  0:45 Bea makes free throw 1/2 (line 5)
  0:45 Fay replaces Eve (line 6)
  0:45 Bea makes free throw 2/2 (line 7)
  Why: Free throws go to the lineup at the foul, not to the one that came on.
  Why: The formula took each free throw for 0.44 of a possession.
  +1 pts +0.56 poss  Ada; Bea; Cam; Dee; Eve
  -1 pts -0.44 poss  Ada; Bea; Cam; Dee; Fay
