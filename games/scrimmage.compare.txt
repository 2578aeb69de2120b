RATINGS, in points per possession

Herons: 12 points in 1 game
Lineup                   Old pts  Old poss  Old rating  New pts  New poss  New rating  Change
Ada; Bea; Cam; Dee; Eve        8      5.88       1.361        7         5       1.400  +0.039
Ada; Bea; Cam; Dee; Fay        4      3.44       1.163        3         3       1.000  -0.163
unassigned                     0      0.00           -        2         1           -       -

Otters: 10 points in 1 game
Lineup                    Old pts  Old poss  Old rating  New pts  New poss  New rating  Change
Max; Ned; Oli; Pat; Quin        8      7.44       1.075        8         6       1.333  +0.258
unassigned                      2      2.00           -        2         2           -       -

STRETCHES LEFT OUT OF THE NEW RATINGS: 1

scrimmage, from period 2 at 3:00 (line 23) to period 2 at 1:58 (line 27)
  Otters: a player on court is unknown
  Unassigned points: Herons 2, Otters 2

PLAYS RESPONSIBLE FOR THE CHANGES, new minus old: 5

scrimmage, period 1, Herons
  2:05 personal foul by Ned (line 8)
  2:05 Bea makes free throw 1/2 (line 9)
  2:05 Fay replaces Eve (line 10)
  2:05 Bea makes free throw 2/2 (line 11)
  Why: Free throws go to the lineup at the foul, not to the one that came on.
  Why: The formula took each free throw for 0.44 of a possession.
  +1 pts +0.56 poss  Ada; Bea; Cam; Dee; Eve
  -1 pts -0.44 poss  Ada; Bea; Cam; Dee; Fay

scrimmage, period 1, Otters
  1:28 Pat rebounds (line 14)
  1:10 Quin makes a 2 (line 15)
  1:10 personal foul by Cam (line 16)
  1:10 Quin makes free throw 1/1 (line 17)
  Why: The formula took each free throw for 0.44 of a possession.
  +0 pts -0.44 poss  Max; Ned; Oli; Pat; Quin

scrimmage, period 2, Herons
  2:19 Cam makes a 2 (line 25)
  Why: Play without five known players per side is left out.
  +2 pts +1.00 poss  unassigned
  -2 pts -1.00 poss  Ada; Bea; Cam; Dee; Eve

scrimmage, period 2, Herons
  1:25 technical foul by Oli (line 29)
  1:25 Ada makes free throw 1/1 (line 30)
  Why: A technical free throw uses no possession.
  +0 pts -0.44 poss  Ada; Bea; Cam; Dee; Eve

scrimmage, period 2, Otters
  1:15 Max misses a 3 (line 31)
  1:13 the team rebounds (line 32)
  1:02 Ned makes a 2 (line 33)
  Why: The team kept the ball after a miss, but no player has the rebound.
  +0 pts -1.00 poss  Max; Ned; Oli; Pat; Quin
