RATINGS, in points per possession

Herons: 4 points in 1 game
Lineup                   Old pts  Old poss  Old rating  New pts  New poss  New rating  Change
Ada; Bea; Cam; Dee; Eve        4      4.00       1.000        4         3       1.333  +0.333
Ada; Bea; Cam; Dee; Fay        0     -1.00           -        0         0           -       -
unassigned                     0      0.00           -        0         0           -       -

Otters: 3 points in 1 game
Lineup                    Old pts  Old poss  Old rating  New pts  New poss  New rating  Change
Max; Ned; Oli; Pat; Quin        3      3.44       0.872        3         2       1.500  +0.628
unassigned                      0      0.00           -        0         0           -       -

STRETCHES LEFT OUT OF THE NEW RATINGS: 0

PLAYS RESPONSIBLE FOR THE CHANGES, new minus old: 5

g, period 1, Herons
  9:00 Ada misses a 2 (line 4)
  8:58 the team rebounds (line 5)
  8:50 Bea makes a 2 (line 6)
  Why: The team kept the ball after a miss, but no player has the rebound.
  +0 pts -1.00 poss  Ada; Bea; Cam; Dee; Eve

g, period 1, Otters
  8:30 Max misses a 3 (line 7)
  8:28 Oli rebounds (line 10)
  8:20 Oli makes a 2 (line 11)
  Why: The formula didn't subtract a player's offensive rebound.
  +0 pts -1.00 poss  Max; Ned; Oli; Pat; Quin

g, period 1, Otters
  8:29 technical foul by Cam (line 8)
  8:29 Ned makes free throw 1/1 (line 9)
  Why: A technical free throw uses no possession.
  +0 pts -0.44 poss  Max; Ned; Oli; Pat; Quin

g, period 1, Herons
  8:00 Ada misses a 3 (line 12)
  7:59 Fay replaces Eve (line 13)
  7:58 Fay rebounds (line 14)
  7:55 Eve replaces Fay (line 15)
  7:50 Eve makes a 2 (line 16)
  Why: The lineup changed during the possession, which counts for the last.
  +0 pts -1.00 poss  Ada; Bea; Cam; Dee; Eve
  +0 pts +1.00 poss  Ada; Bea; Cam; Dee; Fay

g, period 1, Herons
  0:03.5 Dee rebounds (line 18)
  Why: The possession ended with no shot or turnover for the formula to count.
  +0 pts +1.00 poss  Ada; Bea; Cam; Dee; Eve
