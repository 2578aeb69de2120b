# Reviews

## 2027-01-08, at ac84ce8
One small bug, which changes no rating.

### What was tried
- 12,000 games of random rows, with missing fouls, unknown players, bad substitutions and crowded stoppages. The printed reports agreed with a separate model of who is on court, of minutes and of points, and with the old module run by itself. The listed changes added up, `net` agreed with `compare`, and the players' rows and `others` were the right sums. That model doesn't count possessions or choose among fouls.
- About 20 games by hand, for those two and for rules that meet: technicals at a loose ball, flagrant and personal trips together, substitutions during a trip, stretches in a possession, and the break between periods.
- `--min-poss` with huge, negative, empty, repeated and non-ASCII numbers, and with `--players`.
- Logs that are empty, cut short, given twice or reached through a link, a report piped back in, a full disk, each line ending, a byte order mark, and names that are long, wide or have control characters.
- 1,230, 6,000 and 24,600 invented games, which `compare` did in 12, 58 and 265 seconds. Only an unreal log grew worse than in proportion: 80,000 technical free throws for one foul took 23 seconds.

### Bug: a gap in the break between periods is reported as a stretch
Give this to `compare` or `net`:

    game,period,clock,team,event,player,detail
    g,1,10:00,A,lineup,,a;b;c;d;e
    g,1,10:00,B,lineup,,v;w;x;y;z
    g,1,0:00,A,sub,?,e
    g,2,10:00,A,lineup,,a;b;c;d;f
    g,2,10:00,B,lineup,,v;w;x;y;z
    g,,,A,final,,0
    g,,,B,final,,0

**The right answer** is no stretch. NOTES.md says that "a gap that opens and closes between `lineup` or `sub` rows, with the clock stopped and nothing played, isn't a stretch". No time passes between lines 4 and 5, and `net` itself shows 0:00 unassigned. With line 4 logged at 10:00 of period 2, there's no stretch.

**The program** warns of play that was left out, though none was:

    STRETCHES LEFT OUT OF THE NEW RATINGS: 1

    g, from period 1 at 0:00 (line 4) to period 2 at 10:00 (line 5)
      A: a player on court is unknown
      Unassigned points: A 0, B 0

### For the owner to decide
Each of these was seen, and follows README.md or NOTES.md. The first four can give a wrong rating with no warning. The limits that you've already settled are marked.

1. **The order of two trips changes the count.** A flagrant and a personal foul are called at 9:00, the team makes all four free throws, keeps the ball and scores at 8:50. With the personal's shots first, that's one possession. With the flagrant's first, it's two. Should a flagrant foul keep the possession going in either order?
2. **A leaver can be taken for the `?` though the log shows otherwise** (settled in general). With `a;b;c;d;?` on court, `f` scores, and then `g` replaces `dd`, a misspelling of `d`. The stretch ends and `a; b; c; d; g` is rated, though `f` never left.
3. **A clock that's one second off** (settled). A bonus whose foul is logged a second after its basket adds a possession, so 3.000 becomes 1.500. Free throws that are logged a second after their foul are unassigned. `compare` says why, but `net` shows the unassigned points with no stretch and no reason.
4. **A real rebound after a missed technical is ignored.** A misses at 0:06, B misses a technical at 0:05, and B then gets the loose ball and runs out the clock. B has no possession. This is rare.
5. **`--min-poss` still prints some changes that name a pooled lineup,** where the ticket says to leave its changes out. That's the open question in NOTES.md. It happens in an ordinary case: a substitution between free throws brings on a lineup that's pooled.
6. **`compare --players --min-poss 0` names only `--players`,** as an unknown option, where the ticket asks for a message that names both. It does exit with 2, and `net` names both.

## 2027-01-08, at fb34325
A second look at the same code, where the review above didn't go. One new bug, which gives wrong ratings after a rare slip of the scorer's. The bug and the six points above still stand.

### What was tried
- 80,000 short random games, half of them with crowded stoppages, against a model that counts possessions and chooses among fouls. It checked each printed change's numbers and plays, that each has a reason, and each stretch's points. The 40,000 games whose trips to the line were whole all agreed. In the rest, free throws could come in any order, and 10 games differed. The two that I read had a trip with no first shot among several fouls, which NOTES.md doesn't settle. The model follows README.md and NOTES.md, but I had read the code first.
- A league of 30 teams, 1,230 games and about 31,000 lineups, with the same names on every team. Each report took 8 to 11 seconds. The tables were the same with the games in reverse, and a team's were the same from its own games alone.
- About a dozen games by hand, mostly slips in `lineup` and `sub` rows, and a game with no plays.
- Running it through a link, with an empty environment, beside another `csv.py` and `box_score.py`, twelve times at once, and with its input or output closed. Odd file names, UTF-16, `--min-poss` around each integer limit, and extreme seeds.

### Bug: a player who was listed twice is still rated after she leaves
Give this to `compare`, `net` or `net --players`. The scorer wrote `a` twice, and left out the fifth player:

    game,period,clock,team,event,player,detail
    g,1,10:00,A,lineup,,a;a;b;c;d
    g,1,10:00,B,lineup,,v;w;x;y;z
    g,1,9:00,A,sub,f,a
    g,1,8:00,A,made,b,2
    g,,,A,final,,2
    g,,,B,final,,0

**The right answer** is a stretch to the end of the game, with the basket and all 10:00 unassigned. After line 4, `a` has left, so only `b`, `c`, `d` and `f` are known. SPEC.md and rule 4 of NOTES.md leave such play out of the ratings. The program does just that if line 2 has `a;?;b;c;d`. It doesn't take the two for namesakes either, since its own report says "a player is listed twice".

**The program** ends the stretch at line 4, and rates a lineup with the player who has just left:

    Lineup          Min  Pts  Poss  Offense  Opp pts  Opp poss  Defense  Net  +/-
    a; b; c; d; f  9:00    2     1    2.000        0         0        -    -   +2
    unassigned     1:00    0     0        -        0         0        -    -   +0

`net --players` gives `a` 9:00 and +2, all from her time on the bench, and B's five are charged with the basket. It's the same if the real fifth player, `e`, scores at 9:30.

### For the owner to decide
Each of these was seen, and follows README.md or NOTES.md. Each can give a wrong rating.

1. **A basket can keep its points and lose its possession.** `a` scores with five a side, and the bonus's foul is by `vv`, a misspelling, so a stretch begins there. The lineup keeps the 2 points, but the possession is unassigned with the free throw. With one more basket it rates 4.000, and the opponents' Defense is 4.000 too. When the bonus's foul is missing altogether, the possession stays with the basket. Should it here too?
2. **A misspelled name in a `sub` row is rated as a new player.** `ff` replaces `e`, and `a; b; c; d; ff` is rated until a row names `f`. The stretch starts only there, and nothing points to the row with the slip. README.md's limits say only that a misspelled name leaves play out.
3. **A dead-ball rebound after a shooting foul adds two possessions.** At one clock, A misses, B fouls, B gets a team rebound, and A makes both free throws. A rates 1.000 for two possessions, and B has an empty one, with no warning. Scorers don't usually log a miss that's fouled, but README.md doesn't tell them not to.
