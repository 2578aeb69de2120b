# Reviews

## 2027-01-08, at ac84ce8
One small bug, which changes no rating.

### What was tried
- 12,000 games of random rows, with missing fouls, unknown players, bad substitutions and crowded stoppages. The printed reports agreed with a separate model of who is on court, of minutes and of points, and with the old module run by itself. The listed changes added up, `net` agreed with `compare`, and the players' rows and `others` were the right sums. That model doesn't count possessions or choose among fouls.
- About 20 games by hand, for those two and for rules that meet: technicals at a loose ball, flagrant and personal trips together, substitutions during a trip, stretches in a possession, and the break between periods.
- `--min-poss` with huge, negative, empty, repeated and non-ASCII numbers, and with `--players`.
- Logs that are empty, cut short, given twice or reached through a link, a report piped back in, a full disk, each line ending, a byte order mark, and names that are long, wide or have control characters.
- 1,230, 6,000 and 24,600 invented games, which `compare` did in 12, 58 and 265 seconds. Only an unreal log grew worse than in proportion: 80,000 technical free throws for one foul took 23 seconds.

### Bug: a gap in the break between periods is reported as a stretch
Give this to `compare` or `net`:

    game,period,clock,team,event,player,detail
    g,1,10:00,A,lineup,,a;b;c;d;e
    g,1,10:00,B,lineup,,v;w;x;y;z
    g,1,0:00,A,sub,?,e
    g,2,10:00,A,lineup,,a;b;c;d;f
    g,2,10:00,B,lineup,,v;w;x;y;z
    g,,,A,final,,0
    g,,,B,final,,0

**The right answer** is no stretch. NOTES.md says that "a gap that opens and closes between `lineup` or `sub` rows, with the clock stopped and nothing played, isn't a stretch". No time passes between lines 4 and 5, and `net` itself shows 0:00 unassigned. With line 4 logged at 10:00 of period 2, there's no stretch.

**The program** warns of play that was left out, though none was:

    STRETCHES LEFT OUT OF THE NEW RATINGS: 1

    g, from period 1 at 0:00 (line 4) to period 2 at 10:00 (line 5)
      A: a player on court is unknown
      Unassigned points: A 0, B 0

### For the owner to decide
Each of these was seen, and follows README.md or NOTES.md. The first four can give a wrong rating with no warning. The limits that you've already settled are marked.

1. **The order of two trips changes the count.** A flagrant and a personal foul are called at 9:00, the team makes all four free throws, keeps the ball and scores at 8:50. With the personal's shots first, that's one possession. With the flagrant's first, it's two. Should a flagrant foul keep the possession going in either order?
2. **A leaver can be taken for the `?` though the log shows otherwise** (settled in general). With `a;b;c;d;?` on court, `f` scores, and then `g` replaces `dd`, a misspelling of `d`. The stretch ends and `a; b; c; d; g` is rated, though `f` never left.
3. **A clock that's one second off** (settled). A bonus whose foul is logged a second after its basket adds a possession, so 3.000 becomes 1.500. Free throws that are logged a second after their foul are unassigned. `compare` says why, but `net` shows the unassigned points with no stretch and no reason.
4. **A real rebound after a missed technical is ignored.** A misses at 0:06, B misses a technical at 0:05, and B then gets the loose ball and runs out the clock. B has no possession. This is rare.
5. **`--min-poss` still prints some changes that name a pooled lineup,** where the ticket says to leave its changes out. That's the open question in NOTES.md. It happens in an ordinary case: a substitution between free throws brings on a lineup that's pooled.
6. **`compare --players --min-poss 0` names only `--players`,** as an unknown option, where the ticket asks for a message that names both. It does exit with 2, and `net` names both.
