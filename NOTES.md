# Notes

## Rules that must always hold
1. Everything adds up. For each team, its lineups' numbers plus the unassigned ones give its final scores, its opponents' final scores, each possession at either end once, and every tenth of a second of its games once. Pts and Poss in `net` are New pts and New poss in `compare`.
2. A free throw counts for the five who were on court at the foul, whoever has come on since.
3. An offensive rebound continues the same possession.
4. A stretch without exactly five known players per side is reported, and nothing in it counts toward a new rating. A free throw goes by its foul, as in rule 2.
5. The plays that are listed explain the whole difference between a lineup's old and new numbers. With `--min-poss`, that goes for every row but `others`.
6. The old ratings are the ones that the old module gives, stretches included. Its groups that aren't five known players are shown as unassigned.
7. The new ratings don't contradict the log about who is on court. No lineup is credited with a field goal attempt, rebound or turnover by a named player who isn't one of its five, and a substitution's named leaver isn't on court again until a `lineup` or `sub` row brings her back.
8. A play never makes a side unknown if its player is on court, or isn't checked.
9. With `--min-poss`, a lineup that keeps its row has the same numbers, in the same order among the rest, as without it.

## Other rules

### Who is on court
- Players stay on court from one period to the next, unless a `lineup` or `sub` row says otherwise.
- A substitution doesn't fit if the player who comes on is already there, if its named leaver is listed more than once, or if the leaver isn't listed and there's no `?` to take her for. The side is then unknown until its next `lineup` row. Several `?` aren't a repeated name.
- When a `?` leaves, the side is known again if that leaves five names. Earlier plays aren't filled in afterward.
- Names are compared exactly, apart from the spaces around them. One name on two teams is two players.

### Possessions and free throws
- A rebound, a player's or the team's, counts if the period's latest attempt is a missed shot or a personal foul's missed last free throw, and no rebound of it has counted yet. Any other is ignored, and so is one of a dead ball, which is any of these:
  - It's the shooting team's rebound of a missed technical, even if players change or foul in between.
  - It's at 0:00, and its team doesn't make the period's next attempt.
  - It's a defensive rebound, its team has already committed a personal or flagrant foul at that stoppage, and the next attempt is the other team's free throw there. One that's logged before the foul counts.
  - It's a defensive rebound between the other team's two trips to the line at one stoppage.
- A team keeps its possession if it misses and then plays again with no rebound logged, or if it has a second trip to the line at the same stoppage, even after a made last free throw.
- A possession goes to the lineup that's credited with its last play, or is unassigned if that play is. The exception is a basket that counts for a lineup, when the rest of its possession is only unassigned free throws at that stoppage, made or missed: the possession then goes with the basket, at both ends. Points stay where they were earned, so a lineup can have points from a possession that it doesn't get, and the reverse. So if someone who isn't on court scores, the basket is unassigned, but the bonus and the possession go to the five at the foul if that's logged before the basket.
- If a stoppage has several fouls of one kind, its trips to the line take them in order. With more fouls than trips, they take the latest personal fouls, or the earliest technical or flagrant ones. A trip with none left shares the foul of the trip before it.

### Stretches and time
- A gap that opens and closes between `lineup` or `sub` rows, with the clock stopped and nothing played, isn't a stretch. In deciding what's a stretch, where it begins and which problems it lists, the break from 0:00 to the next period's first row is one stopped clock. A gap that the game ends on is still a stretch.
- A stretch's unassigned points include the free throws for its fouls, and any that are shot in it with no foul in the log.
- A period with no rows has no time, and a `final` row's period and clock don't count.

### The reports
- A lineup with no possessions, or a negative estimate, has no rating. Change, Net and On-off are differences of ratings as they're shown, and each is `-` if either of its parts is. Those three, Net without and `+/-` are signed, and zero has a plus.
- Min is exact, and written like the clock, as in `3:41.5` or `2996:29`. Numbers in tables have no commas.
- Teams are listed in the log's order. The `unassigned` row is always last, and has no ratings.
- `compare` lists lineups by most counted possessions and then by their players' names. It leaves out a lineup with nothing credited either way, and one whose only credits cancel, as a miss and its rebound do in the formula. Any `--min-poss` above 0 pools such a lineup, but it has no row to lose, so it doesn't bring about an `others`.
- `net` lists each lineup that has any time, or any points or possessions at either end, and with `--players`, each player in one of those. Rows go by most time and then by names.

### Refusals
- The N of `--min-poss` is written in digits alone, and can be of any size. `compare` refuses `--players` as an unknown option, with or without `--min-poss`.
- A line ends in LF, CRLF or CR. An `invalid CSV` refusal names the line where the broken row begins, and text that isn't UTF-8 is refused at the line of its first bad byte. Anywhere else, a row with a quoted line break goes by its last line.
