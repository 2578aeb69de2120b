# Notes

## Rules that must always hold
1. The points credited to a team's lineups, plus its unassigned points, equal its final score. Each possession is counted once.
2. A free throw counts for the five who were on court at the foul, whoever has come on since.
3. An offensive rebound continues the same possession.
4. A stretch without exactly five known players per side is reported, and nothing in it counts toward a new rating. A free throw goes by its foul, as in rule 2.
5. The plays that are listed explain the whole difference between a lineup's old and new numbers. With `--min-poss`, that goes for every row but `others`, so a change that a pooled lineup shares with a printed row, `unassigned` included, is printed whole.
6. The old ratings are the ones that the old module gives.
7. In the new ratings, no lineup is credited with a field goal attempt, rebound or turnover by a named player who isn't one of its five.
8. A play never makes a side unknown if its player is on court, or isn't checked.
9. The points charged to a team's lineups, plus its unassigned Opp pts, equal its opponents' final scores. Its Opp poss likewise add up to their possessions against it.
10. In `net`, every lineup's Pts and Poss, and the unassigned ones, are its New pts and New poss in `compare`.
11. Each team has every tenth of a second of its games exactly once, in one lineup or unassigned.
12. With `--min-poss`, a lineup that keeps its row has the same numbers, in the same order among the rest, as without it.
13. Without `--min-poss`, or with 0, nothing is pooled or left out.
14. In the new ratings, a substitution's named leaver isn't on court again until a `lineup` or `sub` row brings her back.

## Other rules
- Players stay on court from one period to the next, unless a `lineup` or `sub` row says otherwise.
- A possession that spans a substitution goes to the lineup that's credited with its last play, unless it goes with a basket, as below. Points stay with the lineup that earned them, so a lineup can have points from a possession that it isn't charged with.
- The old ratings are shown as the old module gives them, stretches included, and the plays that differ are listed among the changes. Its groups that aren't five known players are shown as unassigned.
- A player who leaves without having been named is taken to be the `?` on court, and the side is known again if that leaves five names. If there's no `?`, or the player who comes on is already there, the side is unknown until its next `lineup` row. Earlier plays aren't filled in afterward.
- A substitution whose named leaver is listed more than once doesn't fit either, so it too leaves the side unknown until its next `lineup` row. Several `?` aren't a repeated name.
- Names are compared exactly, apart from the spaces around them.
- If a stoppage has several fouls of one kind, its trips to the line take them in order. With more fouls than trips, they take the latest personal fouls, or the earliest technical or flagrant ones. A trip with none left shares the foul of the trip before it.
- A rebound is ignored unless it follows a missed shot or a personal foul's missed last free throw. So is the shooting team's rebound of a missed technical, even if players change or foul in between. So is either team's rebound at 0:00, unless that team makes the period's next attempt.
- A defensive rebound, a player's or the team's, is ignored too if its team has already committed a personal or flagrant foul at that stoppage, and the next attempt is the other team's free throw there. One that's logged before the foul counts.
- A second trip to the line at the same stoppage continues the possession, even after a made last free throw or the other team's rebound.
- A team that misses and then plays again, with no rebound logged, has kept its possession.
- If a basket counts for a lineup, and the rest of its possession is only unassigned free throws at that stoppage, the possession goes with the basket, at both ends. That's so whether they're made or missed, and whether their foul is missing or in a stretch. Their points stay unassigned. Any other possession that ends with an unassigned free throw is unassigned too.
- If someone who isn't on court scores, and the bonus's foul is logged before the basket, the basket is unassigned, but the free throw and the possession go to the five at the foul, and are charged to their opponents then. With the basket logged first, all of it is unassigned.
- A lineup with no possessions, or a negative estimate, has no rating. Ratings round half to even, and Change is the difference of the two as shown.
- Teams are listed in the log's order. `compare` lists lineups by most counted possessions and then by their players' names. It leaves out a lineup with nothing credited either way, and one whose only credits cancel, as a miss and its rebound do in the formula.
- `net` lists each lineup that has any time, or any points or possessions at either end, and with `--players`, each player in one of those. Rows go by most time and then by names. The `unassigned` row is always last, and has no ratings.
- The N of `--min-poss` is written in digits alone, and can be of any size. `compare` has no `--players`, so it refuses that as an unknown option, with or without `--min-poss`.
- A lineup that `compare` leaves out anyway, because its credits cancel, is pooled by any N above 0. It has no row to lose, so it doesn't bring about an `others`.
- Net is Offense minus Defense as shown, and On-off is Net minus Net without as shown. Each is `-` if either of its parts is. Those three columns and `+/-` are signed, and zero has a plus.
- Min is exact, and written like the clock, as in `3:41.5` or `2996:29`. Numbers in tables have no commas.
- One name on two teams is two players.
- A period with no rows has no time, and a `final` row's period and clock don't count.
- A gap that opens and closes between `lineup` or `sub` rows, with the clock stopped and nothing played, isn't a stretch. In deciding what's a stretch, where it begins and which problems it lists, the break from 0:00 to the next period's first row is one stopped clock. A gap that the game ends on is still a stretch.
- A stretch's unassigned points include the free throws for its fouls, and any that are shot in it with no foul in the log.
- A line ends in LF, CRLF or CR. An `invalid CSV` refusal names the line where the broken row begins, and text that isn't UTF-8 is refused at the line of its first bad byte. Anywhere else, a row with a quoted line break goes by its last line.
