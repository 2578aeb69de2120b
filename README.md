# Lineup credit at free throws

Rates each group of five basketball players by points per possession. It counts actual possessions, and credits free throws to the lineup that was on court at the foul. The report has the new ratings beside the older box score estimate, the stretches that were left out, and the plays responsible for each difference. A second report, `net`, has each lineup's or player's defense, net rating and minutes.

The analysts' older Python module, [legacy/box_score.py](legacy/box_score.py), still reads the log and makes the old estimate. The command calls it in a sandbox.

## Running it
Build it with `stet build`, which needs Python 3.11 or later and a C compiler. Keep tmp/main.foreign beside tmp/main.

    tmp/main compare games/scrimmage.csv                      # a short invented game
    tmp/main invent --games 5 --seed 7 | tmp/main compare -   # full invented games
    tmp/main net games/two_games.csv                          # offense, defense and minutes
    tmp/main net games/two_games.csv --players                # the same by player, with on-off
    tmp/main compare games/bench.csv --min-poss 2             # pool the lineups that hardly played
    python3 legacy/box_score.py games/scrimmage.csv           # the old module by itself

The first prints [games/scrimmage.compare.txt](games/scrimmage.compare.txt), where a change looks like this:

    scrimmage, period 1, Herons
      2:05 personal foul by Ned (line 8)
      2:05 Bea makes free throw 1/2 (line 9)
      2:05 Fay replaces Eve (line 10)
      2:05 Bea makes free throw 2/2 (line 11)
      Why: Free throws go to the lineup at the foul, not to the one that came on.
      Why: The formula took each free throw for 0.44 of a possession.
      +1 pts +0.56 poss  Ada; Bea; Cam; Dee; Eve
      -1 pts -0.44 poss  Ada; Bea; Cam; Dee; Fay

`net` uses only the new counts. It prints a table like this for each team, and then the stretches:

    Herons: 8 points in 2 games, 7 allowed
    Lineup                    Min  Pts  Poss  Offense  Opp pts  Opp poss  Defense     Net  +/-
    Ada; Bea; Cam; Dee; Eve  1:30    5     3    1.667        5         3    1.667  +0.000   +0
    Ada; Bea; Cam; Dee; Fay  1:30    3     1    3.000        2         2    1.000  +2.000   +1
    unassigned               0:00    0     0        -        0         0        -       -   +0

Each exits with 1 for a mistake in the log, such as plays that don't add up to the final score, and with 2 for a wrong command line or a failure to read or write. A closed pipe ends it quietly. A season of 1,230 games takes about ten seconds.

## Pooling the lineups that hardly played
With `--min-poss N`, `compare` and `net` pool each lineup that has fewer than N possessions of its own over the whole log. That's New poss in `compare`, and Poss in `net`. A team's pooled lineups give way to one row, `others`, which has their sums and no ratings:

    Herons: 9 points in 1 game, 5 allowed
    Lineup                    Min  Pts  Poss  Offense  Opp pts  Opp poss  Defense     Net  +/-
    Ada; Bea; Cam; Dee; Eve  1:10    4     2    2.000        3         2    1.500  +0.500   +1
    others                   2:50    5     2        -        2         2        -       -   +3
    unassigned               0:00    0     0        -        0         0        -       -   +0

- A table that loses no row has no `others`. The other rows, the teams' headings and the stretches are as they are without the option.
- `compare` leaves out each change that touches only pooled lineups, and its heading counts the rest. A change that also touches a lineup with a row, or `unassigned`, is printed whole, since it explains that row.
- N is a whole number, 0 or more, and 0 pools nothing. Any other N is a wrong command line, and so is giving the option with `--players`.

## The log
A log is a UTF-8 CSV file with the header `game,period,clock,team,event,player,detail`. It can hold many games, each with its rows together and in order. The clock counts down, as in `11:42` or `0:03.5`. Give a foul, its free throws and any basket that they're a bonus for exactly the same period and clock.

Open each period with a `lineup` row for each team, at the period's full time, such as `12:00`. The log doesn't give a period's length, so the time before its first row is in nobody's minutes.

| event | player | detail |
|-|-|-|
| `lineup` | | everyone on court, as in `Ada;Bea;Cam;Dee;?`, where `?` is an unknown player |
| `sub` | who comes on, or `?` | who leaves, or `?` |
| `made`, `miss` | the shooter | `2` or `3` |
| `foul` | who fouled | `personal` (or empty), `technical` or `flagrant` |
| `ft_made`, `ft_miss` | the shooter | `1/2`, and then the foul's kind unless it's personal, as in `1/1 technical` |
| `rebound`, `turnover` | the player, or empty for the team | |
| `final` | | the team's final score. A game ends with one for each team, which needs no period or clock |

Log a one-and-one's first shot as `1/1` if it's missed, and as `1/2` if it's made. Log as `flagrant` any foul, other than a technical, whose shooters keep the ball, and mark its free throws `flagrant` too.

## How it counts
- **The old estimate** is shots − players' offensive rebounds + turnovers + 0.44 × free throws, credited to whoever is on court.
- **A possession ends** with a basket, a made last free throw, a turnover, a defensive rebound or the period. It goes on through an offensive rebound, a basket's bonus free throw, and a flagrant foul's free throws. Once it has had a flagrant foul's free throw, a made last free throw at the same stoppage doesn't end it. A technical free throw is outside any possession.
- **A free throw's foul** is an earlier one of its kind, by the other team, with the same period and clock. If there's none, the free throw is unassigned.
- **While either side lacks exactly five known players,** both teams' points and possessions are unassigned.
- **A play by someone who isn't on court** makes a side of five known players unknown, from that row until the side's next `lineup` row. Shots, free throws, rebounds, turnovers and fouls are checked, in the order of the rows, even at one clock. A technical foul isn't checked, and nor is a player who is empty or `?`. A free throw still goes by its foul, whoever shoots it.
- **Defense.** Each point or possession that's credited to a lineup is charged to the five opponents on court at the moment that decided the credit, which for any free throw is its foul. What's unassigned for one team's offense is unassigned for the other's defense. Offense is Pts over Poss, Defense is Opp pts over Opp poss, and `+/-` is Pts minus Opp pts.
- **Minutes.** A period runs from its first row's clock to 0:00. The time from a row to the period's next row, or else to 0:00, goes to the two lineups on court after that row, or is unassigned for both if either side then lacks five known players.
- **A player's numbers** are the sums for her team's listed lineups that include her. `Net without` is the Net of its other listed lineups, over all its games. Unassigned play counts neither with her nor without her.

## Limits
- After a substitution that the scorer missed, the plays before the row that reveals it keep their credit, since the log can't say when the player came on. So they, and their time, can count for the wrong five.
- One misspelled name leaves out the play, for both teams, until that side's next `lineup` row.
- The ratings in `compare` are for offense alone: points scored per possession of the lineup's own.
- Running out the clock is a possession only if the log shows the team with the ball, as a rebound with time left does. An inbound pass has no row.
- With a `?` on court, a leaver who is `?` or isn't among the others is taken for that player. So a misspelled or unseen leaver can get the wrong five rated.
- Clocks must match exactly. A bonus whose foul is logged a second after its basket is an extra possession. A free throw that's logged a second after its foul is unassigned, and so is a technical that's shot in the next period.
- The log doesn't say which foul awarded nothing, so a double technical can take a later technical's free throw. That only matters if the court changes between those fouls.

## What's proved, and what's tested
The proofs are about what the command works out from a game, once the game has been read. They go by the log, so the limits above still apply. Reading the log and printing the reports are mostly just tested, as the end of this section says.

Three words are used below. An *attempt* is a shot, a turnover, or a free throw that isn't a technical's. A *stoppage* is the rows that share a period and clock. *Five a side* means that both teams have exactly five known players on court.

Proved of who gets the credit:
- **Points.** The new points of a team's lineups, plus its unassigned points, equal the sum of its final scores. Once a game is read, it's refused if its plays don't add up to a final score, and for no other reason. What each play is worth is only tested.
- **Who is on court.** A side has the players of its last `lineup` row, as changed by its substitutions since. It becomes unknown after a substitution that doesn't fit, or when it has five known players and a checked play names someone else. Nothing else changes it. A substitution's named leaver isn't on court again until a `lineup` or `sub` row brings her back. Any five different, known players are one lineup, in whatever order they're listed, and no other group is a lineup.
- **Who gets a play.** A free throw goes to its team's five at the time of the foul, and any other play to its team's five at that play. It's unassigned if there weren't five a side then, or if the free throw's foul is missing. If several fouls could have awarded it, it goes by one of them, but which one is only tested.
- **Nobody else's play.** In the new ratings, a field goal attempt, a rebound or a turnover that names its player never goes to a lineup that she isn't in. The possession that it's part of can still go to another lineup.
- **Stretches.** Every play that's made without five a side is in a reported stretch, and so is every row after which the clock runs without them, which it doesn't in the break between periods. Each stretch begins at such a play or row, or at the game's last row. No row with five a side is in one. No play in a stretch counts for a lineup, apart from a free throw whose foul is outside it.

Proved of possessions:
- **Where one ends.** Every attempt is in exactly one possession, which has only one team's attempts and rebounds, from one period. It never goes on past a turnover or the other team's attempt. It goes on past a basket or a made last free throw only if a free throw follows at that stoppage, or if that score is a free throw and the possession has had a flagrant foul's free throw there. That a defensive rebound ends it is only tested, and so is telling a real rebound from one of a dead ball, apart from the case below.
- **Offensive rebounds.** A miss and the team's next attempt in that period are one possession, unless the other team has a rebound or an attempt in between. A rebound doesn't part them if it comes after its team's personal or flagrant foul, and that next attempt is a free throw at the same stoppage. No possession is counted for that miss, or for any rebound before the attempt.
- **Keeping the ball.** If the period's next attempt is the same team's, its possession goes on past a rebound that's counted, a flagrant foul's free throw, or a personal foul's free throw with another to come, such as `1/2`. It also goes on from a basket or such a foul's free throws to more free throws at that stoppage. Once it has had a flagrant foul's free throw, it goes on past any that's made at that stoppage.
- **Counting them.** Each possession is counted once, and nothing else is counted. If a basket counts for a lineup, and only unassigned free throws at that stoppage follow it in its possession, the possession goes with the basket. Any other goes to whoever gets its last play. None is counted at a rebound at 0:00.

Proved of the numbers:
- **Totals.** A lineup's new points and possessions grow by just what each game credits to it. Its old ones grow by just what the old module gave for its plays. A rating is points over possessions to the nearest thousandth, with halves going to even.
- **Changes.** For each lineup, the gains and losses in a game's changes add up to its whole difference between old and new, in points and in possessions. Only that sum is proved. Each single change's numbers, plays and reasons are tested.
- **Defense.** A play's points and possessions are charged to the five opponents at the moment that decided its credit. They're unassigned for both teams or for neither. Five players are charged with a free throw only if a foul that could have awarded it is by one of them, is a technical or names nobody.
- **Net totals.** Pts and Poss in `net` are the same as New pts and New poss in `compare`, and a lineup's defense is just what it's charged with. A team's Opp pts, with the unassigned ones, equal the sum of its opponents' final scores. Its Opp poss add up to their possessions against it.
- **Time.** Each team gets every tenth of a second from a period's first row to 0:00 exactly once. It goes to the lineup on court if there are five a side, and is otherwise unassigned.
- **Players.** `net` finds each lineup that has any time, points or possessions, and each player in those lineups, once. A player's time, points and possessions are the sums over the lineups that she's in, and the numbers without her are the sums over the rest. Net and On-off are differences of rounded ratings, and are missing just when one of those is.
- **Pooling.** A table's lineups with fewer than N possessions are pooled, and no others, so none are if N is 0. The rest keep their order, and none is lost or repeated. Every change that touches a lineup that isn't pooled, or `unassigned`, is printed, so those rows are still fully explained.

Only tested:
- **Reading.** That's all of the Python, fetching each game and its old estimates from it, and reading the command line. Python's answers are checked against their types on every call. The proofs rely on the reader to give each game two teams with different names, rising line numbers and rows in order of time.
- **The printed tables.** No proof says that a worked-out number reaches the right cell or heading, which lineups get a row in `compare`, or how rows are sorted. So it's only tested that the old ratings match the old module run by itself, and that `net` leaves out a lineup that has nothing.
- **The printed stretches and changes.** It's proved that each one gets its entry in the report, apart from the changes that pooling leaves out. What an entry says is only tested, including its numbers. So are the entries' count and order.
- **The printed result of pooling.** It's only tested that pooling goes by the right column, that `others` has the pooled rows' sums, that the other rows keep their numbers, and that a change with only pooled lineups is missing from the report. The proof about pooled changes relies on each change's team having a table, which is checked as the report is written.

The new counts are tested against invented games too, whose inventor knows what each lineup really scored and allowed, and how long it played. The tests have it add what the `invent` command leaves out: flagrant fouls, two trips at one stoppage, three-shot trips, technicals at a loose ball, dead-ball rebounds, misses on which the shooter was fouled, and fouls and rebounds that the scorer missed. Another test drops substitutions from those games, and expects every checked play by an unlisted player to be in a stretch. A script pools the full reports of invented games by hand, and expects `--min-poss` to print the same.
