# Lineup credit at free throws

Rates each group of five basketball players by points per possession. It counts actual possessions, and credits free throws to the lineup that was on court at the foul. The report has the new ratings beside the older box score estimate, the stretches that were left out, and the plays responsible for each difference. A second report, `net`, has each lineup's or player's defense, net rating and minutes.

The analysts' older Python module, [legacy/box_score.py](legacy/box_score.py), still reads the log and makes the old estimate. The command calls it in a sandbox.

## Running it
Build it with `stet build`, which needs Python 3.11 or later and a C compiler. Keep tmp/main.foreign beside tmp/main.

    tmp/main compare games/scrimmage.csv                      # a short invented game
    tmp/main invent --games 5 --seed 7 | tmp/main compare -   # full invented games
    tmp/main net games/net/two_games.csv                      # offense, defense and minutes
    tmp/main net games/net/two_games.csv --players            # the same by player, with on-off
    tmp/main compare games/pooled/bench.csv --min-poss 2      # pool the lineups that hardly played
    python3 legacy/box_score.py games/scrimmage.csv           # the old module by itself

The first prints [games/scrimmage.txt](games/scrimmage.txt), where a change looks like this:

    scrimmage, period 1, Herons
      2:05 personal foul by Ned (line 8)
      2:05 Bea makes free throw 1/2 (line 9)
      2:05 Fay replaces Eve (line 10)
      2:05 Bea makes free throw 2/2 (line 11)
      Why: Free throws go to the lineup at the foul, not to the one that came on.
      Why: The formula took each free throw for 0.44 of a possession.
      +1 pts +0.56 poss  Ada; Bea; Cam; Dee; Eve
      -1 pts -0.44 poss  Ada; Bea; Cam; Dee; Fay

`net` uses only the new counts. It prints a table like this for each team, and then the stretches:

    Herons: 8 points in 2 games, 7 allowed
    Lineup                    Min  Pts  Poss  Offense  Opp pts  Opp poss  Defense     Net  +/-
    Ada; Bea; Cam; Dee; Eve  1:30    5     3    1.667        5         3    1.667  +0.000   +0
    Ada; Bea; Cam; Dee; Fay  1:30    3     1    3.000        2         2    1.000  +2.000   +1
    unassigned               0:00    0     0        -        0         0        -       -   +0

Each exits with 1 for a mistake in the log, such as plays that don't add up to the final score, and with 2 for a wrong command line or a failure to read or write. A closed pipe ends it quietly. A season of 1,230 games takes about ten seconds.

## Pooling the lineups that hardly played
With `--min-poss N`, `compare` and `net` pool each lineup that has fewer than N possessions of its own over the whole log. That's New poss in `compare`, and Poss in `net`. A team's pooled lineups give way to one row, `others`, which has their sums and no ratings:

    Herons: 9 points in 1 game, 5 allowed
    Lineup                    Min  Pts  Poss  Offense  Opp pts  Opp poss  Defense     Net  +/-
    Ada; Bea; Cam; Dee; Eve  1:10    4     2    2.000        3         2    1.500  +0.500   +1
    others                   2:50    5     2        -        2         2        -       -   +3
    unassigned               0:00    0     0        -        0         0        -       -   +0

- A table that loses no row has no `others`. The other rows, the teams' headings and the stretches are as they are without the option.
- `compare` leaves out each change that touches only pooled lineups, and its heading counts the rest. A change that also touches a lineup with a row, or `unassigned`, is printed whole, since it explains that row.
- N is a whole number, 0 or more, and 0 pools nothing. Any other N is a wrong command line, and so is giving the option with `--players`.

## The log
A log is a UTF-8 CSV file with the header `game,period,clock,team,event,player,detail`. It can hold many games, each with its rows together and in order. The clock counts down, as in `11:42` or `0:03.5`. Give a foul, its free throws and any basket that they're a bonus for exactly the same period and clock.

Open each period with a `lineup` row for each team, at the period's full time, such as `12:00`. The log doesn't give a period's length, so the time before its first row is in nobody's minutes.

| event | player | detail |
|-|-|-|
| `lineup` | | everyone on court, as in `Ada;Bea;Cam;Dee;?`, where `?` is an unknown player |
| `sub` | who comes on, or `?` | who leaves, or `?` |
| `made`, `miss` | the shooter | `2` or `3` |
| `foul` | who fouled | `personal` (or empty), `technical` or `flagrant` |
| `ft_made`, `ft_miss` | the shooter | `1/2`, and then the foul's kind unless it's personal, as in `1/1 technical` |
| `rebound`, `turnover` | the player, or empty for the team | |
| `final` | | the team's final score. A game ends with one for each team, which needs no period or clock |

Log a one-and-one's first shot as `1/1` if it's missed, and as `1/2` if it's made. Log as `flagrant` any foul, other than a technical, whose shooters keep the ball, and mark its free throws `flagrant` too.

## How it counts
- **The old estimate** is shots − players' offensive rebounds + turnovers + 0.44 × free throws, credited to whoever is on court.
- **A possession ends** with a basket, a made last free throw, a turnover, a defensive rebound or the period. It goes on through an offensive rebound, a basket's bonus free throw, and a flagrant foul's free throws. A technical free throw is outside any possession.
- **A free throw's foul** is an earlier one of its kind, by the other team, with the same period and clock. If there's none, the free throw is unassigned.
- **While either side lacks exactly five known players,** both teams' points and possessions are unassigned.
- **A play by someone who isn't on court** makes a side of five known players unknown, from that row until the side's next `lineup` row. Shots, free throws, rebounds, turnovers and fouls are checked, in the order of the rows, even at one clock. A technical foul isn't checked, and nor is a player who is empty or `?`. A free throw still goes by its foul, whoever shoots it.
- **Defense.** Each point or possession that's credited to a lineup is charged to the five opponents on court at the moment that decided the credit, which for any free throw is its foul. What's unassigned for one team's offense is unassigned for the other's defense. Offense is Pts over Poss, Defense is Opp pts over Opp poss, and `+/-` is Pts minus Opp pts.
- **Minutes.** A period runs from its first row's clock to 0:00. The time from a row to the period's next row, or else to 0:00, goes to the two lineups on court after that row, or is unassigned for both if either side then lacks five known players.
- **A player's numbers** are the sums for her team's listed lineups that include her. `Net without` is the Net of its other listed lineups, over all its games. Unassigned play counts neither with her nor without her.

## Limits
- After a substitution that the scorer missed, the plays before the row that reveals it keep their credit, since the log can't say when the player came on. So they, and their time, can count for the wrong five.
- One misspelled name leaves out the play, for both teams, until that side's next `lineup` row.
- The ratings in `compare` are for offense alone: points scored per possession of the lineup's own.
- Running out the clock is a possession only if the log shows the team with the ball, as a rebound with time left does. An inbound pass has no row.
- With a `?` on court, a leaver who is `?` or isn't among the others is taken for that player. So a misspelled or unseen leaver can get the wrong five rated.
- Clocks must match exactly. A bonus whose foul is logged a second after its basket is an extra possession. A free throw that's logged a second after its foul is unassigned, and so is a technical that's shot in the next period.
- The log doesn't say which foul awarded nothing, so a double technical can take a later technical's free throw. That only matters if the court changes between those fouls.

## What's proved, and what's tested
Proved, for any game that the reader returns:
- **Points.** The new points of a team's lineups, plus its unassigned points, equal the sum of its final scores. A game that has been read is refused just when its plays miss a final score. What each play is worth is only tested.
- **Who is on court.** Each side has the players of its last `lineup` row, as changed by its substitutions since, and is unknown after one that doesn't fit. A side of five known players is unknown from a checked play that names someone else, and no other play changes a side. Its players are a lineup just when they're five different, known players. That lineup has those five, and is the same in whatever order they're listed.
- **Who gets a play.** A free throw is credited by the court at a foul that matches it, if its stoppage has one, and any other play by the court at that play. It goes to its own team's lineup if that court has five a side, and is otherwise unassigned. Choosing among several matching fouls is only tested.
- **Nobody else's play.** In the new ratings, a field goal attempt, a rebound or a turnover that names its player never goes to a lineup that she isn't in. The possession that it's part of still goes by its last play.
- **Offensive rebounds.** A miss and the team's next attempt in that period are one possession, unless the other team has a rebound or an attempt in between. No lineup is charged for that miss or for the team's rebound of it. An attempt is a shot, a turnover or a free throw that isn't a technical's.
- **Possessions.** Every attempt is in exactly one, which has only one team's attempts and rebounds from one period. None goes on past a turnover or the other team's attempt, or past a basket or a made last free throw unless a free throw follows at that stoppage or the foul was flagrant. Telling a live rebound from a dead ball is only tested.
- **Keeping the ball.** If the period's next attempt is the same team's, its possession goes on past a live rebound, a flagrant foul's free throw, or a personal foul's that isn't the last of its trip. It also goes on from a basket or a trip to more free throws at that stoppage.
- **Counting them.** Each possession is counted once, for whoever gets its last play, and nothing else is counted. Nobody is charged for a rebound at 0:00. If the last play is a bonus with no foul, the proof allows either it or its basket, and choosing the basket is only tested.
- **Totals.** A game adds to each lineup just the points and possessions that it's credited with, and to its old numbers just those that the old module gave for its plays. A rating is points over possessions to the nearest thousandth, with halves going to even.
- **Stretches.** Whenever a play is made or the clock runs without five a side, that line of the log is in a reported stretch. No line with five a side is in one. No play in one counts for a lineup, apart from a free throw whose foul is outside it. A stretch's points and the problems that it names are only tested.
- **Changes.** For each lineup, the gains and losses that are listed for a game add up to its whole difference between old and new, in points and in possessions. Which plays and reasons are shown with each is only tested.
- **Who is charged.** A play's points and possessions are charged to the other team, by the same court that decided its credit, and are unassigned at both ends or at neither. No five are charged with a free throw unless a matching foul is by one of them, is a technical or names nobody.
- **Net totals.** In `net`, a game adds to each lineup, and to what's unassigned, the same points and possessions that it adds to the new numbers in `compare`, and to its defense just what it's charged with. A team's Opp pts, with the unassigned ones, equal the sum of its opponents' final scores. Each game adds to its Opp poss just as many as its opponent is credited with.
- **Time.** Each tenth of a second from a period's first row to 0:00 follows exactly one row. A game adds to each lineup just the time after the rows that leave it on court against five known players. The rest is unassigned, so a team gains exactly the game's length.
- **Players.** Each lineup with any time, points or possessions is listed once, and so is each player in a listed lineup. Her time, points and possessions are the sums over those that she's in, and the numbers without her are the sums over the others. Net and On-off are differences of rounded ratings, and are missing just when one of those is. The order of the rows is only tested, and so is leaving out a lineup that has nothing.
- **Pooling.** Of a table's lineups, just those with fewer than N possessions are pooled, and none if N is 0. The rest keep their order, and none is lost or repeated. Adding up the pooled ones gives their exact sums. A change is left out just when N is above 0 and it touches only pooled lineups, so the gains and losses that are listed for any other lineup, or for what's unassigned, add up as they do without the option. Reading N, going by the right column, and the count and order of the printed changes are only tested.
- **The reports** have the text of every stretch that was found, and `compare` has that of every change that pooling doesn't leave out. The wording of that text is only tested, and so is putting the numbers into the tables and headings.

The proofs about totals and changes take it that a game's two teams have different names, those about stretches that its line numbers rise, and the one about each tenth that its rows are in order of time. The reader sees to all three, which is only tested. The proof about pooled changes takes it that each change's team has a table, which is checked as the report is written.

Also only tested: the Python, fetching each game and its estimates from it, writing the report out, and that the old ratings in the report are those of the old module run by itself. Python's answers are checked against their types on every call.

The new counts are tested against invented games too, whose inventor knows what each lineup really scored and allowed, and how long it played. The tests have it add what the `invent` command leaves out: flagrant fouls, three-shot trips, technicals at a loose ball, dead-ball rebounds, and fouls and rebounds that the scorer missed. Another test drops substitutions from those games, and expects every checked play by an unlisted player to be in a stretch. A script pools the full reports of invented games by hand, and expects `--min-poss` to print the same.
