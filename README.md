# Lineup credit at free throws

This command tells a basketball analyst how well each *lineup*, or group of five players, has played. It reads a *log*, which is a CSV file with a row for each play. It rates each lineup by its points per *possession*, which is one team's turn with the ball.

The analysts' older Python module, [legacy/box_score.py](legacy/box_score.py), estimates possessions by a formula, and credits each play to whoever is on court. This command counts the actual possessions, and credits free throws to the lineup that was on court at the foul. It prints the new ratings beside the old ones, and lists the plays responsible for each difference. The older module still reads the log and makes the old estimate, in a sandbox.

## An example
Build the command with `stet build`, which needs Python 3.11 or later and a C compiler. That writes tmp/main, and tmp/main.foreign, which has to stay beside it.

In this log, [games/example.csv](games/example.csv), Fay replaces Eve between two free throws:

```
game,period,clock,team,event,player,detail
demo,1,1:00,Herons,lineup,,Ada;Bea;Cam;Dee;Eve
demo,1,1:00,Otters,lineup,,Max;Ned;Oli;Pat;Quin
demo,1,0:45,Otters,foul,Ned,personal
demo,1,0:45,Herons,ft_made,Bea,1/2
demo,1,0:45,Herons,sub,Fay,Eve
demo,1,0:45,Herons,ft_made,Bea,2/2
demo,1,0:25,Otters,made,Max,3
demo,1,0:05,Herons,made,Fay,3
demo,,,Herons,final,,5
demo,,,Otters,final,,3
```

Run `tmp/main compare games/example.csv`, and it prints this:

```
RATINGS, in points per possession

Herons: 5 points in 1 game
Lineup                   Old pts  Old poss  Old rating  New pts  New poss  New rating  Change
Ada; Bea; Cam; Dee; Eve        1      0.44       2.273        2         1       2.000  -0.273
Ada; Bea; Cam; Dee; Fay        4      1.44       2.778        3         1       3.000  +0.222
unassigned                     0      0.00           -        0         0           -       -

Otters: 3 points in 1 game
Lineup                    Old pts  Old poss  Old rating  New pts  New poss  New rating  Change
Max; Ned; Oli; Pat; Quin        3      1.00       3.000        3         1       3.000  +0.000
unassigned                      0      0.00           -        0         0           -       -

STRETCHES LEFT OUT OF THE NEW RATINGS: 0

PLAYS RESPONSIBLE FOR THE CHANGES, new minus old: 1

demo, period 1, Herons
  0:45 personal foul by Ned (line 4)
  0:45 Bea makes free throw 1/2 (line 5)
  0:45 Fay replaces Eve (line 6)
  0:45 Bea makes free throw 2/2 (line 7)
  Why: Free throws go to the lineup at the foul, not to the one that came on.
  Why: The formula took each free throw for 0.44 of a possession.
  +1 pts +0.56 poss  Ada; Bea; Cam; Dee; Eve
  -1 pts -0.44 poss  Ada; Bea; Cam; Dee; Fay
```

The old module gave the second free throw to Fay's lineup. The new count gives both free throws, and their possession, to Eve's lineup, which was on court at the foul.

Sometimes a log doesn't show exactly five known players on each side. Such a part of a game is a *stretch*, and the report lists it. Its points and possessions are *unassigned*, which means that they count for the team but for none of its lineups. A free throw is unassigned too if its foul isn't in the log.

The command exits with 1 for a mistake in the log, such as plays that don't add up to the final score, and with 2 for a wrong command line or a failure to read or write. A closed pipe ends it quietly. A season of 1,230 games takes about ten seconds.

## The log
A log is a UTF-8 CSV file with the header that the example has. It can hold many games, each with its rows together and in order. The clock counts down, as in `11:42` or `0:03.5`. Give a foul, its free throws and any basket that they're a bonus for exactly the same period and clock.

Open each period with a `lineup` row for each team, at the period's full time, such as `12:00`. The log doesn't give a period's length, so the time before its first row is in nobody's minutes.

| event | player | detail |
|-|-|-|
| `lineup` | | everyone on court, as in `Ada;Bea;Cam;Dee;?`, where `?` is an unknown player |
| `sub` | who comes on, or `?` | who leaves, or `?` |
| `made`, `miss` | the shooter | `2` or `3` |
| `foul` | who fouled | `personal` (or empty), `technical` or `flagrant` |
| `ft_made`, `ft_miss` | the shooter | `1/2`, and then the foul's kind unless it's personal, as in `1/1 technical` |
| `rebound`, `turnover` | the player, or empty for the team | |
| `final` | | the team's final score. A game ends with one for each team, which needs no period or clock |

Log a one-and-one's first shot as `1/1` if it's missed, and as `1/2` if it's made. Log as `flagrant` any foul, other than a technical, whose shooters keep the ball, and mark its free throws `flagrant` too.

## Other things that it does

### Defense and minutes
`net` uses only the new counts, and rates each lineup at both ends of the court. `tmp/main net games/example.csv` prints a table like this for each team, and then the stretches:

```
Herons: 5 points in 1 game, 3 allowed
Lineup                    Min  Pts  Poss  Offense  Opp pts  Opp poss  Defense     Net  +/-
Ada; Bea; Cam; Dee; Fay  0:45    3     1    3.000        3         1    3.000  +0.000   +0
Ada; Bea; Cam; Dee; Eve  0:15    2     1    2.000        0         0        -       -   +2
unassigned               0:00    0     0        -        0         0        -       -   +0
```

Offense is Pts over Poss, and Defense is the opponents' points over their possessions. Net is Offense minus Defense, and `+/-` is Pts minus Opp pts.

With `--players`, it lists players in place of lineups. A player's numbers are the sums for her team's lineups that include her. `Net without` is the Net of its other lineups, over all its games, and On-off is her Net minus that. Unassigned play counts neither with her nor without her.

### Pooling the lineups that hardly played
With `--min-poss N`, `compare` and `net` pool each lineup that has fewer than N possessions of its own over the whole log. That's New poss in `compare`, and Poss in `net`. A team's pooled lineups give way to one row, `others`, which has their sums and no ratings. `tmp/main net games/bench.csv --min-poss 2` prints this for one team:

```
Herons: 9 points in 1 game, 5 allowed
Lineup                    Min  Pts  Poss  Offense  Opp pts  Opp poss  Defense     Net  +/-
Ada; Bea; Cam; Dee; Eve  1:10    4     2    2.000        3         2    1.500  +0.500   +1
others                   2:50    5     2        -        2         2        -       -   +3
unassigned               0:00    0     0        -        0         0        -       -   +0
```

- A table that loses no row has no `others`. The other rows, the teams' headings and the stretches are as they are without the option.
- `compare` leaves out each change that touches only pooled lineups, and its heading counts the rest. A change that also touches a lineup with a row, or `unassigned`, is printed whole, since it explains that row.
- N is a whole number, 0 or more, and 0 pools nothing. Any other N is a wrong command line, and so is giving the option with `--players`.

### Invented games
`invent` prints a log of full games, and the same seed always gives the same games. A `-` in place of a log's name reads standard input, so you can run `tmp/main invent --games 5 --seed 7 | tmp/main compare -`.

To run the old module by itself, use `python3 legacy/box_score.py games/example.csv`.

## How it counts
An *attempt* is a shot, a turnover, or a free throw that isn't a technical's. A *stoppage* is the rows that share a period and clock. *Five a side* means that both teams have exactly five known players on court.

- **The old estimate** is shots − players' offensive rebounds + turnovers + 0.44 × free throws, credited to whoever is on court.
- **A possession ends** with a basket, a made last free throw, a turnover, a defensive rebound or the period. It goes on through an offensive rebound, a basket's bonus free throw, and a flagrant foul's free throws. Once it has had a flagrant foul's free throw, a made last free throw at the same stoppage doesn't end it. A technical free throw is outside any possession.
- **A free throw's foul** is an earlier one of its kind, by the other team, with the same period and clock. If there's none, the free throw is unassigned.
- **While either side lacks exactly five known players,** both teams' points and possessions are unassigned.
- **A play by someone who isn't on court** makes a side of five known players unknown, from that row until the side's next `lineup` row. Shots, free throws, rebounds, turnovers and fouls are checked, in the order of the rows, even at one clock. A technical foul isn't checked, and nor is a player who is empty or `?`. A free throw still goes by its foul, whoever shoots it.
- **Defense.** Each point or possession that's credited to a lineup is *charged* to the five opponents on court at the moment that decided the credit, which for any free throw is its foul. What's unassigned for one team's offense is unassigned for the other's defense.
- **Minutes.** A period runs from its first row's clock to 0:00. The time from a row to the period's next row, or else to 0:00, goes to the two lineups on court after that row, or is unassigned for both if either side then lacks five known players.

[NOTES.md](NOTES.md) has the finer rules, such as which rebounds are ignored.

## Limits
- After a substitution that the scorer missed, the plays before the row that reveals it keep their credit, since the log can't say when the player came on. So they, and their time, can count for the wrong five.
- A misspelled name in a play begins a stretch, for both teams, which lasts until that side's next `lineup` row.
- A misspelled name that comes on in a `sub` row is rated as a new player, until a row names the real one.
- The ratings in `compare` are for offense alone: points scored per possession of the lineup's own.
- Running out the clock is a possession only if the log shows the team with the ball, as a rebound with time left does. An inbound pass has no row.
- With a `?` on court, a leaver who is `?` or isn't among the others is taken for that player. So a misspelled or unseen leaver can get the wrong five rated.
- Clocks must match exactly. A bonus whose foul is logged a second after its basket is an extra possession. A free throw that's logged a second after its foul is unassigned, and so is a technical that's shot in the next period.
- A basket can still keep its points and lose its possession, as when its unassigned bonus is missed and rebounded by its own team in a stretch.
- When a fouled miss's defensive rebound is ignored, the change's reason says that no player has the rebound, even if the log names a defender.
- The log doesn't say which foul awarded nothing, so a double technical can take a later technical's free throw. That only matters if the court changes between those fouls.

## What's proved, and what's only tested
The compiler proves the statements below for every game. They're about what the command works out from a game once it has been read, and not about reading the log or printing the numbers. They take the log at its word, so the limits above still apply.

### Proved of who gets the credit
- A team's new points, over its lineups and `unassigned`, add up to its final scores. Once a game is read, it's refused only if its plays miss a final score, and then always.
- A side has the players of its last `lineup` row, as changed by its substitutions. It becomes unknown just when a substitution doesn't fit, or a checked play names someone outside its five.
- The same five players are one lineup, in any order.
- A free throw goes to its team's five at a foul that could have awarded it, and any other play to the five at that play. It's unassigned if there weren't five a side then, or if the foul is missing.
- A named player's shot from the field, rebound or turnover never goes to a lineup that she isn't in, though its possession can. Once she's substituted, she's off court until a row brings her back.
- Every play that's made, and all time that runs, without five a side is in a listed stretch. No row with five a side is in one.
- No play in a stretch counts for a lineup, apart from a free throw whose foul is outside it.

### Proved of possessions
- Every attempt is in exactly one possession, which has only one team's plays, from one period. A technical free throw is in none, and a rebound is in one just if it counts, by the rule in NOTES.md.
- A possession never goes on past a turnover or the other team's attempt.
- It goes on past a basket only if a free throw follows at that stoppage. The same goes for a personal foul's made last free throw, unless the possession has had a flagrant foul's free throw there.
- A miss and the team's next attempt in that period are one possession, unless the other team has a rebound or an attempt in between. No possession is counted for that miss.
- If the period's next attempt is the same team's, the possession goes on past a rebound that counts, a free throw such as `1/2`, or a flagrant foul's free throw. It also goes on from a basket or a free throw to more free throws at that stoppage.
- Each possession is counted once, and nothing else is counted. It goes with its last play, or with a lineup's basket if only unassigned free throws at that stoppage follow.

### Proved of the numbers
- A lineup's totals grow by just what each game credits to it, in the old way and in the new. Pts and Poss in `net` are New pts and New poss in `compare`.
- A rating is points over possessions to the nearest thousandth, with halves going to even. Net and On-off are differences of rounded ratings.
- A game's changes add up to each lineup's whole difference between old and new, in points and in possessions.
- A play is charged to the five opponents at the moment that decided its credit, and is unassigned for both teams or for neither. A team's Opp pts and Opp poss add up to what its opponents had against it.
- Each team gets every tenth of a second from a period's first row to 0:00 exactly once, for the lineup on court or else as unassigned.
- A player's time, points and possessions are the sums over the lineups that she's in, and those without her are the sums over the rest.
- Given a table's lineups and their possessions, pooling takes just those with fewer than N, and the rest keep their order.
- Every stretch gets an entry in the report, and so does every change that touches `unassigned` or a lineup that isn't pooled. That relies on each change's team having a table, which is checked as the report is written.

### Only tested
- **Reading** is only tested. That's all of the Python, fetching each game from it, and the command line. Python's answers are checked against their types on every call. The proofs rely on the reader to give each game two teams with different names, rising line numbers and rows in order of time.
- **Three parts of the count** are only tested: what each play is worth, which of several possible fouls a free throw goes by, and that a defensive rebound ends the other team's possession.
- **The printed tables** are only tested. No proof says that a number reaches the right cell, which lineups get a row, or how rows are sorted. The same goes for the column that pooling goes by, and for the sums in `others`.
- **The entries for stretches and changes** are only tested for what they say, including each one's numbers, plays and reasons, and for their count and order. So is leaving out a change that touches only pooled lineups.

The tests compare whole reports with the saved ones in games/. They also compare the counts with invented games, whose inventor knows what each lineup really did, and adds rare plays and a scorer's slips for them. Scripts run a season through the built command, check its old ratings against the old module run by itself, and pool full reports by hand to check `--min-poss`.
