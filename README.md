# Lineup credit at free throws

Rates each group of five basketball players by points per possession. It counts actual possessions, and credits free throws to the lineup that was on court at the foul. The report has the new ratings beside the older box score estimate, the stretches that were left out, and the plays responsible for each difference.

The analysts' older Python module, [legacy/box_score.py](legacy/box_score.py), still reads the log and makes the old estimate. The command calls it in a sandbox.

## Running it
Build it with `stet build`, which needs Python 3.11 or later and a C compiler. Keep tmp/main.foreign beside tmp/main.

    tmp/main compare games/scrimmage.csv                      # a short invented game
    tmp/main invent --games 5 --seed 7 | tmp/main compare -   # full invented games
    python3 legacy/box_score.py games/scrimmage.csv           # the old module by itself

The first prints [games/scrimmage.txt](games/scrimmage.txt), where a change looks like this:

    scrimmage, period 1, Herons
      2:05 personal foul by Ned (line 8)
      2:05 Bea makes free throw 1/2 (line 9)
      2:05 Fay replaces Eve (line 10)
      2:05 Bea makes free throw 2/2 (line 11)
      Why: Free throws go to the lineup at the foul, not to the one that came on.
      Why: The formula took each free throw for 0.44 of a possession.
      +1 pts +0.56 poss  Ada; Bea; Cam; Dee; Eve
      -1 pts -0.44 poss  Ada; Bea; Cam; Dee; Fay

It exits with 1 for a mistake in the log, such as plays that don't add up to the final score, and with 2 for a wrong command line or a failure to read or write. A season of 1,230 games takes about ten seconds.

## The log
A log is a UTF-8 CSV file with the header `game,period,clock,team,event,player,detail`. It can hold many games, each with its rows together and in order. The clock counts down, as in `11:42` or `0:03.5`.

| event | player | detail |
|-|-|-|
| `lineup` | | everyone on court, as in `Ada;Bea;Cam;Dee;?`, where `?` is an unknown player |
| `sub` | who comes on, or `?` | who leaves, or `?` |
| `made`, `miss` | the shooter | `2` or `3` |
| `foul` | who fouled | `personal` (or empty), `technical` or `flagrant` |
| `ft_made`, `ft_miss` | the shooter | `1/2`, and then the foul's kind unless it's personal, as in `1/1 technical` |
| `rebound`, `turnover` | the player, or empty for the team | |
| `final` | | the team's final score. A game ends with one for each team, which needs no period or clock |

## How it counts
- **The old estimate** is shots − players' offensive rebounds + turnovers + 0.44 × free throws, credited to whoever is on court.
- **A possession ends** with a basket, a made last free throw, a turnover, a defensive rebound or the period. It goes on through an offensive rebound, a basket's bonus free throw, and a flagrant foul's free throws. A technical free throw is outside any possession.
- **A free throw's foul** is an earlier one of its kind, by the other team, with the same period and clock. If there's none, the free throw is unassigned.
- **While either side lacks exactly five known players,** both teams' points and possessions are unassigned.

## What's proved, and what's tested
Proved, for any plays that the reader returns:
- The new points of a team's lineups, plus its unassigned points, equal the sum of its final scores. A game that has been read is refused just when its plays miss a final score.
- A free throw is credited by the court at a foul that matches it, if its stoppage has one, and any other play by the court at that play. Choosing among several matching fouls is only tested.
- A play is credited to no lineup unless that court has five different, known players on each side. Every other court that's played on is in a reported stretch. Following the substitutions, and telling which courts are played on, are only tested.
- After a miss, a team's own rebound and its next play in that period never begin a new possession. A possession has one team's plays, from one period. The other ways that it ends, and counting it once for the right lineup, are only tested.

Only tested: the Python, the ratings' arithmetic, the printed report, that the old ratings are the old module's, and that the listed plays add up to the whole difference. The new counts are also tested against invented games, whose inventor knows what each lineup really did. Python's answers are checked against their types on every call.
