"""The analysts' older module, which reads game logs and rates lineups by a box score formula.

To run it by itself: python3 legacy/box_score.py LOG
"""

import csv
import io
import re
import sys
from dataclasses import dataclass, field
from decimal import Decimal

COLUMNS = ["game", "period", "clock", "team", "event", "player", "detail"]
FOUL_KINDS = ("personal", "technical", "flagrant")
UNKNOWN = "?"
FREE_THROW_WEIGHT = Decimal("0.44")


class LogError(ValueError):
    """A mistake in the log, with the line that it's on."""

    def __init__(self, line, message):
        super().__init__(f"line {line}: {message}")
        self.line = line
        self.message = message


@dataclass(slots=True)
class Event:
    line: int
    period: int
    tenths_left: int
    team: str
    kind: str
    player: str  # Empty if the event is the team's. In a sub, the player who comes on.
    players: tuple = ()  # lineup
    leaving: str = ""  # sub
    value: int = 0  # made, miss, ft_made, ft_miss
    attempt: int = 0  # ft_made, ft_miss
    attempts: int = 0  # ft_made, ft_miss
    foul: str = ""  # foul, ft_made, ft_miss


@dataclass
class Game:
    name: str
    teams: list = field(default_factory=list)
    events: list = field(default_factory=list)
    finals: dict = field(default_factory=dict)
    last_line: int = 0


def read_games(data):
    """Returns the games in a log, which is the bytes of a CSV file, or raises LogError."""
    rows = _rows(data)
    line, header = next(rows, (1, None))
    if header != COLUMNS:
        raise LogError(line, f"expected the header {','.join(COLUMNS)}")

    games, game = {}, None
    for line, cells in rows:
        if len(cells) != len(COLUMNS):
            raise LogError(line, f"expected {len(COLUMNS)} columns, but found {len(cells)}")
        name, *rest = cells
        if not name:
            raise LogError(line, "the game has no name")
        if name not in games:
            game = games[name] = Game(name)
        elif name != game.name:
            raise LogError(line, f"the rows of game {name} aren't together")
        _add_row(game, line, *rest)

    for game in games.values():
        if len(game.finals) != 2:
            raise LogError(game.last_line, f"game {game.name} needs a final row for each of two teams")
    return list(games.values())


def _rows(data):
    """Yields each row that isn't blank, with its line number."""
    try:
        text = data.decode("utf-8").removeprefix("\ufeff")
    except UnicodeDecodeError as error:
        line_endings = re.findall(rb"\r\n?|\n", data[: error.start])
        raise LogError(len(line_endings) + 1, "the text isn't UTF-8") from None

    reader = csv.reader(io.StringIO(text, newline=""), strict=True)
    row_start = 1
    try:
        for row in reader:
            cells = [cell.strip() for cell in row]
            if any(cells):
                yield reader.line_num, cells
            row_start = reader.line_num + 1
    except csv.Error as error:
        raise LogError(row_start, f"invalid CSV: {error}") from None


def _add_row(game, line, period, clock, team, kind, player, detail):
    game.last_line = line
    if not team:
        raise LogError(line, "the team has no name")
    if team not in game.teams:
        if len(game.teams) == 2:
            raise LogError(line, f"{team} would be a third team in game {game.name}")
        game.teams.append(team)

    if kind == "final":
        if team in game.finals:
            raise LogError(line, f"there's already a final score for {team}")
        game.finals[team] = _number(line, detail, "the final score")
        return
    if game.finals:
        raise LogError(line, "a play comes after the final score")

    event = Event(line, _number(line, period, "the period"), _tenths(line, clock), team, kind, player)
    if event.period == 0:
        raise LogError(line, "periods are numbered from 1")
    if game.events:
        last = game.events[-1]
        if (event.period, -event.tenths_left) < (last.period, -last.tenths_left):
            raise LogError(line, "this play is earlier than the one before it")
    _read_detail(event, detail)
    game.events.append(event)


def _number(line, text, what):
    if not re.fullmatch(r"[0-9]{1,9}", text):
        raise LogError(line, f"{what} must be a whole number of up to nine digits")
    return int(text)


def _tenths(line, clock):
    found = re.fullmatch(r"([0-9]{1,2}):([0-5][0-9])(?:\.([0-9]))?", clock)
    if not found:
        raise LogError(line, "the clock must look like 11:42 or 0:03.5")
    minutes, seconds, tenths = map(int, found.groups("0"))
    return minutes * 600 + seconds * 10 + tenths


def _read_detail(event, detail):
    """Fills in the fields that depend on the kind of event."""
    if event.kind == "lineup":
        names = [name.strip() for name in detail.split(";")]
        event.players = tuple(name for name in names if name)
    elif event.kind == "sub":
        if not event.player or not detail or ";" in event.player + detail:
            raise LogError(event.line, "a sub needs one player who comes on and one who leaves, or ?")
        event.leaving = detail
    elif event.kind in ("made", "miss"):
        if detail not in ("2", "3"):
            raise LogError(event.line, "a shot must be worth 2 or 3")
        event.value = int(detail)
    elif event.kind in ("ft_made", "ft_miss"):
        found = re.fullmatch(r"([1-3])/([1-3])(?: +(.+))?", detail)
        if not found or found[1] > found[2]:
            raise LogError(event.line, "a free throw must look like 1/2 or 1/1 technical")
        event.value, event.attempt, event.attempts = 1, int(found[1]), int(found[2])
        event.foul = _foul_kind(event.line, found[3])
    elif event.kind == "foul":
        event.foul = _foul_kind(event.line, detail)
    elif event.kind not in ("rebound", "turnover"):
        raise LogError(event.line, f"there's no event called '{event.kind}'")


def _foul_kind(line, text):
    if text and text not in FOUL_KINDS:
        raise LogError(line, "a foul must be personal, technical or flagrant")
    return text or "personal"


def estimate(game):
    """Yields (event, players, points, possessions) for each of a game's events.

    The players are whoever the event's team has on court, however many that is. The possessions are
    the event's term in the box score formula:

        field goal attempts - offensive rebounds + turnovers + 0.44 * free throw attempts

    As in a box score, a rebound counts only if it's a player's.
    """
    on_court = {team: () for team in game.teams}
    missed_by = None
    for event in game.events:
        possessions = 0
        if event.kind == "lineup":
            on_court[event.team] = tuple(sorted(event.players))
        elif event.kind == "sub":
            on_court[event.team] = _substituted(on_court[event.team], event)
        elif event.kind == "rebound":
            if event.player and event.team == missed_by:
                possessions = -1
            missed_by = None
        elif event.kind != "foul":
            possessions = FREE_THROW_WEIGHT if event.kind in ("ft_made", "ft_miss") else 1
            missed_by = event.team if event.kind in ("miss", "ft_miss") else None

        points = event.value if event.kind in ("made", "ft_made") else 0
        yield event, on_court[event.team], points, possessions


def _substituted(players, sub):
    staying = list(players)
    if sub.leaving in staying:
        staying.remove(sub.leaving)
    elif UNKNOWN in staying:
        staying.remove(UNKNOWN)
    return tuple(sorted([*staying, sub.player]))


def lineup_totals(games):
    """Returns {(team, players): (points, estimated possessions)} over all the games."""
    totals = {}
    for game in games:
        for event, players, points, possessions in estimate(game):
            if points or possessions:
                had_points, had_possessions = totals.get((event.team, players), (0, Decimal(0)))
                totals[event.team, players] = (had_points + points, had_possessions + possessions)
    return totals


def main(arguments):
    if len(arguments) != 1:
        sys.exit("usage: box_score.py LOG")
    try:
        with open(arguments[0], "rb") as file:
            games = read_games(file.read())
    except (OSError, LogError) as error:
        sys.exit(f"box_score: {error}")

    for (team, players), (points, possessions) in sorted(lineup_totals(games).items()):
        rating = f"{points / possessions:.3f}" if possessions > 0 else "-"
        print(team, "; ".join(players), points, f"{possessions:.2f}", rating, sep="\t")


if __name__ == "__main__":
    main(sys.argv[1:])
