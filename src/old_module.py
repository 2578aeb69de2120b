"""The Python side of old_module.stet. It only converts what box_score returns."""
from __future__ import annotations

import box_score
from stet import Action, Estimate, FoulKind, FreeThrow, Game, GameTime, InvalidLog, Play, Shot, Side, Team


class GameLog:
    def __init__(self, games):
        self.games = games

    @staticmethod
    def parse(csv: bytes) -> GameLog:
        try:
            return GameLog(box_score.read_games(csv))
        except box_score.LogError as error:
            raise InvalidLog(error.line, error.message) from None

    def game_count(self) -> int:
        return len(self.games)

    def game(self, index: int) -> Game:
        game = self.games[index]
        sides = dict(zip(game.teams, [Side.first, Side.second]))
        first, second = (Team(team, game.finals[team]) for team in game.teams)
        return Game(game.name, first, second, [_play(event, sides[event.team]) for event in game.events])

    def estimates(self, index: int) -> list[Estimate]:
        return [
            Estimate([_known(name) for name in players], points, int(possessions * 100))
            for _, players, points, possessions in box_score.estimate(self.games[index])
        ]


def _known(name):
    return None if name == box_score.UNKNOWN else name


def _play(event, side):
    return Play(event.line, GameTime(event.period, event.tenths_left), side, event.player, _action(event))


def _action(event):
    match event.kind:
        case "lineup":
            return Action.lineup([_known(name) for name in event.players])
        case "sub":
            return Action.substitution(_known(event.player), _known(event.leaving))
        case "made" | "miss":
            return Action.shot(Shot(event.value, event.kind == "made"))
        case "ft_made" | "ft_miss":
            is_made = event.kind == "ft_made"
            return Action.free_throw(FreeThrow(event.attempt, event.attempts, FoulKind(event.foul), is_made))
        case "rebound":
            return Action.rebound
        case "turnover":
            return Action.turnover
        case "foul":
            return Action.foul(FoulKind(event.foul))
    raise AssertionError(f"the reader gave an unknown event: {event.kind}")
