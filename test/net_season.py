#!/usr/bin/env python3
"""Runs a league's season through `net`, and checks its tables against the log and `compare`."""

from concurrent.futures import ThreadPoolExecutor
from decimal import ROUND_HALF_EVEN, Decimal
from pathlib import Path

import reports

GAMES = 1230
COUNTS = ["Min", "Pts", "Poss", "Opp pts", "Opp poss"]


def rows_by_team(report):
    return {team: table.rows for team, table in reports.tables(report).items()}


def number(cell):
    """Reads a count, or a time in seconds."""
    minutes, _, rest = cell.rpartition(":")
    return int(minutes or 0) * 60 + Decimal(rest)


def total(rows):
    return {column: sum(number(row[column]) for row in rows) for column in COUNTS}


def net(sums):
    offense, defense = sums["Pts"] / sums["Poss"], sums["Opp pts"] / sums["Opp poss"]
    thousandth = Decimal("0.001")
    return offense.quantize(thousandth, ROUND_HALF_EVEN) - defense.quantize(thousandth, ROUND_HALF_EVEN)


def check_totals(log, lineups):
    finals = reports.final_scores(log)
    for team, opponent in [("Herons", "Otters"), ("Otters", "Herons")]:
        sums = total(lineups[team].values())
        assert sums["Opp pts"] == finals[opponent], "the points allowed miss the final scores"
        assert sums["Opp poss"] == total(lineups[opponent].values())["Poss"], "the possessions don't match"
        assert sums["Min"] == GAMES * 48 * 60, "the time doesn't add up to the games' length"


def check_offense(lineups, compared):
    offense = {name: (row["Pts"], row["Poss"]) for name, row in lineups.items()}
    new_counts = {name: (row["New pts"], row["New poss"]) for name, row in compared.items()}
    assert offense == new_counts, "the offense isn't compare's"


def check_players(lineups, players):
    lineups, players = dict(lineups), dict(players)
    assert players.pop("unassigned") == lineups.pop("unassigned") | {"Net without": "-", "On-off": "-"}
    assert set(players) == {name for lineup in lineups for name in lineup.split("; ")}
    for name, row in players.items():
        on = total([five for lineup, five in lineups.items() if name in lineup.split("; ")])
        off = total([five for lineup, five in lineups.items() if name not in lineup.split("; ")])
        assert total([row]) == on, f"the numbers of {name} aren't the sums of her lineups'"
        shown = [Decimal(row[column]) for column in ["Net", "Net without", "On-off"]]
        assert shown == [net(on), net(off), net(on) - net(off)], f"the ratings of {name} are wrong"


def main():
    log = reports.run(f"invent --games {GAMES} --seed 2")
    Path("net_season.csv").write_text(log)
    commands = [f"{command} net_season.csv" for command in ["compare", "net", "net --players"]]
    with ThreadPoolExecutor() as pool:
        printed = list(pool.map(reports.run, commands))
    assert len(set(map(reports.stretches, printed))) == 1, "the stretches aren't those that compare prints"

    compared, lineups, players = map(rows_by_team, printed)
    check_totals(log, lineups)
    for team in lineups:
        check_offense(lineups[team], compared[team])
        check_players(lineups[team], players[team])


main()
