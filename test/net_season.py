#!/usr/bin/env python3
"""Runs a league's season through `net`, and checks its tables against the log and `compare`."""

import os
import re
import subprocess
from collections import Counter
from concurrent.futures import ThreadPoolExecutor
from decimal import ROUND_HALF_EVEN, Decimal
from pathlib import Path

GAMES = 1230
COUNTS = ["Min", "Pts", "Poss", "Opp pts", "Opp poss"]


def run(arguments):
    command = [os.environ["PROGRAM"], *arguments.split()]
    return subprocess.run(command, check=True, stdout=subprocess.PIPE, text=True).stdout


def read(report):
    """Returns {team: {name: {column: cell}}}, and the section on stretches."""
    ratings, stretches = report.split("\nPLAYS ")[0].split("\nSTRETCHES ")
    teams = {}
    for table in ratings.split("\n\n")[1:]:
        (title,), columns, *rows = (re.split(" {2,}", row) for row in table.splitlines())
        teams[title.split(":")[0]] = {row[0]: dict(zip(columns[1:], row[1:], strict=True)) for row in rows}
    return teams, stretches


def number(cell):
    """Reads a count, or a time in seconds."""
    minutes, _, rest = cell.rpartition(":")
    return int(minutes or 0) * 60 + Decimal(rest)


def total(rows):
    return {column: sum(number(row[column]) for row in rows) for column in COUNTS}


def net(sums):
    offense, defense = sums["Pts"] / sums["Poss"], sums["Opp pts"] / sums["Opp poss"]
    thousandth = Decimal("0.001")
    return offense.quantize(thousandth, ROUND_HALF_EVEN) - defense.quantize(thousandth, ROUND_HALF_EVEN)


log = run(f"invent --games {GAMES} --seed 2")
Path("net_season.csv").write_text(log)
with ThreadPoolExecutor() as pool:
    reports = pool.map(run, [f"{command} net_season.csv" for command in ["compare", "net", "net --players"]])
(compared, lineups, players), stretches = zip(*map(read, reports))
assert len(set(stretches)) == 1, "the stretches aren't those that compare prints"

finals = Counter()
for team, score in re.findall(r",(\w+),final,,(\d+)", log):
    finals[team] += int(score)

for team, opponent in [("Herons", "Otters"), ("Otters", "Herons")]:
    sums = total(lineups[team].values())
    assert sums["Opp pts"] == finals[opponent], "the points allowed miss the final scores"
    assert sums["Opp poss"] == total(lineups[opponent].values())["Poss"], "the possessions don't match"
    assert sums["Min"] == GAMES * 48 * 60, "the time doesn't add up to the games' length"

    offense = {name: (row["Pts"], row["Poss"]) for name, row in lineups[team].items()}
    new_counts = {name: (row["New pts"], row["New poss"]) for name, row in compared[team].items()}
    assert offense == new_counts, "the offense isn't compare's"

for team in lineups:
    unassigned = lineups[team].pop("unassigned")
    assert players[team].pop("unassigned") == unassigned | {"Net without": "-", "On-off": "-"}
    assert set(players[team]) == {name for lineup in lineups[team] for name in lineup.split("; ")}
    for name, row in players[team].items():
        on = total([five for lineup, five in lineups[team].items() if name in lineup.split("; ")])
        off = total([five for lineup, five in lineups[team].items() if name not in lineup.split("; ")])
        assert total([row]) == on, f"the numbers of {name} aren't the sums of her lineups'"
        shown = [Decimal(row[column]) for column in ["Net", "Net without", "On-off"]]
        assert shown == [net(on), net(off), net(on) - net(off)], f"the ratings of {name} are wrong"
