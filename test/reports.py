"""Runs the built program and reads its reports, for the scripts in this folder."""

import os
import re
import subprocess
from collections import Counter, namedtuple
from decimal import Decimal

STRETCHES = "\nSTRETCHES LEFT OUT OF THE NEW RATINGS: "
PLAYS = "\nPLAYS RESPONSIBLE FOR THE CHANGES, new minus old: "

# `text` is the table as it's printed, without its team's heading. `rows` is {name: {column: cell}}.
Table = namedtuple("Table", "text rows")

# `shifts` has a (points, possessions, lineup) for each lineup that the change touches.
Change = namedtuple("Change", "text team shifts")


def run(arguments, **options):
    """Returns what the program prints. The options are those of subprocess.run."""
    command = [os.environ["PROGRAM"], *arguments.split()]
    return subprocess.run(command, check=True, stdout=subprocess.PIPE, text=True, **options).stdout


def final_scores(log):
    finals = Counter()
    for team, score in re.findall(r",(\w+),final,,(\d+)", log):
        finals[team] += int(score)
    return finals


def tables(report):
    """Returns each team's Table."""
    ratings, _ = report.split(STRETCHES)
    teams = {}
    for section in ratings.split("\n\n")[1:]:
        heading, *lines = section.splitlines()
        team = heading.split(":")[0]
        columns, *cells = (re.split(" {2,}", line) for line in lines)
        rows = {row[0]: dict(zip(columns[1:], row[1:], strict=True)) for row in cells}
        assert team not in teams and len(rows) == len(cells), f"a table or a row of {team} is repeated"
        teams[team] = Table("\n".join(lines), rows)
    return teams


def stretches(report):
    """Returns the section on stretches, from its count on."""
    _, section = report.partition(PLAYS)[0].split(STRETCHES)
    return section


def changes(report):
    """Returns each Change in a report of `compare`."""
    _, section = report.split(PLAYS)
    return [
        Change(text, text.splitlines()[0].split(", ")[-1], re.findall(r"(\S+) pts (\S+) poss  (.*)", text))
        for text in section.rstrip("\n").split("\n\n")[1:]
    ]


def table_differences(report):
    """Returns {(team, row's name, "pts" or "poss"): new minus old}, as the tables show it."""
    return Counter({
        (team, name, unit): Decimal(row[f"New {unit}"]) - Decimal(row[f"Old {unit}"])
        for team, table in tables(report).items()
        for name, row in table.rows.items()
        for unit in ["pts", "poss"]
    })


def explained_differences(report):
    """Returns the same as the listed changes add it up."""
    explained = Counter()
    for change in changes(report):
        for points, possessions, lineup in change.shifts:
            explained[change.team, lineup, "pts"] += int(points)
            explained[change.team, lineup, "poss"] += Decimal(possessions)
    return explained
