#!/usr/bin/env python3
"""Pools the full reports by hand, as an analyst would, and expects `--min-poss` to print the same."""

import os
import re
import subprocess
from collections import Counter
from concurrent.futures import ThreadPoolExecutor
from decimal import Decimal
from pathlib import Path

OWN_POSSESSIONS = {"compare": "New poss", "net": "Poss"}
SUMMED = {"Old pts", "Old poss", "New pts", "New poss", "Pts", "Poss", "Opp pts", "Opp poss"}
PLAYS = "\nPLAYS RESPONSIBLE FOR THE CHANGES, new minus old: "


def run(arguments):
    command = [os.environ["PROGRAM"], *arguments.split()]
    return subprocess.run(command, check=True, stdout=subprocess.PIPE, text=True).stdout


def tables(report):
    """Yields each team's heading, its table's text, and its rows as {column: cell}."""
    for table in report.split("\nSTRETCHES ")[0].split("\n\n")[1:]:
        heading, *lines = table.splitlines()
        columns, *rows = (re.split(" {2,}", line) for line in lines)
        yield heading, "\n".join(lines), [dict(zip(columns, row, strict=True)) for row in rows]


def changes(report):
    """Yields each change's text, its team, and its (points, possessions, lineup) lines."""
    for change in report.partition(PLAYS)[2].rstrip("\n").split("\n\n")[1:]:
        yield change, change.splitlines()[0].split(", ")[-1], re.findall(r"(\S+) pts (\S+) poss  (.*)", change)


def others_cell(column, cells):
    if column == "Min":  # An invented game's clock has whole seconds.
        seconds = sum(int(cell[:-3]) * 60 + int(cell[-2:]) for cell in cells)
        return f"{seconds // 60}:{seconds % 60:02}"
    if column in SUMMED:
        return str(sum(map(Decimal, cells)))
    if column == "+/-":
        return f"{sum(map(int, cells)):+}"
    return "others" if column == "Lineup" else "-"


def table_text(rows):
    lines = [list(rows[0]), *(list(row.values()) for row in rows)]
    first, *widths = (max(map(len, cells)) for cells in zip(*lines))
    return "\n".join("  ".join([name.ljust(first), *map(str.rjust, cells, widths)]) for name, *cells in lines)


def pool_by_hand(report, command, minimum):
    printed_rows = set()
    for heading, text, (*lineups, unassigned) in tables(report):
        rows = [row for row in lineups if int(row[OWN_POSSESSIONS[command]]) >= minimum]
        pooled = [row for row in lineups if row not in rows]
        if pooled:
            rows.append({column: others_cell(column, [row[column] for row in pooled]) for column in unassigned})
        rows.append(unassigned)
        printed_rows |= {(heading.split(":")[0], row["Lineup"]) for row in rows}
        report = report.replace(text, table_text(rows))
    if command == "net":
        return report

    kept = [text for text, team, shifts in changes(report) if any((team, s[2]) in printed_rows for s in shifts)]
    return f"{report.partition(PLAYS)[0]}{PLAYS}{len(kept)}\n" + "".join(f"\n{text}\n" for text in kept)


def check_explained(report):
    """The listed plays explain the whole difference in every row but `others`."""
    explained = Counter()
    for _, team, shifts in changes(report):
        for points, possessions, lineup in shifts:
            explained[team, lineup, "pts"] += Decimal(points)
            explained[team, lineup, "poss"] += Decimal(possessions)
    for heading, _, rows in tables(report):
        for row in (row for row in rows if row["Lineup"] != "others"):
            for unit in ["pts", "poss"]:
                difference = Decimal(row[f"New {unit}"]) - Decimal(row[f"Old {unit}"])
                assert explained[heading.split(":")[0], row["Lineup"], unit] == difference, f"unexplained: {row}"


def check(command, games):
    full = run(f"{command} pooled_{games}.csv")
    counts = sorted(int(row[OWN_POSSESSIONS[command]]) for _, _, rows in tables(full) for row in rows[:-1])

    # Some lineup has exactly the middle count. A short log also tries pooling almost none, and all.
    middle = counts[len(counts) // 2]
    for minimum in [middle] if games > 10 else [1, middle, middle + 1, counts[-1] + 1]:
        report = run(f"{command} pooled_{games}.csv --min-poss {minimum}")
        assert report == pool_by_hand(full, command, minimum), f"{command}, {games} games, --min-poss {minimum}"
        if command == "compare":
            check_explained(report)


sizes = [400, 10, 1]
for games in sizes:
    Path(f"pooled_{games}.csv").write_text(run(f"invent --games {games} --seed 3"))
with ThreadPoolExecutor() as pool:
    for job in [pool.submit(check, command, games) for games in sizes for command in OWN_POSSESSIONS]:
        job.result()
