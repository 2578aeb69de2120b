#!/usr/bin/env python3
"""Pools the full reports by hand, as an analyst would, and expects `--min-poss` to print the same."""

from concurrent.futures import ThreadPoolExecutor
from decimal import Decimal
from pathlib import Path

import reports
from reports import PLAYS, run

OWN_POSSESSIONS = {"compare": "New poss", "net": "Poss"}
SUMMED = {"Old pts", "Old poss", "New pts", "New poss", "Pts", "Poss", "Opp pts", "Opp poss"}


def others_cell(column, cells):
    if column == "Min":  # An invented game's clock has whole seconds.
        seconds = sum(int(cell[:-3]) * 60 + int(cell[-2:]) for cell in cells)
        return f"{seconds // 60}:{seconds % 60:02}"
    if column in SUMMED:
        return str(sum(map(Decimal, cells)))
    if column == "+/-":
        return f"{sum(map(int, cells)):+}"
    return "-"


def table_text(rows):
    lines = [["Lineup", *rows["unassigned"]], *([name, *row.values()] for name, row in rows.items())]
    first, *widths = (max(map(len, cells)) for cells in zip(*lines))
    return "\n".join("  ".join([name.ljust(first), *map(str.rjust, cells, widths)]) for name, *cells in lines)


def pool_by_hand(report, command, minimum):
    printed_rows = set()
    for team, table in reports.tables(report).items():
        *lineups, (last, unassigned) = table.rows.items()
        rows = {name: row for name, row in lineups if int(row[OWN_POSSESSIONS[command]]) >= minimum}
        pooled = [row for name, row in lineups if name not in rows]
        if pooled:
            rows["others"] = {column: others_cell(column, [row[column] for row in pooled]) for column in unassigned}
        rows[last] = unassigned
        printed_rows |= {(team, name) for name in rows}
        report = report.replace(table.text, table_text(rows))
    if command == "net":
        return report

    changes = reports.changes(report)
    kept = [text for text, team, shifts in changes if any((team, s[2]) in printed_rows for s in shifts)]
    return f"{report.partition(PLAYS)[0]}{PLAYS}{len(kept)}\n" + "".join(f"\n{text}\n" for text in kept)


def check_explained(report):
    """The listed plays explain the whole difference in every row but `others`."""
    explained = reports.explained_differences(report)
    for (team, name, unit), difference in reports.table_differences(report).items():
        assert name == "others" or explained[team, name, unit] == difference, f"unexplained {unit}: {team}, {name}"


def check(command, games):
    full = run(f"{command} pooled_{games}.csv")
    lineups = [row for table in reports.tables(full).values() for row in list(table.rows.values())[:-1]]
    counts = sorted(int(row[OWN_POSSESSIONS[command]]) for row in lineups)

    # Some lineup has exactly the middle count. A short log also tries pooling almost none, and all.
    middle = counts[len(counts) // 2]
    for minimum in [middle] if games > 10 else [1, middle, middle + 1, counts[-1] + 1]:
        report = run(f"{command} pooled_{games}.csv --min-poss {minimum}")
        assert report == pool_by_hand(full, command, minimum), f"{command}, {games} games, --min-poss {minimum}"
        if command == "compare":
            check_explained(report)


sizes = [400, 10, 1]
for games in sizes:
    Path(f"pooled_{games}.csv").write_text(run(f"invent --games {games} --seed 3"))
with ThreadPoolExecutor() as pool:
    for job in [pool.submit(check, command, games) for games in sizes for command in OWN_POSSESSIONS]:
        job.result()
