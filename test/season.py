#!/usr/bin/env python3
"""Runs a league's season through `compare`, and checks the numbers that it prints."""

import re
import subprocess
import sys
from pathlib import Path

import reports

OLD_MODULE = Path(__file__).resolve().parent.parent / "legacy" / "box_score.py"
LOG = Path("season.csv")


def check_points_add_up(log, report):
    tables = reports.tables(report)
    credited = {team: sum(int(row["New pts"]) for row in table.rows.values()) for team, table in tables.items()}
    finals = reports.final_scores(log)
    assert finals and credited == finals, f"credited {credited}, but the final scores are {finals}"


def check_old_ratings(report):
    printed = {
        (team, lineup): [row["Old pts"], row["Old poss"], row["Old rating"]]
        for team, table in reports.tables(report).items()
        for lineup, row in table.rows.items()
        if lineup != "unassigned"
    }
    old_report = subprocess.check_output([sys.executable, OLD_MODULE, LOG], text=True)
    old_rows = [row.split("\t") for row in old_report.splitlines()]
    expected = {(team, lineup): numbers for team, lineup, *numbers in old_rows if "?" not in lineup}
    assert printed == expected, "the old ratings aren't those of the old module run by itself"


def follow_court(log):
    """Returns the (game, line) of each play, those with a `?` on court, and each game's last line."""
    played_lines, unknown_lines, final_lines, on_court = set(), set(), {}, {}
    for line, row in enumerate(log.splitlines()[1:], start=2):
        game, _, _, team, event, player, detail = row.split(",")
        if event == "lineup":
            on_court[team] = detail.split(";")
        elif event == "sub":
            on_court[team].remove(detail if detail in on_court[team] else "?")
            on_court[team].append(player)
        elif event != "final":
            played_lines.add((game, line))
            if any("?" in players for players in on_court.values()):
                unknown_lines.add((game, line))
        else:
            final_lines[game] = line
    return played_lines, unknown_lines, final_lines


def check_stretches(log, report):
    """An invented game lacks five a side only from a `?` coming on until that player is gone."""
    played_lines, unknown_lines, final_lines = follow_court(log)
    heading = r"(?m)^(\S+), from .*?\(line (\d+)\) to (?:the end|.*\(line (\d+))"
    reported_lines = []
    for game, start, end in re.findall(heading, reports.stretches(report)):
        reported_lines += [(game, line) for line in range(int(start), int(end or final_lines[game]))]
    reported_plays = sorted(place for place in reported_lines if place in played_lines)
    assert unknown_lines and reported_plays == sorted(unknown_lines), "the stretches don't have the plays with a `?`"


def check_changes_explain_differences(report):
    explained, shown = reports.explained_differences(report), reports.table_differences(report)
    assert explained == shown, "the listed plays don't add up to the differences in the tables"


def main():
    log = reports.run("invent --games 1230")
    LOG.write_text(log)
    report = reports.run(f"compare {LOG}")
    check_points_add_up(log, report)
    check_old_ratings(report)
    check_stretches(log, report)
    check_changes_explain_differences(report)


main()
