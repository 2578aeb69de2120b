#!/usr/bin/env python3
"""Runs a league's season through the built program, and checks the numbers that it prints."""

import os
import re
import subprocess
import sys
from collections import Counter
from decimal import Decimal
from pathlib import Path

OLD_MODULE = Path(__file__).resolve().parent.parent / "legacy" / "box_score.py"


def run(*command):
    return subprocess.run(command, check=True, stdout=subprocess.PIPE, text=True).stdout


log = run(os.environ["PROGRAM"], "invent", "--games", "1230")
Path("season.csv").write_text(log)
report = run(os.environ["PROGRAM"], "compare", "season.csv")
ratings, stretches, changes = re.split(r"\n(?:STRETCHES|PLAYS) .*\n", report)

credited, old_ratings, differences = Counter(), {}, Counter()
for table in ratings.split("\n\n")[1:]:
    title, _, *rows = table.splitlines()
    team = title.split(":")[0]
    for row in rows:
        lineup, old_points, old_possessions, old_rating, points, possessions, _, _ = re.split(" {2,}", row)
        credited[team] += int(points)
        differences[team, lineup, "points"] = int(points) - int(old_points)
        differences[team, lineup, "possessions"] = Decimal(possessions) - Decimal(old_possessions)
        if lineup != "unassigned":
            old_ratings[team, lineup] = [old_points, old_possessions, old_rating]

finals = Counter()
for team, score in re.findall(r",(\w+),final,,(\d+)", log):
    finals[team] += int(score)
assert finals and credited == finals, f"credited {credited}, but the final scores are {finals}"

old_rows = [row.split("\t") for row in run(sys.executable, OLD_MODULE, "season.csv").splitlines()]
expected = {(team, lineup): numbers for team, lineup, *numbers in old_rows if "?" not in lineup}
assert old_ratings == expected, "the old ratings aren't those of the old module run by itself"

# An invented game lacks five a side only from a `?` coming on until that player is gone.
unknown_lines, played_lines, final_lines, on_court = set(), set(), {}, {}
for line, row in enumerate(log.splitlines()[1:], start=2):
    game, _, _, team, event, player, detail = row.split(",")
    if event == "lineup":
        on_court[team] = detail.split(";")
    elif event == "sub":
        on_court[team].remove(detail if detail in on_court[team] else "?")
        on_court[team].append(player)
    elif event != "final":
        played_lines.add((game, line))
        if any("?" in players for players in on_court.values()):
            unknown_lines.add((game, line))
    else:
        final_lines[game] = line

reported_lines = []
headings = re.findall(r"(?m)^(\S+), from .*?\(line (\d+)\) to (?:the end|.*\(line (\d+))", stretches)
for game, start, end in headings:
    reported_lines += [(game, line) for line in range(int(start), int(end or final_lines[game]))]
reported_plays = sorted(place for place in reported_lines if place in played_lines)
assert unknown_lines and reported_plays == sorted(unknown_lines), "the stretches don't have the plays with a `?`"

explained = Counter()
for change in changes.strip().split("\n\n"):
    team = change.splitlines()[0].split(", ")[-1]
    for points, possessions, lineup in re.findall(r"(\S+) pts (\S+) poss  (.*)", change):
        explained[team, lineup, "points"] += int(points)
        explained[team, lineup, "possessions"] += Decimal(possessions)
assert explained == differences, "the listed plays don't add up to the differences in the tables"
