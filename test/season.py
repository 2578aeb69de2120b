#!/usr/bin/env python3
"""Runs a league's season through the built program, and checks the numbers that it prints."""

import os
import re
import subprocess
import sys
from collections import Counter
from decimal import Decimal
from pathlib import Path

OLD_MODULE = Path(__file__).resolve().parent.parent / "legacy" / "box_score.py"


def run(*command):
    return subprocess.run(command, check=True, stdout=subprocess.PIPE, text=True).stdout


log = run(os.environ["PROGRAM"], "invent", "--games", "1230")
Path("season.csv").write_text(log)
report = run(os.environ["PROGRAM"], "compare", "season.csv")
ratings, _, changes = re.split(r"\n(?:STRETCHES|PLAYS) .*\n", report)

credited, old_ratings, differences = Counter(), {}, Counter()
for table in ratings.split("\n\n")[1:]:
    title, _, *rows = table.splitlines()
    team = title.split(":")[0]
    for row in rows:
        lineup, old_points, old_possessions, old_rating, points, possessions, _, _ = re.split(" {2,}", row)
        credited[team] += int(points)
        differences[team, lineup, "points"] = int(points) - int(old_points)
        differences[team, lineup, "possessions"] = Decimal(possessions) - Decimal(old_possessions)
        if lineup != "unassigned":
            old_ratings[team, lineup] = [old_points, old_possessions, old_rating]

finals = Counter()
for team, score in re.findall(r",(\w+),final,,(\d+)", log):
    finals[team] += int(score)
assert finals and credited == finals, f"credited {credited}, but the final scores are {finals}"

old_rows = [row.split("\t") for row in run(sys.executable, OLD_MODULE, "season.csv").splitlines()]
expected = {(team, lineup): numbers for team, lineup, *numbers in old_rows if "?" not in lineup}
assert old_ratings == expected, "the old ratings aren't those of the old module run by itself"

explained = Counter()
for change in changes.strip().split("\n\n"):
    team = change.splitlines()[0].split(", ")[-1]
    for points, possessions, lineup in re.findall(r"(\S+) pts (\S+) poss  (.*)", change):
        explained[team, lineup, "points"] += int(points)
        explained[team, lineup, "possessions"] += Decimal(possessions)
assert explained == differences, "the listed plays don't add up to the differences in the tables"
