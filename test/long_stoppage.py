#!/usr/bin/env python3
"""Checks that a log whose clock never moves, so that it's all one stoppage, doesn't hang the program."""

import random

import reports


def check_finishes(rows):
    rows = ["A,lineup,,a;b;c;d;e", "B,lineup,,a;b;c;d;e", *rows]
    log = ["game,period,clock,team,event,player,detail", *(f"g,1,5:00,{row}" for row in rows)]
    log += [f"g,,,{team},final,,{sum(row.startswith(f'{team},ft_made') for row in rows)}" for team in "AB"]

    # Each takes a second or so.
    for name in ["compare", "net"]:
        reports.run(f"{name} -", input="\n".join(log), timeout=30)


events = ["lineup,,a;b;c;d;e"] * 4 + ["sub,?,e", "sub,f,e", "miss,a,2", "rebound,,", "turnover,a,"]
for kind in ["personal", "technical", "flagrant"]:
    events += [f"foul,a,{kind}", f"ft_made,a,1/2 {kind}", f"ft_miss,a,2/2 {kind}"]
check_finishes(random.Random(1).choices([f"{team},{event}" for team in "AB" for event in events], k=40_000))

check_finishes(["A,sub,?,e", "B,foul,a,", "A,sub,e,?", "A,ft_made,a,1/1"] * 10_000)
check_finishes(["A,miss,a,2", "B,rebound,,", "A,ft_made,a,1/1"] * 13_000)
