#!/usr/bin/env python3
"""Times runs that once took minutes, at their full size, against ones that do as much work.

That takes about five minutes and 4 GB. Run it as `PROGRAM=./power slow/waits.py`.
"""
import sys
from pathlib import Path

sys.path.append(str(Path(__file__).parent.parent / "test"))
from helpers import named, run, within_twice


def squares(members, scale):
    return [scale * at * at + at for at in range(1, members + 1)]


def check_majority(weights, larger):
    seconds = run(named(larger), "--min-members", "1/2+").seconds
    within_twice(seconds, named(weights), "--min-members", "1/2+")


check_majority(squares(62, 450), squares(62, 450) + [1, 1])
check_majority(squares(52, 650) + [0] * 20, squares(52, 650) + [1] * 20)

countries = named([at + 1_400_000_000 // at for at in range(1, 61)])
for threshold, rule in [("65%", ["--min-blockers", "4"]), ("20%", ["--min-members", "2"])]:
    within_twice(run(countries, "-t", threshold).seconds, countries, "-t", threshold, *rule)

# 200 small members merge.
big = [at + 100_000_000 // at for at in range(1, 71)]
small = [at % 20 + 1 for at in range(1, 201)]
mergers = " ".join(f"--merge M71 M{at}" for at in range(72, 271)).split()
fresh = run(named(big + small)).seconds + run(named(big + [sum(small)])).seconds
within_twice(fresh, named(big + small), *mergers)
