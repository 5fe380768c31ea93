#!/usr/bin/env python3
"""Checks that a double majority takes at most about twice as long as runs that do as much work."""
from itertools import product

from helpers import digest, log_normal, named, run, within_twice

# No assembly is much slower than a larger one, in which each member has a vote and there are too
# many to pair.
rules = [["--min-members", "1/2+"], ["-t", "65%", "--min-members", "55%", "--min-blockers", "25"]]
for voters, voteless, votes, rule in product([30, 40], [0, 3, 40], [50_000, 1_000_000], rules):
    weights = log_normal(voters, votes)
    seconds = run(named(weights + [1] * max(voteless, 64 - voters)), *rule).seconds
    within_twice(seconds, named(weights + [0] * voteless), *rule)

# Fewer than four can't block. The digest is of the whole output that's expected.
countries = named([at + 200_000_000 // at for at in range(1, 57)])
seconds = run(countries, "-t", "65%").seconds
output = within_twice(seconds, countries, "-t", "65%", "--min-blockers", "4")
assert digest(output) == "5013c71f417ec717"

# Nor does any other rule about a few members add much, whether they're inside a coalition or
# outside it. By votes alone, the last of these needs a table, and the rest are paired.
assemblies = [
    [at + 1_000_000_000 // at**2 for at in range(1, 51)],
    [at + 1_000_000_000_000 // at**3 for at in range(1, 51)],
    log_normal(50, 1 << 40) + [0] * 2000,
    [at + 30_000_000 // at for at in range(1, 71)],
]
for weights, threshold in product(assemblies, ["5%", "20%", "80%", "95%"]):
    seconds = run(named(weights), "-t", threshold).seconds
    for few in [2, 4, 6]:
        most = len(weights) + 1 - few
        for members, blockers in [(few, 1), (most, 1), (0, few), (0, most), (few, few)]:
            rule = ["--min-members", str(members), "--min-blockers", str(blockers)]
            within_twice(seconds, named(weights), "-t", threshold, *rule)
