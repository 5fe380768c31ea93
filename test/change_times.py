#!/usr/bin/env python3
"""Checks that changes take at most about twice as long as fresh runs before and after them."""
import random
from itertools import product

from helpers import digest, log_normal, named, run, tables_in, within_twice

# 200 small members pool their votes. The digest is of the whole output that's expected.
big = named([at + 10_000_000 // at for at in range(1, 71)], "big")
small = [at % 20 + 1 for at in range(1, 201)]
before, after = big + named(small, "small"), big + named([sum(small)] + [0] * 199, "small")
pooling = " ".join(f"--defect small{at + 1} {small[at]} small1" for at in range(1, 200)).split()
fresh = run(before).seconds + run(after).seconds
assert digest(within_twice(fresh, before, "--brief", *pooling)) == "238c061b6f884918"


def check(weights, moves):
    """Each move gives some of a member's votes to another, or merges the two if `votes` is None."""
    after, options = dict(enumerate(weights)), []
    for source, votes, target in moves:
        if votes is None:
            options += ["--merge", f"M{target + 1}", f"M{source + 1}"]
            after[target] += after.pop(source)
        else:
            options += ["--defect", f"M{source + 1}", str(votes), f"M{target + 1}"]
            after[source] -= votes
            after[target] += votes

    fresh = [run(named(members), "--brief") for members in [weights, after.values()]]
    output = within_twice(sum(ran.seconds for ran in fresh), named(weights), "--brief", *options)
    assert figures_in(output) == figures_in(fresh[0].output) + figures_in(fresh[1].output)


def figures_in(output):
    return [row[-2:] for table in tables_in(output) for row in table]


# Any number of members, however light, merge or lose a vote beside some heavy ones.
generator = random.Random(1)
for lightest, touched, votes in product([1, 40, 5000], [1, 10, 150], [None, 1]):
    light = [generator.randint(lightest, 10 * lightest) for _ in range(160)]
    moves = [(at + 1, votes, 0) for at in range(touched)]
    check(light + log_normal(70, 20_000_000), moves)

# The votes are multiples of 1,000 before the changes, and of 1,001 after them.
moves = [(at, None, 100) for at in range(101, 1101)] + [(0, 1001, 1)]
check([1_001_000] * 100 + [1000] * 1001, moves)

# There are thousands of changes, each of which has to find its members among thousands.
for votes in [None, 1]:
    check([at % 20 + 1 for at in range(6000)], [(at, votes, at + 3000) for at in range(3000)])
