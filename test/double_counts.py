#!/usr/bin/env python3
"""Checks the built program's counts for large double majorities with Python's own integers."""
from helpers import count_under_rule, digest, log_normal, named, printed_counts, run


def check(weights, threshold, min_members, min_blockers):
    options = ["--min-members", str(min_members), "--min-blockers", str(min_blockers)]
    [counts] = printed_counts(weights, threshold, *options)
    rule = (threshold, min_members, min_blockers)
    expected = {
        weight: count_under_rule(weights, weights.index(weight), *rule) for weight in set(weights)
    }
    assert counts == [expected[weight] for weight in weights]


# 80 members have all three options. The digest is of the whole output that's expected.
members = named([at * at % 23 for at in range(1, 81)])
ran = run(members, *"-t 60% --min-members 3/5 --min-blockers 30".split())
assert digest(ran.output) == "522f04ef3bdba8fe"

# 190 members with 5 million votes amend the IMF's articles.
weights = [825_001] + [200_003] * 9 + [30_011] * 60 + [4785] * 119
weights.append(5_000_000 - sum(weights))
[counts] = printed_counts(weights, "85%", "--min-members", "3/5")
for member in [0, 1, 10, 70, 189]:
    assert counts[member] == count_under_rule(weights, member, 4_250_000, min_members=114)

# 600 members have counts of many primes, and tables of those inside, of those outside, or of both.
weights = [7] * 100 + [1] * 499 + [0]
for rule in [(250, 130, 440), (900, 450, 140), (500, 200, 200)]:
    check(weights, *rule)

# 40 members with nearly the most votes that there can be are paired, in many windows. Then so are
# 30, among 300 that have none.
weights = [(1 << 56) // 61 * (1 + at % 2) + at % 3 for at in range(40)]
check(weights, sum(weights) // 2, 19, 17)
check(weights[:30] + [0] * 300, sum(weights) // 3, 170, 150)

# Pairing and a grid agree, on votes that are scaled up too far for a grid and then nudged.
weights = log_normal(40, 20_000)
scaled = [(weight << 40) + at for at, weight in enumerate(weights)]
options = ["--min-members", "55%", "--min-blockers", "12", "--merge", "M1", "M2"]
assert printed_counts(scaled, 13_000 << 40, *options) == printed_counts(weights, 13_000, *options)
