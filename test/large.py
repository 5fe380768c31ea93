#!/usr/bin/env python3
"""Runs the built program on hundreds of members, and checks it with Python's own long integers."""
import hashlib
import os
import random
import subprocess
from bisect import bisect_left
from collections import Counter
from fractions import Fraction
from math import comb


def run(weights, threshold, *changes):
    """Returns the counts in each table that's printed, once its shares have been checked."""
    members = "".join(f"m{at} {weight}\n" for at, weight in enumerate(weights))
    command = [os.environ["PROGRAM"], "--threshold", str(threshold), *changes]
    output = subprocess.run(command, input=members, stdout=subprocess.PIPE, text=True, check=True)
    tables = []
    for block, count_column in zip(output.stdout.split("\n\n")[1::2], [-2, -3]):
        rows = [line.split() for line in block.splitlines()[1:]]
        counts = [int(row[count_column]) for row in rows]
        shares = [Fraction(row[count_column + 1]) for row in rows]
        total = sum(counts)
        assert shares == [Fraction(count, total) for count in counts]
        assert sum(shares) == 1
        tables.append(counts)
    return tables


def recount(weights, threshold, member):
    """Multiplies out the others' polynomial, in one integer with a field for each total."""
    width = len(weights)
    below_threshold = (1 << width * threshold) - 1
    product = 1
    for weight in weights[:member] + weights[member + 1:]:
        product = (product + (product << width * weight)) & below_threshold
    tipped = product >> width * max(threshold - weights[member], 0)
    return sum((tipped >> width * at) % (1 << width) for at in range(weights[member]))


def pair_halves(weights, threshold, member):
    """Counts from the sorted totals of each half of the others."""
    others = weights[:member] + weights[member + 1:]
    left, right = totals_of(others[::2]), sorted(totals_of(others[1::2]))
    least = threshold - weights[member]
    return sum(
        bisect_left(right, threshold - total) - bisect_left(right, least - total) for total in left
    )


def totals_of(weights):
    totals = [0]
    for weight in weights:
        totals += [total + weight for total in totals]
    return totals


def count_by_total(weights, threshold, member):
    """Counts the others' coalitions at each total that they have. It suits weights that repeat."""
    coalitions = Counter({0: 1})
    for weight in weights[:member] + weights[member + 1:]:
        coalitions += {total + weight: count for total, count in coalitions.items()}
    least = threshold - weights[member]
    return sum(count for total, count in coalitions.items() if least <= total < threshold)


def count_of_two_kinds(kinds, threshold, weight):
    """Counts by binomials, where the others are some members of each of two weights."""
    (first_weight, firsts), (second_weight, seconds) = kinds
    return sum(
        comb(firsts, a) * comb(seconds, b)
        for a in range(firsts + 1)
        for b in range(seconds + 1)
        if threshold - weight <= a * first_weight + b * second_weight < threshold
    )


def log_normal(members, votes):
    """Returns a few large weights and many small ones, which add up to `votes`."""
    generator = random.Random(1)
    sizes = [generator.lognormvariate(0, 1) for _ in range(members)]
    total = sum(sizes)
    weights = [max(1, round(size / total * votes)) for size in sizes]
    weights[0] += votes - sum(weights)
    return weights


def digest(tables):
    return hashlib.sha256(repr(tables).encode()).hexdigest()[:16]


# 400 members of mixed weights need three fifths, and then two merge and a third splits.
generator = random.Random(1)
weights = [generator.randint(1, 300) for _ in range(400)]
threshold = sum(weights) * 3 // 5
before, after = run(weights, threshold, "--merge", "m0", "m1", "--split", "m2", "1", "new")
changed = [weights[0] + weights[1], weights[2] - 1] + weights[3:] + [1]
assert before[0] == recount(weights, threshold, 0)
assert after[-1] == recount(changed, threshold, len(changed) - 1)
assert [after] == run(changed, threshold)

# 600 members with over four million votes.
threshold = 2_100_000
[counts] = run([9973] * 250 + [5003] * 350, threshold)
heavy = count_of_two_kinds([(9973, 249), (5003, 350)], threshold, 9973)
light = count_of_two_kinds([(9973, 250), (5003, 349)], threshold, 5003)
assert counts == [heavy] * 250 + [light] * 350

# 3,000 members with a vote each, whose counts have 900 digits.
assert run([1] * 3000, 1501) == [[comb(2999, 1500)] * 3000]

# 34 members hold the most votes that there can be, and then two merge and a third splits. The
# thresholds are a majority, a tie, two thirds and each end.
weights = log_normal(34, 1 << 56)
changed = [weights[0] + weights[1], weights[2] - 12345] + weights[3:] + [12345]
for threshold in [(1 << 55) + 1, 1 << 55, (2 << 56) // 3, 1, 1 << 56]:
    tables = run(weights, threshold, "--merge", "m0", "m1", "--split", "m2", "12345", "new")
    for members, counts in zip([weights, changed], tables, strict=True):
        for member in [0, 1, 17, 33]:
            assert counts[member] == pair_halves(members, threshold, member)

# So do the most members whose halves are paired, and an odd number, with weights that repeat.
for members, threshold in [(62, (1 << 55) + 1), (62, 1 << 55), (55, (2 << 56) // 3)]:
    weights = [(1 << 56) // members + at % 3 - 1 for at in range(members)]
    weights[-1] += (1 << 56) - sum(weights)
    [counts] = run(weights, threshold)
    assert counts == [count_by_total(weights, threshold, member) for member in range(members)]

# Python would take too long over a shareholders' meeting and a federation. Their digests come from
# this program's first version, which held the counts as digits and paired halves for each member.
changes = "--merge m1 m2 --defect m3 100 m4 --split m5 77 new".split()
assert digest(run(log_normal(800, 12_000_000), 6_000_001, *changes)) == "80d8a5d81ff1afa1"
states = log_normal(51, 330_000_000)
assert digest(run(states, 165_000_001)) == "fa18d50d1d874895"
