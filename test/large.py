#!/usr/bin/env python3
"""Runs the built program on hundreds of members, and checks it with Python's own long integers."""
import random
from bisect import bisect_left
from collections import Counter
from math import comb

from helpers import FEDERATION, FEDERATION_DIGEST, MEETING, MEETING_CHANGES, MEETING_DIGEST
from helpers import digest, log_normal, printed_counts


def recount(weights, threshold, member):
    """Multiplies out the others' polynomial, in one integer with a field for each total."""
    width = len(weights)
    below_threshold = (1 << width * threshold) - 1
    product = 1
    for weight in weights[:member] + weights[member + 1:]:
        product = (product + (product << width * weight)) & below_threshold
    tipped = product >> width * max(threshold - weights[member], 0)
    return sum((tipped >> width * at) % (1 << width) for at in range(weights[member]))


def pair_halves(weights, threshold, member):
    """Counts from the sorted totals of each half of the others."""
    others = weights[:member] + weights[member + 1:]
    left, right = totals_of(others[::2]), sorted(totals_of(others[1::2]))
    least = threshold - weights[member]
    return sum(
        bisect_left(right, threshold - total) - bisect_left(right, least - total) for total in left
    )


def totals_of(weights):
    totals = [0]
    for weight in weights:
        totals += [total + weight for total in totals]
    return totals


def count_by_total(weights, threshold, member):
    """Counts the others' coalitions at each total that they have. It suits weights that repeat."""
    coalitions = Counter({0: 1})
    for weight in weights[:member] + weights[member + 1:]:
        coalitions += {total + weight: count for total, count in coalitions.items()}
    least = threshold - weights[member]
    return sum(count for total, count in coalitions.items() if least <= total < threshold)


def count_of_two_kinds(kinds, threshold, weight):
    """Counts by binomials, where the others are some members of each of two weights."""
    (first_weight, firsts), (second_weight, seconds) = kinds
    return sum(
        comb(firsts, a) * comb(seconds, b)
        for a in range(firsts + 1)
        for b in range(seconds + 1)
        if threshold - weight <= a * first_weight + b * second_weight < threshold
    )


# 400 members of mixed weights need three fifths, and then two merge and a third splits.
generator = random.Random(1)
weights = [generator.randint(1, 300) for _ in range(400)]
threshold = sum(weights) * 3 // 5
before, after = printed_counts(weights, threshold, *"--merge M1 M2 --split M3 1 new".split())
changed = [weights[0] + weights[1], weights[2] - 1] + weights[3:] + [1]
assert before[0] == recount(weights, threshold, 0)
assert after[-1] == recount(changed, threshold, len(changed) - 1)
assert [after] == printed_counts(changed, threshold)

# 600 members with over four million votes.
threshold = 2_100_000
[counts] = printed_counts([9973] * 250 + [5003] * 350, threshold)
heavy = count_of_two_kinds([(9973, 249), (5003, 350)], threshold, 9973)
light = count_of_two_kinds([(9973, 250), (5003, 349)], threshold, 5003)
assert counts == [heavy] * 250 + [light] * 350

# 3,000 members with a vote each, whose counts have 900 digits.
assert printed_counts([1] * 3000, 1501) == [[comb(2999, 1500)] * 3000]

# 34 members hold the most votes that there can be, and then two merge and a third splits. The
# thresholds are a majority, a tie, two thirds and each end.
weights = log_normal(34, 1 << 56)
changed = [weights[0] + weights[1], weights[2] - 12345] + weights[3:] + [12345]
for threshold in [(1 << 55) + 1, 1 << 55, (2 << 56) // 3, 1, 1 << 56]:
    tables = printed_counts(weights, threshold, *"--merge M1 M2 --split M3 12345 new".split())
    for members, counts in zip([weights, changed], tables, strict=True):
        for member in [0, 1, 17, 33]:
            assert counts[member] == pair_halves(members, threshold, member)

# So do the most members whose halves are paired, and an odd number, with weights that repeat.
for members, threshold in [(62, (1 << 55) + 1), (62, 1 << 55), (55, (2 << 56) // 3)]:
    weights = [(1 << 56) // members + at % 3 - 1 for at in range(members)]
    weights[-1] += (1 << 56) - sum(weights)
    [counts] = printed_counts(weights, threshold)
    assert counts == [count_by_total(weights, threshold, member) for member in range(members)]

# 63 members share a unit, and after the changes they're few enough to be paired. So neither count
# needs the table that would hold both, which no machine has room for.
unit, threshold = 10**12, 32 * 10**12
before, after = printed_counts([unit] * 63, threshold, *"--merge M1 M2 --defect M3 1 M4".split())
changed = [2 * unit, unit - 1, unit + 1] + [unit] * 59
assert before == [comb(62, 31)] * 63
assert after == [count_by_total(changed, threshold, member) for member in range(62)]

# A shareholders' meeting and a federation take Python too long for every run, so these are digests
# of their counts. They came from this program's first version, and slow/loads.py recounts them.
assert digest(printed_counts(MEETING, 6_000_001, *MEETING_CHANGES)) == MEETING_DIGEST
assert digest(printed_counts(FEDERATION, 165_000_001)) == FEDERATION_DIGEST
