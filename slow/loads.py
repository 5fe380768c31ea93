#!/usr/bin/env python3
"""Recounts the two loads that test/large.py knows only by their digests.

It finds the low 31 bits of every count, from a plain table with no primes and no halves. That takes
about a minute and 4 GB. Run it as `PROGRAM=./power slow/loads.py`.
"""
import sys
from array import array
from itertools import accumulate
from pathlib import Path

sys.path.append(str(Path(__file__).parent.parent / "test"))
from helpers import FEDERATION, FEDERATION_DIGEST, MEETING, MEETING_CHANGES, MEETING_DIGEST
from helpers import digest, printed_counts

MODULUS = 1 << 31


def coalitions_by_total(weights, threshold):
    """Multiplies out the polynomial in one integer. Each field's top bit catches its carry."""
    fields = int.from_bytes((MODULUS - 1).to_bytes(4, "little") * threshold, "little")
    product = 1
    for weight in sorted(weights):
        product = (product + (product << 32 * weight)) & fields
    return array("I", product.to_bytes(4 * threshold, "little"))


def recount(weights, threshold):
    """Dividing by 1 + x^w adds up every w-th running total, with alternating signs."""
    so_far = array("Q", accumulate(coalitions_by_total(weights, threshold)))
    return [
        (2 * (sum(so_far[::-2 * w]) - sum(so_far[-1 - w::-2 * w])) - so_far[-1]) % MODULUS
        for w in weights
    ]


def low_bits(counts):
    return [count % MODULUS for count in counts]


before, after = printed_counts(MEETING, 6_000_001, *MEETING_CHANGES)
m1, m2, m3, m4, m5, m6, *rest = MEETING
assert low_bits(before) == recount(MEETING, 6_000_001)
assert low_bits(after) == recount([m1, m2 + m3, m4 - 100, m5 + 100, m6 - 77, *rest, 77], 6_000_001)
assert digest([before, after]) == MEETING_DIGEST

[counts] = printed_counts(FEDERATION, 165_000_001)
assert low_bits(counts) == recount(FEDERATION, 165_000_001)
assert digest([counts]) == FEDERATION_DIGEST
