#!/usr/bin/env python3
"""Runs the built program on so many members that their counts need the 32-bit primes."""
import re
import sys
from fractions import Fraction
from math import comb

from helpers import named, start

sys.set_int_max_str_digits(0)

# All the primes that fit in 16 bits aren't trusted with more than 45,000 bits.
small, large, threshold = 45_020, 3, 22_515
small_count = sum(comb(large, n) * comb(small - 1, threshold - 1 - 2 * n) for n in range(large + 1))
large_count = sum(
    comb(large - 1, n) * comb(small, threshold - short - 2 * n)
    for n in range(large)
    for short in [1, 2]
)
assert small_count.bit_length() > 45_000

total = small * small_count + large * large_count
expected = {
    votes: [str(count), str(Fraction(count, total))]
    for votes, count in [("1", small_count), ("2", large_count)]
}

# The output is over 600 MB, so it's read a row at a time.
weights = [1] * small + [2] * large
with start(named(weights), "--threshold", str(threshold)) as program:
    rows = (line.split() for line in program.stdout if re.match(r"M\d", line))
    for weight, row in zip(weights, rows, strict=True):
        assert row[-2:] == expected[str(weight)]

assert program.returncode == 0
