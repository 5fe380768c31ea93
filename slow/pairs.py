#!/usr/bin/env python3
"""Pairs the most members that a double majority can, with nearly the most votes.

That takes about a minute. Run it as `PROGRAM=./power slow/pairs.py`.
"""
import sys
from pathlib import Path

sys.path.append(str(Path(__file__).parent.parent / "test"))
from helpers import count_under_rule, printed_counts

weights = [(1 << 56) // 94 * (1 + at % 2) + at % 3 for at in range(62)] + [0]
threshold = sum(weights) // 2
[counts] = printed_counts(weights, threshold, "--min-members", "32")
assert counts == [count_under_rule(weights, member, threshold, 32) for member in range(63)]
