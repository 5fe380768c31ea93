#!/usr/bin/env python3
"""Runs the built program on large assemblies, and checks each brief table against the full one."""
import os
import random
import subprocess
from fractions import Fraction
from itertools import groupby, pairwise

from helpers import MEETING, MEETING_CHANGES, log_normal, run


def tenths_in(cell):
    return 0 if cell in ["powerless", "<0.1"] else Fraction(cell) * 10


def fair_totals(exact):
    """Returns each total that there can be, if equal power reads the same and more never less."""
    # Each state is the latest figure and the total so far.
    states = {(0, 0)}
    for share, equals in groupby(sorted(exact)):
        many = len(list(equals))
        states = {
            (figure, total + many * figure)
            for figure in {share // 1, -(-share // 1)}
            for latest, total in states
            if figure >= latest and total <= 2000
        }
    return {total for _, total in states}


def check_table(block, counts):
    *rows, last = [line.split()[-2:] for line in block.splitlines()[1:]]
    weights = [int(votes) for votes, _ in rows]
    figures = [tenths_in(cell) for _, cell in rows]
    total = sum(counts)
    exact = [Fraction(1000 * count, total) for count in counts]
    assert (int(last[0]), tenths_in(last[1])) == (sum(weights), sum(figures))
    for (_, cell), figure, share in zip(rows, figures, exact, strict=True):
        assert abs(figure - share) < 1
        assert cell != "0.0" and (cell == "powerless") == (share == 0)
    for measure in [weights, exact]:
        for (less, low), (more, high) in pairwise(sorted(zip(measure, figures))):
            assert less < more and low <= high or low == high
    assert sum(figures) == min(fair_totals(exact), key=lambda n: (abs(n - 1000), n))

    # The ticket's own rounding is followed unless it parts members with equal power.
    by_loss = [share // 1 for share in exact]
    queue = sorted(range(len(rows)), key=lambda at: (exact[at] % 1, exact[at]))
    for _ in range(1000 - sum(by_loss)):
        by_loss[queue.pop()] += 1
    if len(set(zip(exact, by_loss))) == len(set(exact)):
        assert figures == by_loss


def check(weights, threshold, *options):
    members = "".join(f"m{at} {weight}\n" for at, weight in enumerate(weights))
    command = [os.environ["PROGRAM"], "--brief", "--threshold", str(threshold), *options]
    output = subprocess.run(command, input=members, stdout=subprocess.PIPE, text=True, check=True)
    blocks = output.stdout.split("\n\n")[1::2]
    for block, counts in zip(blocks, run(weights, threshold, *options), strict=True):
        check_table(block, counts)


check(MEETING, 6_000_001, *MEETING_CHANGES)
check(log_normal(34, 1 << 56), "2/3", "--merge", "m0", "m1")
check(log_normal(190, 20_000), "85%", "--min-members", "3/5", "--split", "m0", "1", "new")

# Most of these shares are under a tenth, and then all of them are.
check(list(range(1, 1201)), "1/2+")
check([1] * 3000, "1/2+", "--defect", "m0", "1", "m1")

# Many of these members have equal votes.
generator = random.Random(1)
for _ in range(100):
    most = generator.choice([3, 10, 60])
    check([generator.randint(1, most) for _ in range(generator.randint(2, 190))], "1/2+")
