#!/usr/bin/env python3
"""Runs the built program on large assemblies, and checks each brief table against the full one."""
import random
from fractions import Fraction
from itertools import groupby, pairwise

from helpers import MEETING, MEETING_CHANGES, log_normal, named, printed_counts, run, tables_in


def tenths_in(cell):
    return 0 if cell in ["powerless", "<0.1"] else Fraction(cell) * 10


def fair_totals(exact):
    """Returns each total that there can be, if equal power reads the same and more never less."""
    # Each state is the latest figure and the total so far.
    states = {(0, 0)}
    for share, equals in groupby(sorted(exact)):
        many = len(list(equals))
        states = {
            (figure, total + many * figure)
            for figure in {share // 1, -(-share // 1)}
            for latest, total in states
            if figure >= latest and total <= 2000
        }
    return {total for _, total in states}


def check_table(table, counts):
    *rows, last = [row[-2:] for row in table]
    weights = [int(votes) for votes, _ in rows]
    figures = [tenths_in(cell) for _, cell in rows]
    total = sum(counts)
    exact = [Fraction(1000 * count, total) for count in counts]
    assert (int(last[0]), tenths_in(last[1])) == (sum(weights), sum(figures))
    for (_, cell), figure, share in zip(rows, figures, exact, strict=True):
        assert abs(figure - share) < 1
        assert cell != "0.0" and (cell == "powerless") == (share == 0)
    for measure in [weights, exact]:
        for (less, low), (more, high) in pairwise(sorted(zip(measure, figures))):
            assert less < more and low <= high or low == high
    assert sum(figures) == min(fair_totals(exact), key=lambda n: (abs(n - 1000), n))

    # The missing tenths go to those that lost most, unless that parts members with equal power.
    by_loss = [share // 1 for share in exact]
    queue = sorted(range(len(rows)), key=lambda at: (exact[at] % 1, exact[at]))
    for _ in range(1000 - sum(by_loss)):
        by_loss[queue.pop()] += 1
    if len(set(zip(exact, by_loss))) == len(set(exact)):
        assert figures == by_loss


def check(weights, threshold, *options):
    output = run(named(weights), "--brief", "--threshold", str(threshold), *options).output
    tables = tables_in(output)
    for table, counts in zip(tables, printed_counts(weights, threshold, *options), strict=True):
        check_table(table, counts)


check(MEETING, 6_000_001, *MEETING_CHANGES)
check(log_normal(34, 1 << 56), "2/3", "--merge", "M1", "M2")
check(log_normal(190, 20_000), "85%", "--min-members", "3/5", "--split", "M1", "1", "new")

# Most of these shares are under a tenth, and then all of them are.
check(list(range(1, 1201)), "1/2+")
check([1] * 3000, "1/2+", "--defect", "M1", "1", "M2")

# Many of these members have equal votes.
generator = random.Random(1)
for _ in range(100):
    most = generator.choice([3, 10, 60])
    check([generator.randint(1, most) for _ in range(generator.randint(2, 190))], "1/2+")
