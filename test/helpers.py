"""What the scripts share: running the built program, and the two loads that it was tuned for."""
import hashlib
import os
import random
import resource
import subprocess
from collections import Counter
from fractions import Fraction
from math import ceil, comb


def run(weights, threshold, *changes):
    """Returns the counts in each table that's printed, once its shares have been checked."""
    members = "".join(f"m{at} {weight}\n" for at, weight in enumerate(weights))
    command = [os.environ["PROGRAM"], "--threshold", str(threshold), *changes]
    output = subprocess.run(command, input=members, stdout=subprocess.PIPE, text=True, check=True)
    tables = []
    for block, count_column in zip(output.stdout.split("\n\n")[1::2], [-2, -3]):
        rows = [line.split() for line in block.splitlines()[1:]]
        counts = [int(row[count_column]) for row in rows]
        shares = [Fraction(row[count_column + 1]) for row in rows]
        total = sum(counts)
        assert shares == [Fraction(count, total) for count in counts]
        assert sum(shares) == 1
        tables.append(counts)
    return tables


def named(weights, prefix="m"):
    return "".join(f"{prefix}{at + 1} {weight}\n" for at, weight in enumerate(weights))


def timed(members, *options, limit=3600):
    """Returns what a run prints, and the seconds that it takes on all cores together.

    Unlike the time on the clock, those hardly depend on what else the machine is doing.
    """
    start = sum(resource.getrusage(resource.RUSAGE_CHILDREN)[:2])
    ran = subprocess.run(
        [os.environ["PROGRAM"], *options],
        input=members,
        stdout=subprocess.PIPE,
        text=True,
        preexec_fn=lambda: resource.setrlimit(resource.RLIMIT_CPU, (ceil(limit) + 1,) * 2),
    )
    seconds = sum(resource.getrusage(resource.RUSAGE_CHILDREN)[:2]) - start
    assert seconds <= limit, f"{' '.join(options)[:60]} took over {limit:.1f} s"
    assert ran.returncode == 0
    return ran.stdout, seconds


def within_twice(seconds, members, *options):
    """Returns what a run prints, if it takes at most about twice as long as `seconds`."""
    return timed(members, *options, limit=2.5 * seconds + 1)[0]


def text_digest(output):
    return hashlib.sha256(output.encode()).hexdigest()[:16]


def count_under_rule(weights, member, threshold, min_members=0, min_blockers=0):
    """Counts the others' coalitions by their votes and members. It suits weights that repeat."""
    coalitions = Counter({(0, 0): 1})
    for weight, many in Counter(weights[:member] + weights[member + 1:]).items():
        earlier, coalitions = coalitions, Counter()
        for joining in range(many + 1):
            ways = comb(many, joining)
            for (votes, size), count in earlier.items():
                coalitions[votes + joining * weight, size + joining] += count * ways

    def wins(votes, size):
        return (votes >= threshold and size >= min_members) or len(weights) - size < min_blockers

    return sum(
        count
        for (votes, size), count in coalitions.items()
        if not wins(votes, size) and wins(votes + weights[member], size + 1)
    )


def log_normal(members, votes):
    """Returns a few large weights and many small ones, which add up to `votes`."""
    generator = random.Random(1)
    sizes = [generator.lognormvariate(0, 1) for _ in range(members)]
    total = sum(sizes)
    weights = [max(1, round(size / total * votes)) for size in sizes]
    weights[0] += votes - sum(weights)
    return weights


def digest(tables):
    return hashlib.sha256(repr(tables).encode()).hexdigest()[:16]


MEETING = log_normal(800, 12_000_000)
MEETING_CHANGES = "--merge m1 m2 --defect m3 100 m4 --split m5 77 new".split()
MEETING_DIGEST = "80d8a5d81ff1afa1"

FEDERATION = log_normal(51, 330_000_000)
FEDERATION_DIGEST = "fa18d50d1d874895"
