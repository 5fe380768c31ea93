"""What the scripts share: ways to run and measure the built program, a plain count to check it
against, and some large assemblies.
"""
import hashlib
import os
import random
import resource
import subprocess
from collections import Counter, namedtuple
from fractions import Fraction
from math import ceil, comb

# `output` includes any message, and `megabytes` is the most that the run held. `seconds` are those
# on all cores together, which unlike the clock's hardly depend on what else the machine is doing.
Run = namedtuple("Run", "exit_code output seconds megabytes")


def named(weights, prefix="M"):
    """Returns the input for members M1, M2 and so on."""
    return "".join(f"{prefix}{at + 1} {weight}\n" for at, weight in enumerate(weights))


def start(members, *options, cores=None, most_seconds=3600):
    """Starts the built program, and gives it all of its input."""
    program = subprocess.Popen(
        [os.environ["PROGRAM"], *options],
        stdin=subprocess.PIPE,
        stdout=subprocess.PIPE,
        stderr=subprocess.STDOUT,
        text=True,
        env=os.environ | ({"STET_CORES": str(cores)} if cores else {}),
        preexec_fn=lambda: resource.setrlimit(resource.RLIMIT_CPU, (ceil(most_seconds) + 1,) * 2),
    )
    program.stdin.write(members)
    program.stdin.close()
    return program


def measure(members, *options, **limits):
    """Runs the program to its end, however that turns out."""
    with start(members, *options, **limits) as program:
        output = program.stdout.read()
        _, status, usage = os.wait4(program.pid, 0)
        program.returncode = os.waitstatus_to_exitcode(status)
    return Run(program.returncode, output, usage.ru_utime + usage.ru_stime, usage.ru_maxrss / 1024)


def run(members, *options, most_seconds=3600):
    """The same for a run that has to succeed."""
    ran = measure(members, *options, most_seconds=most_seconds)
    assert ran.seconds <= most_seconds, f"{' '.join(options)[:60]} took over {most_seconds:.1f} s"
    assert ran.exit_code == 0, ran.output[-200:]
    return ran


def within_twice(seconds, members, *options):
    """Returns what a run prints, if it takes at most about twice as long as `seconds`."""
    return run(members, *options, most_seconds=2.5 * seconds + 1).output


def tables_in(output):
    """Returns the rows below each table's heading, as lists of words."""
    blocks = output.split("\n\n")[1::2]
    return [[line.split() for line in block.splitlines()[1:]] for block in blocks]


def printed_counts(weights, threshold, *options):
    """Returns the counts in each table that's printed, once its shares have been checked."""
    output = run(named(weights), "--threshold", str(threshold), *options).output
    tables = []
    for rows, count_column in zip(tables_in(output), [-2, -3]):
        counts = [int(row[count_column]) for row in rows]
        shares = [Fraction(row[count_column + 1]) for row in rows]
        total = sum(counts)
        assert shares == [Fraction(count, total) for count in counts]
        assert sum(shares) == 1
        tables.append(counts)
    return tables


def digest(value):
    """Stands for an output, or for some counts, that would be too long to write out."""
    return hashlib.sha256(str(value).encode()).hexdigest()[:16]


def count_under_rule(weights, member, threshold, min_members=0, min_blockers=0):
    """Counts the others' coalitions by their votes and members. It suits weights that repeat."""
    coalitions = Counter({(0, 0): 1})
    for weight, many in Counter(weights[:member] + weights[member + 1:]).items():
        earlier, coalitions = coalitions, Counter()
        for joining in range(many + 1):
            ways = comb(many, joining)
            for (votes, size), count in earlier.items():
                coalitions[votes + joining * weight, size + joining] += count * ways

    def wins(votes, size):
        return (votes >= threshold and size >= min_members) or len(weights) - size < min_blockers

    return sum(
        count
        for (votes, size), count in coalitions.items()
        if not wins(votes, size) and wins(votes + weights[member], size + 1)
    )


def log_normal(members, votes):
    """Returns a few large weights and many small ones, which add up to `votes`."""
    generator = random.Random(1)
    sizes = [generator.lognormvariate(0, 1) for _ in range(members)]
    total = sum(sizes)
    weights = [max(1, round(size / total * votes)) for size in sizes]
    weights[0] += votes - sum(weights)
    return weights


# A shareholders' meeting and a federation, with the digests of their `printed_counts`.
MEETING = log_normal(800, 12_000_000)
MEETING_CHANGES = "--merge M2 M3 --defect M4 100 M5 --split M6 77 new".split()
MEETING_DIGEST = "80d8a5d81ff1afa1"

FEDERATION = log_normal(51, 330_000_000)
FEDERATION_DIGEST = "fa18d50d1d874895"
