#!/usr/bin/env python3
"""Runs the built program under limits on memory, and measures how much it really takes."""
import re

from helpers import digest, measure, named

# The limit is on the table alone, so this is for all the rest. It's too little to hide a plane.
OTHER_MEGABYTES = 25


def run_within(megabytes, weights, *options, cores=4):
    return measure(named(weights), *options, "--memory", str(megabytes), cores=cores)


def check_limits(weights, *options):
    """Tries the least limit that's asked for, and others that have room for more cores."""
    unlimited = run_within(1 << 30, weights, *options)
    assert unlimited.exit_code == 0
    least = int(re.search(r"--memory (\d+)", run_within(1, weights, *options).output)[1])
    assert least > 2 * OTHER_MEGABYTES

    refused = run_within(least - 1, weights, *options)
    assert refused.exit_code == 4 and refused.megabytes < OTHER_MEGABYTES, refused.megabytes

    limits = [least, 2 * least - 2, 2 * least, 3 * least]
    for limit, cores in [(limit, 4) for limit in limits] + [(3 * least, 1)]:
        ran = run_within(limit, weights, *options, cores=cores)
        assert (ran.exit_code, ran.output) == (0, unlimited.output)
        held = ran.megabytes
        assert held < min(limit, cores * least) + OTHER_MEGABYTES, (limit, cores, held)


# One core's plane fits in this limit. The digest is of the whole output that's expected.
rising = [1_000_001 + at for at in range(64)]
ran = run_within(100, rising)
assert ran.exit_code == 0 and digest(ran.output) == "422356f0c201b270"

check_limits(rising)
check_limits(rising, "--merge", "M1", "M2", "--split", "M3", "7", "New")

# These votes come in threes before the changes and in twos after them, so each has its own table.
check_limits([3, 3] + [3_000_000] * 61, "--merge", "M1", "M2", "--defect", "M3", "2", "M4")

# A table by members has a row for each. This has 8, and the one after the change has 9.
stepped = [1 + 24_000 * at for at in range(66)]
check_limits(stepped, "-t", "3000000", "--min-members", "8/66", "--split", "M3", "7", "New")
