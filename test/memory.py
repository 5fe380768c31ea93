#!/usr/bin/env python3
"""Runs the built program under limits on memory, and measures how much it really takes."""
import hashlib
import os
import re
import subprocess
import tempfile

# The limit is on the table alone, so this is for all the rest. It's too little to hide a plane.
OTHER_MEGABYTES = 25


def measure(weights, *options, cores=4):
    """Returns the exit code, all that was printed, and the most megabytes that the run held."""
    with tempfile.TemporaryFile("w+") as members, tempfile.TemporaryFile("w+") as printed:
        members.write("".join(f"M{at + 1} {weight}\n" for at, weight in enumerate(weights)))
        members.seek(0)
        program = subprocess.Popen(
            [os.environ["PROGRAM"], *options],
            stdin=members,
            stdout=printed,
            stderr=printed,
            env={**os.environ, "STET_CORES": str(cores)},
        )
        _, status, usage = os.wait4(program.pid, 0)
        program.returncode = os.waitstatus_to_exitcode(status)
        printed.seek(0)
        return program.returncode, printed.read(), usage.ru_maxrss / 1024


def check_limits(weights, *changes):
    """Tries the least limit that's asked for, and others that have room for more cores."""
    code, unlimited, _ = measure(weights, *changes, "--memory", str(1 << 30))
    assert code == 0
    least = int(re.search(r"--memory (\d+)", measure(weights, *changes, "--memory", "1")[1])[1])
    assert least > 2 * OTHER_MEGABYTES

    code, _, held = measure(weights, *changes, "--memory", str(least - 1))
    assert code == 4 and held < OTHER_MEGABYTES, held

    limits = [least, 2 * least - 2, 2 * least, 3 * least]
    for limit, cores in [(limit, 4) for limit in limits] + [(3 * least, 1)]:
        code, output, held = measure(weights, *changes, "--memory", str(limit), cores=cores)
        assert (code, output) == (0, unlimited)
        assert held < min(limit, cores * least) + OTHER_MEGABYTES, (limit, cores, held)


# The owner gave this run's output, of which this is the digest.
rising = [1_000_001 + at for at in range(64)]
code, output, _ = measure(rising, "--memory", "100")
assert code == 0 and hashlib.sha256(output.encode()).hexdigest()[:16] == "422356f0c201b270"

check_limits(rising)
check_limits(rising, "--merge", "M1", "M2", "--split", "M3", "7", "New")

# These votes come in threes before the changes and in twos after them, so each has its own table.
check_limits([3, 3] + [3_000_000] * 61, "--merge", "M1", "M2", "--defect", "M3", "2", "M4")

# A table by members has a row for each. This has 8, and the one after the change has 9.
stepped = [1 + 24_000 * at for at in range(66)]
check_limits(stepped, "-t", "3000000", "--min-members", "8/66", "--split", "M3", "7", "New")
