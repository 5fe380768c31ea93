#!/usr/bin/env python3
"""Checks that changes take at most about twice as long as fresh runs before and after them."""
from helpers import named, text_digest, timed, within_twice

# 200 small members pool their votes. The owner gave this run's output, of which this is the digest.
big = named([at + 10_000_000 // at for at in range(1, 71)], "big")
small = [at % 20 + 1 for at in range(1, 201)]
before, after = big + named(small, "small"), big + named([sum(small)] + [0] * 199, "small")
pooling = " ".join(f"--defect small{at + 1} {small[at]} small1" for at in range(1, 200)).split()
fresh = timed(before)[1] + timed(after)[1]
assert text_digest(within_twice(fresh, before, "--brief", *pooling)) == "238c061b6f884918"
