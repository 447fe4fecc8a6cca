#!/usr/bin/env python3
"""Gives the built program times that are nearly as long as one argument can be."""
import os
import subprocess
from math import isqrt


def run(motor, period):
    command = [os.environ["PROGRAM"], "-m", motor, "-p", period, "10", "20"]
    try:
        return subprocess.run(command, capture_output=True, text=True, timeout=30)
    except subprocess.TimeoutExpired:
        raise SystemExit(f"no answer in 30 s for a period that starts {period[:40]}") from None


# The denominator of this sum grows with every amount.
primes = [n for n in range(2, 150_000) if all(n % d for d in range(2, isqrt(n) + 1))]
refused = run("1s", "".join(f"1/{prime}s" for prime in primes))
assert refused.returncode == 2 and "would overflow" in refused.stderr, refused.stderr
