#!/usr/bin/env python3
"""Gives the built program times that are nearly as long as one argument can be."""
import random
from math import isqrt

from harness import report_for, run

# The denominator of this sum grows with every amount.
primes = [n for n in range(2, 150_000) if all(n % d for d in range(2, isqrt(n) + 1))]
refused = run("1s", "".join(f"1/{prime}s" for prime in primes), 10, 20, seconds=30)
assert refused.returncode == 2 and "would overflow" in refused.stderr, refused.stderr

rng = random.Random(1)


def number(digits):
    return "".join(rng.choices("123456789", k=digits))


# Each way to write an amount, with about this many digits.
FORMS = [
    lambda digits: f"{number(digits // 2)}/{number(digits // 2)}",
    lambda digits: f"0.{number(digits)}",
    lambda digits: f"0.{'0' * digits}1",
    number,
]


def amounts(forms, digits, length):
    """Returns amounts with this many digits each, and about this many characters in all."""
    units = ["s", "m", "h", "d", "w", "moon"]
    count = 1 + length // (digits + 4)
    return [rng.choice(forms)(digits) + rng.choice(units) for _ in range(count)]


# However a long time is made up, it's read exactly and soon: twice its amounts take twice as long.
for forms in [[form] for form in FORMS] + [FORMS]:
    for first, then in [(12, 12), (25_000, 2), (300, 5000)]:
        turn = amounts(forms, first, 25_000) + amounts(forms, then, 25_000)
        twice = turn + rng.sample(turn, len(turn))
        report = report_for("".join(turn), "".join(twice), 10, 20, seconds=30)
        assert report.ratio == (2, 1) and "is exact" in report.drift, report[:200]
