#!/usr/bin/env python3
"""Checks the built program's vector code against a plain exhaustive search with exact fractions."""
import random
from collections import Counter
from fractions import Fraction
from itertools import combinations
from math import prod

from harness import report_for

FORTY = [
    8, 9, 10, 11, 12, 13, 14, 15, 16, 18, 20, 21, 23, 24, 25, 28, 30, 32, 35, 36,
    38, 40, 42, 45, 47, 48, 50, 53, 56, 59, 60, 64, 67, 72, 73, 80, 89, 96, 113, 127,
]
DAY = 86400


def smallest_error(box, ratio):
    """Tries every train, and returns the smallest error in turns of the motor."""
    errors = []
    for pairs in range(1, min(3, len(box) // 2) + 1):
        for chosen in combinations(range(len(box)), pairs):
            drivers = prod(box[at] for at in chosen)
            rest = [teeth for at, teeth in enumerate(box) if at not in chosen]
            aim, scale = drivers * ratio.numerator, ratio.denominator
            gap = min(abs(prod(driven) * scale - aim) for driven in combinations(rest, pairs))
            errors.append(Fraction(gap, drivers * scale))
    return min(errors)


def check(box, motor, period, motor_seconds, period_seconds):
    report = report_for(motor, period, *box, seconds=5)
    context = f"-m {motor} -p {period} {box}\n{report}"

    assert len(report.pairs) in (1, 2, 3), context
    assert not Counter(report.drivers + report.driven) - Counter(box), context

    drift = motor_seconds * Fraction(prod(report.driven), prod(report.drivers)) - period_seconds
    least = smallest_error(box, Fraction(period_seconds) / motor_seconds) * motor_seconds
    assert abs(drift) == least, context

    line = report.drift
    assert abs(report.drift_seconds - least) <= min(Fraction(1, 2000), least / 200), context
    assert ("slow" in line, "fast" in line) == (drift > 0, drift < 0), context
    assert ("exact" in line) == (drift == 0), context


check(FORTY, "1rph", "moon", 3600, Fraction("29.530589") * DAY)

rng = random.Random(1)
for _ in range(200):
    low, high = rng.choice([(1, 12), (8, 127), (1, 1625), (1600, 1625)])
    box = [rng.randint(low, high) for _ in range(rng.randint(2, 16))]
    motor = rng.randrange(1, 2 ** rng.randint(1, 63))
    near = motor * prod(rng.choices(box, k=3)) // prod(rng.choices(box, k=3))
    period = near if 0 < near < 2**63 and rng.random() < 0.8 else rng.randrange(1, 2**63)
    check(box, f"{motor}s", f"{period}s", motor, period)
