#!/usr/bin/env python3
"""Times the built program on stocks of round sizes in several pitches, where most trains tie."""
import random
from bisect import bisect_right
from fractions import Fraction
from itertools import combinations_with_replacement
from math import prod

from harness import report_for, times_for

ROUND = [teeth for teeth in range(8, 501) if 210**9 % teeth == 0]  # no prime factor above 7
COMMON = [teeth for teeth in ROUND if 10 <= teeth <= 120 and teeth not in (27, 49, 81, 98)]


def report_for_stock(drawers, motor, period, seconds, first_pitch=1):
    """The limit is on processor time, as other scripts run beside this one."""
    with open("stock.txt", "w") as file:
        for number, sizes in enumerate(drawers, first_pitch):
            print(f"@p{number}", *sizes, file=file)
    return report_for(motor, period, "-b", "stock.txt", cpu_seconds=seconds)


HALF_SPEED = """\
Pair 1  10-tooth gear on the motor drives 20-tooth gear on the ornament (pitch p1)
Ratio   2:1 (motor turns to ornament turns)
Wanted  1d per turn
Actual  1d 3.456s per turn
Drift   3.456s slow per turn (0.004%)
"""
assert report_for_stock([COMMON] * 20, "0.08333rph", "1d", 10) == HALF_SPEED

WEEK_TO_MOON = """\
Pair 1  32-tooth gear on the motor drives 135-tooth gear on the ornament (pitch p0)
Ratio   135:32 (motor turns to ornament turns)
Wanted  29d 12h 44m 2.89s per turn
Actual  29d 12h 45m per turn
Drift   57.11s slow per turn (0.00224%)
"""
for pitches in (4, 8):
    assert report_for_stock([ROUND] * pitches, "1w", "moon", 10, first_pitch=0) == WEEK_TO_MOON

HALF_DAY_TO_MOON = """\
Pair 1  8-tooth gear on the motor drives 60-tooth gear on shaft 1 (pitch p0)
Pair 2  8-tooth gear on shaft 1 drives 63-tooth gear on the ornament (pitch p1)
Ratio   945:16 (motor turns to ornament turns)
Wanted  29d 12h 44m 2.89s per turn
Actual  29d 12h 45m per turn
Drift   57.11s slow per turn (0.00224%)
"""
assert report_for_stock([ROUND] * 8, "12h", "moon", 10, first_pitch=0) == HALF_DAY_TO_MOON

# The common sizes that each of 18 pitches lacks.
MISSING = [
    [24, 25, 28, 36, 50, 56, 70, 75, 90],
    [12, 15, 21, 35, 36, 40, 42, 84, 105],
    [14, 15, 21, 35, 36, 64, 75, 96, 108],
    [16, 20, 28, 40, 50, 56, 84, 108, 120],
    [10, 20, 24, 28, 35, 36, 42, 48, 112],
    [10, 28, 32, 45, 50, 60, 84, 90, 100],
    [20, 21, 36, 50, 56, 70, 75, 84, 100],
    [12, 14, 15, 21, 35, 70, 72, 80, 120],
    [12, 15, 21, 36, 45, 54, 90, 108, 112],
    [10, 14, 24, 50, 63, 84, 96, 100, 120],
    [21, 32, 36, 48, 80, 84, 96, 105, 108],
    [12, 18, 21, 24, 35, 36, 42, 54, 112],
    [14, 18, 20, 30, 32, 36, 42, 75, 100],
    [20, 28, 30, 35, 48, 54, 72, 75, 96],
    [14, 18, 40, 50, 54, 70, 75, 80, 112],
    [12, 15, 20, 28, 36, 45, 96, 105, 108],
    [18, 20, 24, 42, 50, 54, 60, 80, 100],
    [21, 35, 36, 40, 42, 60, 64, 100, 105],
]
uneven = [[teeth for teeth in COMMON if teeth not in missing] for missing in MISSING]
assert report_for_stock(uneven, "0.08333rph", "1d", 10) == HALF_SPEED

rng = random.Random(1)


def any_stock(sizes):
    """Returns 400 gears, in pitches that each hold all of these sizes or else a share of them."""
    in_each = int(len(sizes) * rng.choice([1, 0.75, 0.5, 0.25]))
    return [rng.sample(sizes, min(in_each, left)) for left in range(400, 1, -in_each)]


def any_ratio(drawers, pairs):
    """Returns the ratio of a train that the stock can build."""
    chosen = [rng.sample(sizes, 2) for sizes in rng.sample(drawers, pairs)]
    return prod(Fraction(driven, driver) for driver, driven in chosen)


def next_ratio(sizes, ratio):
    """Returns the next ratio above this one that three pairs of these sizes could have."""
    products = sorted({prod(side) for side in combinations_with_replacement(sizes, 3)})
    above = ((bisect_right(products, drivers * ratio), drivers) for drivers in products)
    return min(Fraction(products[at], drivers) for at, drivers in above if at < len(products))


# However many trains tie, a run takes about as long as listing the sides. With half the gears,
# that's an eighth of the time. A tie may be lost on pairs or on teeth, and may be with trains that
# are exact, just off, or as far off on the other side.
for sizes in [COMMON, ROUND, [teeth for teeth in ROUND if 30**9 % teeth == 0], range(10, 201, 5)]:
    for pairs in (1, 2, 3):
        drawers = any_stock(sizes)
        ratio = any_ratio(drawers, pairs)
        hair = Fraction(rng.choice([-1, 1]), 10 ** rng.randint(5, 11))
        for wanted in (ratio, ratio * (1 + hair), (ratio + next_ratio(sizes, ratio)) / 2):
            report = report_for_stock(drawers, *times_for(wanted), 3)
            shown = Fraction(*report.ratio)
            assert abs(shown - wanted) <= abs(ratio - wanted), f"{wanted}\n{report}"
