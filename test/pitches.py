#!/usr/bin/env python3
"""Checks the built program on boxes of several pitches, against a plain search of their pairs.

It also checks that boxes of 40 and 200 gears are answered in time, however they're divided.
"""
from bisect import bisect_left
from collections import Counter
from fractions import Fraction
from itertools import combinations, permutations
from math import prod

from boxes import any_small_case, report_for_box, rng, used_by, word


def owns(box, pairs):
    return not used_by(pairs) - Counter(box)


def error(pairs, ratio):
    return abs(Fraction(prod(pair[1] for pair in pairs), prod(pair[0] for pair in pairs)) - ratio)


def meshing(box):
    return [(a, b, pitch) for (a, pitch), (b, other) in permutations(box, 2) if pitch == other]


def plain_winner(box, ratio):
    def rank(pairs):
        drivers, driven, pitches = zip(*pairs)
        ties = len(pairs), sum(drivers + driven), drivers, sorted(driven)
        return error(pairs, ratio), ties, driven, pitches

    pairs = sorted(meshing(box))
    trains = (list(train) for size in (1, 2, 3) for train in combinations(pairs, size))
    return min((train for train in trains if owns(box, train)), key=rank)


def smallest_error(box, ratio):
    """Completes each train of up to two pairs with the nearest pair on each side that's free."""
    pairs = sorted(meshing(box), key=lambda pair: Fraction(pair[1], pair[0]))
    ratios = [Fraction(driven, driver) for driver, driven, _ in pairs]
    errors = []
    for start in (start for size in (0, 1, 2) for start in combinations(pairs, size)):
        if not owns(box, start):
            continue
        at = bisect_left(ratios, ratio / prod(Fraction(b, a) for a, b, _ in start))
        for side in (pairs[at:], reversed(pairs[:at])):
            last = next((pair for pair in side if owns(box, [*start, pair])), None)
            if last:
                errors.append(error([*start, last], ratio))
    return min(errors)


for _ in range(200):
    box, ratio = any_small_case()
    report = report_for_box(box, ratio)
    assert report.pairs == plain_winner(box, ratio), f"{box} {ratio}\n{report}"
    counts = Counter(pitch for _, pitch in box)
    alone = [word(*gear) for gear in sorted(box, key=lambda gear: gear[1]) if counts[gear[1]] == 1]
    assert report.alone == alone, f"{box}\n{report}"

RATIOS = [Fraction(text) for text in ["708.734136", "1.00000001", "2.0000000001", "1/50000"]]


def divided(gears, pitches):
    """Returns a box whose pitches share their sizes, and one where few near trains can mesh."""
    mixed = [(rng.randint(8, 127), f"p{at % pitches}") for at in range(gears)]
    drawers = [at * pitches // gears for at in range(gears)]
    apart = [(8 + at + 600 * drawer // pitches, f"p{drawer}") for at, drawer in enumerate(drawers)]
    return mixed, apart


# However a box is divided, it's answered within the time limit, and its order doesn't matter.
for gears, pitches in [(40, count) for count in range(1, 40)] + [(200, 3), (200, 100)]:
    for box in divided(gears, pitches):
        for ratio in RATIOS:
            report = report_for_box(box, ratio)
            assert report == report_for_box(box, ratio), f"{box}\n{report}"
            assert owns(box, report.pairs), f"{box}\n{report}"
            if gears == 40 and pitches in (10, 20):
                assert error(report.pairs, ratio) == smallest_error(box, ratio), f"{box}"
