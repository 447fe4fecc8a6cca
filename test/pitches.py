#!/usr/bin/env python3
"""Checks the built program on boxes of several pitches, against a plain search of their pairs."""
import random
from bisect import bisect_left
from collections import Counter
from fractions import Fraction
from itertools import combinations, permutations
from math import prod

from harness import report_for, times_for

rng = random.Random(1)


def word(teeth, pitch):
    return f"{teeth}@{pitch}" if pitch else str(teeth)


def report_for_box(box, ratio, *options):
    """Returns the report for a box that's shuffled, and split between a file and the arguments."""
    words = [word(*gear) for gear in rng.sample(box, len(box))]
    typed = rng.randint(0, min(len(words), 40))
    with open("box.txt", "w") as file:
        file.write("\n".join(words[typed:]))
    return report_for(*times_for(ratio), *options, "-b", "box.txt", *words[:typed], seconds=10)


def used_by(pairs):
    return Counter((teeth, pitch) for *both, pitch in pairs for teeth in both)


def owns(box, pairs):
    return not used_by(pairs) - Counter(box)


def error(pairs, ratio):
    return abs(Fraction(prod(pair[1] for pair in pairs), prod(pair[0] for pair in pairs)) - ratio)


def meshing(box):
    return [(a, b, pitch) for (a, pitch), (b, other) in permutations(box, 2) if pitch == other]


def plain_winner(box, ratio):
    def rank(pairs):
        drivers, driven, pitches = zip(*pairs)
        ties = len(pairs), sum(drivers + driven), drivers, sorted(driven)
        return error(pairs, ratio), ties, driven, pitches

    pairs = sorted(meshing(box))
    trains = (list(train) for size in (1, 2, 3) for train in combinations(pairs, size))
    return min((train for train in trains if owns(box, train)), key=rank)


def smallest_error(box, ratio):
    """Completes each train of up to two pairs with the nearest pair on each side that's free."""
    pairs = sorted(meshing(box), key=lambda pair: Fraction(pair[1], pair[0]))
    ratios = [Fraction(driven, driver) for driver, driven, _ in pairs]
    errors = []
    for start in (start for size in (0, 1, 2) for start in combinations(pairs, size)):
        if not owns(box, start):
            continue
        at = bisect_left(ratios, ratio / prod(Fraction(b, a) for a, b, _ in start))
        for side in (pairs[at:], reversed(pairs[:at])):
            last = next((pair for pair in side if owns(box, [*start, pair])), None)
            if last:
                errors.append(error([*start, last], ratio))
    return min(errors)


def idler_line(box, pairs):
    spare = Counter(box) - used_by(pairs)
    fits = [
        (teeth, number, pitch)
        for teeth, pitch in spare
        for number, pair in enumerate(pairs, 1)
        if pitch == pair[2]
    ]
    if not fits:
        return "Idler   none, so reverse the motor\n"
    teeth, number, pitch = min(fits)
    mark = f" (pitch {pitch})" if pitch else ""
    return f"Idler   {teeth}-tooth gear between the gears of pair {number}{mark}\n"


def check_turning(box, ratio, report):
    """One way adds the Idler line, and "opposite" has any note say to reverse the motor."""
    pairs = report.pairs
    as_built = "same" if len(pairs) == 2 else "opposite"
    with_idler = report.replace("Ratio", idler_line(box, pairs) + "Ratio")
    for way in ("same", "opposite"):
        expected = report if way == as_built else with_idler
        if way == "opposite":
            expected = expected.replace("alone, with no gears", "alone, reversed and with no gears")
        assert report_for_box(box, ratio, "--turn", way) == expected, f"{box} {ratio}"


for _ in range(200):
    low, high = rng.choice([(2, 5), (1, 12), (8, 127), (1, 1625)])
    pitches = rng.sample(["", "-", "48dp", "m0.5", "m0.50"], rng.randint(3, 5))
    box = [(rng.randint(low, high), rng.choice(pitches)) for _ in range(rng.randint(6, 10))]
    sizes = [teeth for teeth, _ in box]
    ratio = Fraction(prod(rng.choices(sizes, k=3)), prod(rng.choices(sizes, k=3)))
    report = report_for_box(box, ratio)
    assert report.pairs == plain_winner(box, ratio), f"{box} {ratio}\n{report}"
    counts = Counter(pitch for _, pitch in box)
    alone = [word(*gear) for gear in sorted(box, key=lambda gear: gear[1]) if counts[gear[1]] == 1]
    assert report.alone == alone, f"{box}\n{report}"
    check_turning(box, ratio, report)

RATIOS = [Fraction(text) for text in ["708.734136", "1.00000001", "2.0000000001", "1/50000"]]


def divided(gears, pitches):
    """Returns a box whose pitches share their sizes, and one where few near trains can mesh."""
    mixed = [(rng.randint(8, 127), f"p{at % pitches}") for at in range(gears)]
    drawers = [at * pitches // gears for at in range(gears)]
    apart = [(8 + at + 600 * drawer // pitches, f"p{drawer}") for at, drawer in enumerate(drawers)]
    return mixed, apart


# However a box is divided, it's answered within the time limit, and its order doesn't matter.
for gears, pitches in [(40, count) for count in range(1, 40)] + [(200, 3), (200, 100)]:
    for box in divided(gears, pitches):
        for ratio in RATIOS:
            report = report_for_box(box, ratio)
            assert report == report_for_box(box, ratio), f"{box}\n{report}"
            assert owns(box, report.pairs), f"{box}\n{report}"
            if gears == 40 and pitches in (10, 20):
                assert error(report.pairs, ratio) == smallest_error(box, ratio), f"{box}"

# The largest boxes: every size in three pitches, and a great many gears that are alone.
every_size = [(teeth, pitch) for teeth in range(1, 1626) for pitch in "abc"]
report = report_for_box(every_size, Fraction("3.14159265358979"))
assert report.ratio == (3738205427, 1189907744)
loners = [(8, f"p{at}") for at in range(100_000)]
report = report_for_box(loners + [(10, ""), (20, "")], Fraction(2))
assert report.pairs == [(10, 20, "")] and len(report.alone) == 100_000

# An idler is found in time among a great many copies.
copies = every_size * 40
check_turning(copies, Fraction(5_000_000), report_for_box(copies, Fraction(5_000_000)))
