#!/usr/bin/env python3
"""Checks the built program on boxes of several pitches, against a plain search of their pairs."""
import os
import random
import re
import subprocess
from bisect import bisect_left
from collections import Counter
from fractions import Fraction
from itertools import combinations, permutations
from math import prod

rng = random.Random(1)


def word(teeth, pitch):
    return f"{teeth}@{pitch}" if pitch else str(teeth)


def run(box, ratio, *options):
    """Returns the report for a box that's shuffled, and split between a file and the arguments."""
    words = [word(*gear) for gear in rng.sample(box, len(box))]
    typed = rng.randint(0, min(len(words), 40))
    with open("box.txt", "w") as file:
        file.write("\n".join(words[typed:]))
    times = ["-m", f"{ratio.denominator}s", "-p", f"{ratio.numerator}s"]
    command = [os.environ["PROGRAM"], *times, *options, "-b", "box.txt", *words[:typed]]
    return subprocess.run(command, capture_output=True, text=True, check=True, timeout=10).stdout


def pairs_in(report):
    found = re.findall(r"(\d+)-tooth.* (\d+)-tooth[^(\n]*(?:\(pitch (.*)\))?", report)
    return [(int(driver), int(driven), pitch) for driver, driven, pitch in found]


def used_by(pairs):
    return Counter((teeth, pitch) for *both, pitch in pairs for teeth in both)


def owns(box, pairs):
    return not used_by(pairs) - Counter(box)


def error(pairs, ratio):
    return abs(Fraction(prod(pair[1] for pair in pairs), prod(pair[0] for pair in pairs)) - ratio)


def meshing(box):
    return [(a, b, pitch) for (a, pitch), (b, other) in permutations(box, 2) if pitch == other]


def plain_winner(box, ratio):
    def rank(pairs):
        drivers, driven, pitches = zip(*pairs)
        ties = len(pairs), sum(drivers + driven), drivers, sorted(driven)
        return error(pairs, ratio), ties, driven, pitches

    pairs = sorted(meshing(box))
    trains = (list(train) for size in (1, 2, 3) for train in combinations(pairs, size))
    return min((train for train in trains if owns(box, train)), key=rank)


def smallest_error(box, ratio):
    """Completes each train of up to two pairs with the nearest pair on each side that's free."""
    pairs = sorted(meshing(box), key=lambda pair: Fraction(pair[1], pair[0]))
    ratios = [Fraction(driven, driver) for driver, driven, _ in pairs]
    errors = []
    for start in (start for size in (0, 1, 2) for start in combinations(pairs, size)):
        if not owns(box, start):
            continue
        at = bisect_left(ratios, ratio / prod(Fraction(b, a) for a, b, _ in start))
        for side in (pairs[at:], reversed(pairs[:at])):
            last = next((pair for pair in side if owns(box, [*start, pair])), None)
            if last:
                errors.append(error([*start, last], ratio))
    return min(errors)


def idler_line(box, pairs):
    spare = Counter(box) - used_by(pairs)
    fits = [
        (teeth, number, pitch)
        for teeth, pitch in spare
        for number, pair in enumerate(pairs, 1)
        if pitch == pair[2]
    ]
    if not fits:
        return "Idler   none, so reverse the motor\n"
    teeth, number, pitch = min(fits)
    mark = f" (pitch {pitch})" if pitch else ""
    return f"Idler   {teeth}-tooth gear between the gears of pair {number}{mark}\n"


def check_turning(box, ratio, report):
    """One way adds the Idler line, and "opposite" has any note say to reverse the motor."""
    pairs = pairs_in(report)
    as_built = "same" if len(pairs) == 2 else "opposite"
    with_idler = report.replace("Ratio", idler_line(box, pairs) + "Ratio")
    for way in ("same", "opposite"):
        expected = report if way == as_built else with_idler
        if way == "opposite":
            expected = expected.replace("alone, with no gears", "alone, reversed and with no gears")
        assert run(box, ratio, "--turn", way) == expected, f"{box} {ratio}"


for _ in range(200):
    low, high = rng.choice([(2, 5), (1, 12), (8, 127), (1, 1625)])
    pitches = rng.sample(["", "-", "48dp", "m0.5", "m0.50"], rng.randint(3, 5))
    box = [(rng.randint(low, high), rng.choice(pitches)) for _ in range(rng.randint(6, 10))]
    sizes = [teeth for teeth, _ in box]
    ratio = Fraction(prod(rng.choices(sizes, k=3)), prod(rng.choices(sizes, k=3)))
    report = run(box, ratio)
    assert pairs_in(report) == plain_winner(box, ratio), f"{box} {ratio}\n{report}"
    counts = Counter(pitch for _, pitch in box)
    alone = [word(*gear) for gear in sorted(box, key=lambda gear: gear[1]) if counts[gear[1]] == 1]
    assert re.findall(r"Alone +(\S+)", report) == alone, f"{box}\n{report}"
    check_turning(box, ratio, report)

RATIOS = [Fraction(text) for text in ["708.734136", "1.00000001", "2.0000000001", "1/50000"]]


def divided(gears, pitches):
    """Returns a box whose pitches share their sizes, and one where few near trains can mesh."""
    mixed = [(rng.randint(8, 127), f"p{at % pitches}") for at in range(gears)]
    drawers = [at * pitches // gears for at in range(gears)]
    apart = [(8 + at + 600 * drawer // pitches, f"p{drawer}") for at, drawer in enumerate(drawers)]
    return mixed, apart


# However a box is divided, it's answered within the time limit, and its order doesn't matter.
for gears, pitches in [(40, count) for count in range(1, 40)] + [(200, 3), (200, 100)]:
    for box in divided(gears, pitches):
        for ratio in RATIOS:
            report = run(box, ratio)
            assert report == run(box, ratio) and owns(box, pairs_in(report)), f"{box}\n{report}"
            if gears == 40 and pitches in (10, 20):
                assert error(pairs_in(report), ratio) == smallest_error(box, ratio), f"{box}"

# The largest boxes: every size in three pitches, and a great many gears that are alone.
every_size = [(teeth, pitch) for teeth in range(1, 1626) for pitch in "abc"]
assert "Ratio   3738205427:1189907744 " in run(every_size, Fraction("3.14159265358979"))
report = run([(8, f"p{at}") for at in range(100_000)] + [(10, ""), (20, "")], Fraction(2))
assert pairs_in(report) == [(10, 20, "")] and report.count("Alone") == 100_000

# An idler is found in time among a great many copies.
copies = every_size * 40
check_turning(copies, Fraction(5_000_000), run(copies, Fraction(5_000_000)))
