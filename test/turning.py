#!/usr/bin/env python3
"""Checks what --turn adds to the built program's report, against a plain choice of the idler."""
from collections import Counter
from fractions import Fraction

from boxes import EVERY_SIZE, any_small_case, report_for_box, used_by


def idler_line(box, pairs):
    spare = Counter(box) - used_by(pairs)
    fits = [
        (teeth, number, pitch)
        for teeth, pitch in spare
        for number, pair in enumerate(pairs, 1)
        if pitch == pair.pitch
    ]
    if not fits:
        return "Idler   none, so reverse the motor\n"
    teeth, number, pitch = min(fits)
    mark = f" (pitch {pitch})" if pitch else ""
    return f"Idler   {teeth}-tooth gear between the gears of pair {number}{mark}\n"


def check_turning(box, ratio):
    """One way adds the Idler line, and "opposite" has any note say to reverse the motor."""
    report = report_for_box(box, ratio)
    pairs = report.pairs
    as_built = "same" if len(pairs) == 2 else "opposite"
    with_idler = report.replace("Ratio", idler_line(box, pairs) + "Ratio")
    for way in ("same", "opposite"):
        expected = report if way == as_built else with_idler
        if way == "opposite":
            expected = expected.replace("alone, with no gears", "alone, reversed and with no gears")
        assert report_for_box(box, ratio, "--turn", way) == expected, f"{box} {ratio}"


for _ in range(200):
    check_turning(*any_small_case())

# An idler is found in time among a great many copies.
check_turning(EVERY_SIZE * 40, Fraction(5_000_000))
