#!/usr/bin/env python3
"""Runs the built program on the largest boxes that have pitches. large_box.sh has unmarked ones."""
from fractions import Fraction

from boxes import EVERY_SIZE, report_for_box

# This has every size in each of three pitches.
report = report_for_box(EVERY_SIZE, Fraction("3.14159265358979"))
assert report.ratio == (3738205427, 1189907744)

# This has a great many gears that are alone.
loners = [(8, f"p{at}") for at in range(100_000)]
report = report_for_box(loners + [(10, ""), (20, "")], Fraction(2))
assert report.pairs == [(10, 20, "")] and len(report.alone) == 100_000
