#!/usr/bin/env python3
"""Runs the built program on a clock workshop's whole stock, of about 800 gears in 400 sizes.

The expected trains came from the sweep over every sorted side, before there was any other search.
"""
import random

from harness import report_for

# Only random() is sure to give the same numbers in every version of Python.
draw = random.Random(1).random
sizes = sorted(range(8, 501), key=lambda _: draw())[:400]
box = sorted((size for size in sizes for _ in range(1 + int(3 * draw()))), key=lambda _: draw())

# Each train is its drivers, and then its driven gears.
EXPECTED = {
    ("moon", "1rpm"): ([10, 10, 19], [393, 431, 477]),
    ("moon", "1rph"): ([13, 37, 67], [163, 295, 475]),
    ("moon", "12h"): ([13, 197, 229], [237, 370, 395]),
    ("pregnancy", "1rpm"): ([8, 8, 10], [500, 500, 500]),
    ("pregnancy", "1rph"): ([8, 8, 10], [160, 160, 168]),
    ("pregnancy", "12h"): ([8, 8], [160, 224]),
    ("term", "1rpm"): ([8, 8, 10], [416, 420, 480]),
    ("term", "1rph"): ([8, 8], [364, 384]),
    ("term", "12h"): ([8, 8], [104, 112]),
}

for (period, motor), expected in EXPECTED.items():
    report = report_for(motor, period, *box, seconds=30)
    assert (report.drivers, report.driven) == expected, f"{period} at {motor}:\n{report}"
