"""Makes and runs boxes of several pitches. A box is a list of (teeth, pitch), one for each gear."""
import random
from collections import Counter
from fractions import Fraction
from math import prod

from harness import report_for, times_for

rng = random.Random(1)

EVERY_SIZE = [(teeth, pitch) for teeth in range(1, 1626) for pitch in "abc"]


def any_small_case():
    """Returns a box of 6 to 10 gears, and a ratio that's made from its sizes."""
    low, high = rng.choice([(2, 5), (1, 12), (8, 127), (1, 1625)])
    pitches = rng.sample(["", "-", "48dp", "m0.5", "m0.50"], rng.randint(3, 5))
    box = [(rng.randint(low, high), rng.choice(pitches)) for _ in range(rng.randint(6, 10))]
    sizes = [teeth for teeth, _ in box]
    return box, Fraction(prod(rng.choices(sizes, k=3)), prod(rng.choices(sizes, k=3)))


def word(teeth, pitch):
    return f"{teeth}@{pitch}" if pitch else str(teeth)


def report_for_box(box, ratio, *options):
    """Returns the report for a box that's shuffled, and split between a file and the arguments."""
    words = [word(*gear) for gear in rng.sample(box, len(box))]
    typed = rng.randint(0, min(len(words), 40))
    with open("box.txt", "w") as file:
        file.write("\n".join(words[typed:]))
    return report_for(*times_for(ratio), *options, "-b", "box.txt", *words[:typed], seconds=10)


def used_by(pairs):
    return Counter((teeth, pitch) for *both, pitch in pairs for teeth in both)
