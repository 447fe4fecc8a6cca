# Scrap Box Gear Finder

Picks up to three pairs of gears from a scrap box, so that a motor turns an ornament once per moon,
pregnancy, school term or any other period. It prints the closest train and its drift per turn.

    $ stet build -o tmp/gears
    $ tmp/gears --motor 1rph --period moon 8 10 10 11 12 24 36 48 59 60 73 89 96 127
    Pair 1  8-tooth gear on the motor drives 73-tooth gear on shaft 1
    Pair 2  10-tooth gear on shaft 1 drives 89-tooth gear on shaft 2
    Pair 3  11-tooth gear on shaft 2 drives 96-tooth gear on the ornament
    Ratio   38982:55 (motor turns to ornament turns)
    Wanted  29d 12h 44m 2.89s per turn
    Actual  29d 12h 45m 49.091s per turn
    Drift   1m 46.201s slow per turn (0.00416%)

- **Gears** are tooth counts, listed once for each copy. For a box kept in a file, write
  `$(cat box.txt)`. Any two gears are assumed to mesh, and the direction of turning is ignored.
- **`--period`** is `moon` (29.530589 days), `pregnancy` (40 weeks), `term` (13 weeks), or amounts
  of those or of `s`, `m`, `h`, `d` and `w`, as in `266d`, `29d12h44m2.9s`, `1/3h` or `"2 moons"`.
- **`--motor`** is a speed in `rps`, `rpm`, `rph` or `rpd`, such as `2.5rpm`, or the time of one
  turn, such as `12h`.
- **Drift** is the actual time of a turn less the wanted time, so "slow" means that a turn takes
  too long. Printed figures are rounded to three decimals, or to three significant digits if that
  shows more. Nothing that picks the winner is.
- **Ties** go to fewer pairs, then fewer teeth in all, then smaller drivers, then smaller driven
  gears, comparing the smallest gear first.
- **Overflow.** A gear of more than 1625 teeth is refused, and so is a period-to-motor ratio whose
  numerator or denominator, in lowest terms, is 2^63 or more. Bad input exits with 2.

## How it works
Every choice of one, two or three gears is sorted by its tooth product. For each choice of drivers,
vector instructions cross-multiply 16 trains at once with the wanted ratio, less and plus the best
error so far. Trains inside that band are compared exactly in 128 bits, and the sorted order rules
out the blocks on either side unseen.

Forty gears, or 77 million trains, take about 2 ms. Time and memory grow with the cube of the number
of different sizes: 200 took 0.3 s and 22 MB, and 900 took up to 52 s and 1.9 GB.

## What's checked
Proved, for every input:
- The search never returns a train that uses more copies of a gear than the box holds.
- When two trains are compared, the one with the smaller true timing error wins.
- The screen passes every train that it's given which keeps time as well as the best so far.
- The screen and the comparison can't overflow on any gears and ratio that are accepted.

Only tested:
- That the search as a whole finds the winner, which includes listing the choices, skipping blocks
  and breaking ties. It's compared with plain exhaustive searches in exact fractions, on generated
  boxes and on one of forty gears. The tests' scripts need Python 3.
- Reading the command line, refusing numbers that are too large, the report, and the speed.
