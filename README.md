# Scrap Box Gear Finder

Picks up to three pairs of gears from a scrap box, so that a motor turns an ornament once per moon,
pregnancy, school term or any other period. It prints the closest train and its drift per turn.

    $ stet build -o tmp/gears
    $ tmp/gears --motor 1rph --period moon 8 10 10 11 12 24 36 48 59 60 73 89 96 127
    Pair 1  8-tooth gear on the motor drives 73-tooth gear on shaft 1
    Pair 2  10-tooth gear on shaft 1 drives 89-tooth gear on shaft 2
    Pair 3  11-tooth gear on shaft 2 drives 96-tooth gear on the ornament
    Ratio   38982:55 (motor turns to ornament turns)
    Wanted  29d 12h 44m 2.89s per turn
    Actual  29d 12h 45m 49.091s per turn
    Drift   1m 46.201s slow per turn (0.00416%)

- **Gears** are tooth counts, listed once for each copy. For a box kept in a file, write
  `$(cat box.txt)`. Any two gears are assumed to mesh, and the direction of turning is ignored.
- **`--period`** is `moon` (29.530589 days), `pregnancy` (40 weeks), `term` (13 weeks), or amounts
  of those or of `s`, `m`, `h`, `d` and `w`, as in `266d`, `29d12h44m2.9s`, `1/3h` or `"2 moons"`.
- **`--motor`** is a speed in `rps`, `rpm`, `rph` or `rpd`, such as `2.5rpm`, or the time of one
  turn, such as `12h`.
- **Drift** is the actual time of a turn less the wanted time, so "slow" means that a turn takes
  too long. Printed figures are rounded to three decimals, or to three significant digits if that
  shows more. Nothing that picks the winner is.
- **Ties** go to fewer pairs, then fewer teeth in all, then smaller drivers, then smaller driven
  gears, comparing the smallest gear first.
- **Overflow.** A gear of more than 1625 teeth is refused, and so is a period-to-motor ratio whose
  numerator or denominator, in lowest terms, is 2^63 or more. Bad input exits with 2.

## How it works
A train's timing depends only on the tooth products of its two sides, the drivers and the driven
gears. There are two searches, which give the same train. Both screen trains by cross-multiplying
in vector instructions, and compare the promising ones exactly in 128 bits.

- **The sieve** goes first. It takes each product that the smaller side could have, and
  cross-multiplies it with the wanted ratio, less and plus the best error so far. One vector lane
  shows whether any whole number is close enough to be the other side's product, and so screens all
  the trains with that side. The few numbers that are close enough are split into the box's gears.
- **The sweep** takes over if that goes slowly, as it does where the box's products lie far apart.
  It sorts every choice of one, two or three gears by product, and screens 16 trains at once for
  each choice of drivers. The order rules out the blocks on either side unseen.

| Box | Time for a run | Memory |
|-|-|-|
| Forty gears, or 77 million trains | under 1 ms | under 1 MB |
| 800 gears in 400 sizes, for a moon, a pregnancy or a term | 0.3 to 0.8 ms | under 1 MB |
| All 1625 sizes, for a ratio of 3.14159265358979 | 30 ms | 2.3 MB |
| All 1625 sizes, for a ratio of 2.0000000001, which most sides tie for | 4 s | 5 MB |

About 0.3 ms of a run with 800 gears goes on starting the process and getting its arguments. If the
sweep takes over, its time grows with the cube of the number of different sizes: 0.4 to 2 s for 400
sizes, and 40 s for 1227. The sieve's attempt adds up to a fifth to that. The sweep lists at most
2^24 sides at once, a window of products at a time, so its memory levels off at about 400 MB.

## What's checked
Proved, for every input:
- The search never returns a train that uses more copies of a gear than the box holds.
- When two trains are compared, the one with the smaller true timing error wins.
- The sweep's screen passes every train that it's given which keeps time as well as the best so far.
- The sieve's screen passes every side of such a train, in a block that it's given in rising order.
  The range that it works out for the other side's product then includes that train's, unless it's
  above a limit that the search passes in. Choosing that limit is only tested.
- Neither screen nor the comparison can overflow on any gears and ratio that are accepted.

Only tested:
- That the search as a whole finds the winner, which includes listing the choices, skipping blocks
  and repeats, splitting products into gears, handing over to the sweep and breaking ties. It's
  compared with plain exhaustive searches in exact fractions, on generated boxes and on one of forty
  gears. On larger boxes the sieve is compared with the sweep. The tests' scripts need Python 3.
- Reading the command line, refusing numbers that are too large, the report, and the speed.
