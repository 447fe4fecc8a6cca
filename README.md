# Scrap Box Gear Finder

This command is for a tinkerer who has a motor, a box of salvaged gears, and an ornament that should
turn once per moon, pregnancy, school term or any other period. It finds the train of one to three
pairs of those gears that keeps the best time, and says how far that train drifts in each turn.

## Finding a train
Build the program, and then give it the motor's speed, the period, and each gear's number of teeth.
Here a motor that turns once an hour is to drive a moon dial.

    $ stet build -o tmp/gears
    $ tmp/gears --motor 1rph --period moon 8 10 10 11 12 24 36 48 59 60 73 89 96 127
    Pair 1  8-tooth gear on the motor drives 73-tooth gear on shaft 1
    Pair 2  10-tooth gear on shaft 1 drives 89-tooth gear on shaft 2
    Pair 3  11-tooth gear on shaft 2 drives 96-tooth gear on the ornament
    Ratio   38982:55 (motor turns to ornament turns)
    Wanted  29d 12h 44m 2.89s per turn
    Actual  29d 12h 45m 49.091s per turn
    Drift   1m 46.201s slow per turn (0.00416%)

The **Pair** lines say what to build. Put the 8-tooth gear on the motor, and have it drive the 73.
Fix the 10 to the same shaft as the 73, so that they turn together, and have it drive the 89. The 11
shares the 89's shaft, and drives the 96, which carries the ornament.

The other lines say how well that works. By the **Ratio,** the motor turns 38,982 times while the
ornament turns 55 times. **Wanted** is the period that you asked for, and **Actual** is how long a
turn really takes. **Drift** is the actual time less the wanted time, so "slow" means that a turn
takes too long. This dial falls behind the moon by under two minutes a month.

If the motor by itself would keep time at least as well as the train, a **Note** line says so.

## Describing your motor and gears
### The motor and the period
`--motor`, or `-m`, is a speed in `rps`, `rpm`, `rph` or `rpd`, such as `2.5rpm`, or the time of one
turn, such as `12h`.

`--period`, or `-p`, is `moon` (29.530589 days), `pregnancy` (40 weeks), `term` (13 weeks), or
amounts of those or of `s`, `m`, `h`, `d` and `w`, as in `266d`, `29d12h44m2.9s`, `1/3h` or
`"2 moons"`.

### Gears and their pitches
Write each gear as `TEETH` or `TEETH@PITCH`, as in `24`, `24@m0.5` or `8@lego`, once for each copy.
Copies are counted by teeth and pitch together.

Two gears mesh just when they have the same pitch, and unmarked gears only mesh with each other.
Different pairs may have different pitches. A gear that's the only one of its pitch gets an
**Alone** line in the report, in case it's a typing slip.

A pitch is a name of 1 to 20 ASCII letters, digits, dots or hyphens, in either case. It isn't read
as a number, so `m0.5` and `m0.50` differ.

### Keeping gears in files
`--box FILE`, or `-b FILE`, adds a file's gears. They're separated by spaces, tabs or line ends, and
`#` starts a comment. If a line's first word is `@PITCH`, that's the pitch of its unmarked gears.
Windows line ends and a byte-order mark are fine.

    @m0.5 8 10 10 60 24@lego   # from a printer
    8@lego 15 127

Give `--box` once for each file, in any order. Each is read by itself, and copies add up across the
files and the command line. A name that's given twice is refused before any file is read. Two
spellings of one file, such as `one` and `./one`, count as two files, so its gears would be counted
twice.

## Choosing which way the ornament turns
`--turn WAY`, or `-t WAY`, is how the ornament should turn compared with the motor: `same` or
`opposite`, in either case. Each pair reverses the turning, so two pairs give `same`, and one or
three give `opposite`. If that's the wrong way, one line is added after the Pair lines:

    Idler   12-tooth gear between the gears of pair 2

An idler reverses the turning and leaves the timing alone. It's the smallest gear that the train
leaves over and that meshes with one of its pairs, and goes in the lowest-numbered pair that has
such a gear. The line ends with that pair's pitch, if it's marked. If no gear will do, the line is
`Idler   none, so reverse the motor`.

`--turn` never affects which train wins, even in a tie. With `opposite`, the note on the motor alone
gains two words, and nothing else changes:

    Note    the motor alone, reversed and with no gears, does at least as well

## Finer points
### Rounding and ties
Printed figures are rounded to three decimals, or to three significant digits if that shows more.
Nothing that picks the winner is rounded.

If several trains keep equally good time, the tie goes to fewer pairs, then fewer teeth in all, then
smaller drivers, then smaller driven gears, comparing the smallest gear first.

Pairs are listed smallest driver first. If the winning tooth counts mesh in several ways, the one
that's shown has the smallest driven gear in pair 1, then in pair 2, then in pair 3. After that the
pairs' pitch names are compared in the same order, by ASCII, with unmarked first.

### What's refused
Bad input exits with 2, as does a file that can't be read, or a box in which no two gears mesh. Only
the first problem is reported, taking the command line's gears first and then the files in order.

So that the arithmetic can't overflow, a gear of more than 1625 teeth is refused, and so is a
period-to-motor ratio whose numerator or denominator, in lowest terms, is 2^63 or more.

NOTES.md has a few more rules, for rarer cases.

## How it works
A train's timing depends only on the tooth products of its two sides, the drivers and the driven
gears. There are two searches, which give the same train. Both screen trains by cross-multiplying
in vector instructions, and compare the promising ones exactly in 128 bits.

- **The sieve** goes first. It takes each product that the smaller side could have, and
  cross-multiplies it with the wanted ratio, less and plus the best error so far. One vector lane
  shows whether any whole number is close enough to be the other side's product, and so screens all
  the trains with that side. The few numbers that are close enough are split into the box's gears.
  It ignores pitches until a train would take the lead, and then looks for a way to make it mesh.
- **The sweep** takes over if that goes slowly, as it does where the box's products lie far apart.
  It sorts every choice of one, two or three gears by product, and screens 16 trains at once for
  each choice of drivers. The order rules out the blocks on either side unseen. Each mix of one,
  two or three pitches is swept by itself, so no time goes on sides that couldn't mesh.
  Sides that share a product keep the same time, and with round sizes there can be hundreds. If
  their simplest train can't win, they're all passed over at once.

These times were measured on the built program.

| Box | Time for a run | Memory |
|-|-|-|
| Forty gears, or 77 million trains | under 1 ms | under 2 MB |
| Forty gears in 3 or 20 pitches | 1 to 4 ms | under 2 MB |
| 200 gears in three pitches, each with 8 to 127 teeth | 1 to 5 ms | under 2 MB |
| 200 gears in three pitches, whose sizes lie far apart | up to 0.1 s | 6 MB |
| 800 unmarked gears in 400 sizes, for a moon, a pregnancy or a term | 1.2 to 1.4 ms | under 2 MB |
| 37 round sizes in each of 20 pitches, for `-m 0.08333rph -p 1d` | 2.5 to 4 s | 2 MB |
| 97 round sizes in each of 8 pitches, for a moon from a motor of `1w` or `12h` | 2.5 to 5 s | 16 MB |
| 28 of the 37 sizes in each of 18 pitches, no two alike, for `-m 0.08333rph -p 1d` | 1.3 s | 2 MB |
| All 1625 sizes, for a ratio of 3.14159265358979 | 50 ms | 3 MB |
| All 1625 sizes, for a ratio of 2.0000000001, which most sides tie for | 5 s | 6 MB |

About 1 ms of a run with 800 gears goes on starting the process and getting its arguments. If the
sweep takes over, its time grows with the cube of the number of different sizes, counting each
pitch's separately, however many trains tie: 0.4 to 2 s for 400 sizes, 3 to 7 s for 800 round ones,
40 s for 1227 and 70 s for 1527. It lists the sides a window of products at a time, so its memory
levels off at about 400 MB. The sieve can take as much before it gives up. Each pitch that has two
or more gears takes up to 16 KB more.

## What's proved, and what's only tested
The program is written in Stet, whose compiler proves the claims in the code for every input. The
choice of the train and the arithmetic of its drift are proved. Reading the input, most of the
report's text and the speed are only tested.

**These are proved of the search,** for every box and ratio that's accepted, whether the sieve
finishes or hands over to the sweep. The claims are on `best_train` and `order_is_ignored` in
src/search.stet.
- A box gets a train just when two of its gears mesh. It has one to three pairs, listed smallest
  driver first.
- Each pair has one pitch, and the box holds each gear in that pitch, as many times as it's used.
- No train that meshes and that the box could build keeps better time, and ties go as described
  above. So neither screen, and no shortcut, ever loses the winner.
- Of the ways to arrange the winning tooth counts, it's the first in the order described above.
- The same box gives the same pairs, in whatever order it's listed.
- The search always ends, and never overflows or panics.
- Each of the sweep's lists holds at most 2^24 choices of gears. That isn't a limit on memory: the
  sieve's lists can be longer, and a machine that can't spare the 400 MB that was measured could
  still run out.

**These are proved of `--turn`.** The claims are on `reversal_for` in src/turning.stet, and on
`describe` and `note_line` in src/report.stet.
- An idler, or reversing the motor, is called for just when the train would turn the wrong way. With
  that done, the train turns the ornament as asked.
- The idler has its pair's pitch, and the box holds it besides the train's own gears. It's the
  smallest that would do, in the lowest-numbered pair. The motor is only reversed if no gear would do.
- The note on the motor alone says "reversed" just when that's needed to turn the ornament as asked.
- For the same gears and times, `--turn` changes nothing but the Idler line and those two words of
  the note. The Idler line comes straight after the Pair lines, and only when it's needed.

**These are proved of the report,** whenever one is made.
- It's about the best train for the gears and the two times that were read.
- The drift is worked out exactly, from that train's gears.
- The Drift line says "exact" just when that drift is zero, and otherwise has "slow" or "fast" the
  right way round.
- A gear counts as alone just when it's the only one of its pitch. Such gears are in order of pitch.
- Rounding goes to the nearest, and keeps at least three decimals and three significant digits.
- If the run exits with 0, the whole report has been printed, and nothing else.

**Checked on every call:** the divisor that reduces a fraction really divides both of its parts.
The proofs of the ratio and the drift rest on that, since the library's gcd isn't proved.

**These are only tested.**
- The gears, their pitches, the box files, the period, the motor's speed and the way to turn are
  read and passed on rightly, and just the bad or oversized ones are refused. That includes adding
  up the gears of all the files, and reading the same gears and times with `--turn` as without it.
- Reading the input, picking the idler and writing the report never crash.
- Fractions are in lowest terms, so a ratio that fits isn't refused.
- The report's text shows what was worked out: the gears, pitches and advice in the Pair, Idler and
  Alone lines, every printed figure, including the drift, and when the note on the motor alone
  appears. Generated reports are read back and compared with exact figures.
- The program is quick, and its vector code, once built, gives the right trains. It's compared with
  a plain exhaustive search in exact fractions, on generated boxes with and without pitches, and on
  a few of forty gears.

## Running the checks
    stet prove --thorough
    stet test --thorough --scripts

Each module's tests are beside it in src/, and src/command/ has those of the whole command. The
scripts in test/ run the built program, and need Python 3. They need `--thorough` too, since without
it they get a slower build, which can miss their time limits. slow/large_sweep.sh takes about a
minute, so it's run by hand, as `PROGRAM=tmp/gears slow/large_sweep.sh`.
