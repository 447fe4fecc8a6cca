# Reviews

## 2027-01-06, at 6dd2da1
**No bug was found in the program.**

### What was tried
- 6,000 generated runs, each compared letter for letter with a separate exhaustive search in exact
  fractions. All agreed: 4,996 reports and 1,004 refusals. They had one to nine gears in up to four
  pitches, many ties, gears of 1 and 1625 teeth, ratios just off an exact train with parts near 2^63,
  and each `--turn`. The gears were split between the command line and a file with comments,
  `@PITCH` lines, a byte-order mark and all three kinds of line end.
- Odd times, speeds, gears and options, such as `1 1/2h`, `1,500rpm`, `500ms`, `+15`, `15@a@b` and an
  empty `--turn`, and both sides of the limits on teeth and the ratio. Each was read rightly or refused.
- A box file that's a link, a pipe, a folder, missing, UTF-16, cut short or the program's own report,
  and output that's closed or goes to a full disk. A file cut within a number reads as a smaller
  gear, which the program has no way to tell.
- Speed, for the named periods and for ratios near 1 and 2. Forty gears, and 200 in up to 100 pitches,
  always took under 0.5 s, and 800 in up to 400 pitches under 5 s. The slowest were 1227 sizes with a
  wide gap (40 s and 384 MB) and 2,000 gears in 1,000 pitches (55 s). Both fit what README.md says of
  the sweep, and neither is a likely box.

### For the owner to decide
Each of these follows the tickets, but could catch a user out.
1. **The note on the motor alone ignores `--turn opposite`.** `-m 1d -p 1d -t opposite 20 20 30` shows
   20 driving 20, which is right, and then says "the motor alone, with no gears, does at least as
   well". Whoever takes that hint gets an ornament that runs backwards. README.md warns of it, but
   the report doesn't. The ticket's two "must hold" rules conflict here, and it's the open question
   in NOTES.md. Should the note be left out, or say to reverse the motor?
2. **"Reverse the motor" can appear when an equally good train has an idler.**
   `-m 1h -p 4h -t same 15@a 60@a 15@b 60@b 14@b` shows 15 driving 60 in pitch a, and "Idler   none, so
   reverse the motor". The same pair in pitch b could use the 14. That matters if the motor can't be
   reversed. Should `--turn` be allowed to settle such a tie?
3. **A second `--box` drops the first without a word.** With `15 60` in the file `one` and `10 30` in
   `two`, `-m 1h -p 4h -b one -b two` shows a train that's 25% fast, though `one` holds an exact one.
   Should the files be added together, or a second one refused?

### What README.md calls proved
Each sentence was checked against its claims. These were corrected, and the list was reworded:
- The rule on printing had lost its first half, "If the run exits with 0", and ran on from another.
- The rounding is proved, but that the printed figures come from it is only tested.
- `--turn` is proved to change only the Idler line once the input is read. A command line with it can
  go through a different reader, and that the two readers agree is only tested.

## 2027-01-07, at eeaba0c
**One bug was found, and it's about speed.** No answer was wrong.

### Bug: a workshop's stock of round tooth counts, in several pitches, can take minutes
**Input.** This is 740 gears, in 37 common sizes and 20 pitches. The motor turns once in 12 hours,
and its speed is typed as a decimal.

    sizes='10 12 14 15 16 18 20 21 24 25 28 30 32 35 36 40 42 45 48 50 54 56 60 63 64 70 72 75 80 84
      90 96 100 105 108 112 120'
    for p in $(seq 20); do echo @p$p $sizes; done > stock.txt
    tmp/main -m 0.08333rph -p 1d -b stock.txt

A plain moon does it too. This is 776 gears, in 97 sizes and 8 pitches.

    python3 -c 'for p in range(8): print(f"@p{p}", *(t for t in range(8, 501) if 210**9 % t == 0))' > round.txt
    tmp/main -m 1w -p moon -b round.txt

**The right answer** is the same report, in seconds. The owner's tuning ticket was for a workshop's
stock of about 800 gears. README.md gives 0.4 to 2 s for 400 sizes and 40 s for 1227, counting each
pitch's separately, which would make these 13 s at most. A plain exact search in C++, with no
screen, found the same trains in 16 s and 22 s.

**What the program did.** It printed the right train, after this long with no sign of progress:

| Box | Motor | Period | Time |
|-|-|-|-|
| round.txt | `1w` | `moon` | 4 min 36 s |
| stock.txt | `0.08333rph` | `1d` | 2 min 10 s |
| round.txt | `12h` | `moon` | 1 min 31 s |
| The first 12 lines of stock.txt, or 444 sizes | `0.08333rph` | `1d` | 23 s |

The first two take under 5 ms if every gear has one more tooth. So does the second with `-m 1/12rph`,
or with all its gears in one pitch. A small box isn't at risk: of the generated ones below, forty
gears always took under 10 ms, and 200 under 2 s.

### What was tried
The last review compared answers on boxes of up to nine gears, so this one took larger boxes, and
other ways of giving the input.
- 35,605 generated boxes of up to 130 gears in up to 20 pitches, with and without `--turn`. Their
  pairs, pitches and Idler lines all matched a separate exact search. The sizes were round, repeated,
  bunched or far apart. The ratios were exact, just off a simple one, halfway between two trains, at
  the edge of the box's reach or far beyond it.
- 1,607 more under Valgrind, whose processor has AVX2 but not AVX-512. All matched.
- The time taken on 26,926 generated boxes of up to 800 gears, and then on stocks of round sizes with
  likely motors and periods. That found the bug.
- Options that are joined to their values, repeated after a bad value, or after `--`, and arguments
  that are empty or aren't UTF-8. About thirty more ways to write a time, some of which round up to
  the next unit. Each was read rightly or refused.
- Box files with odd or very long names, a named pipe whose writer starts late or pauses within a
  number, and a report that's appended to its own box file. Two files joined with a byte-order mark
  between them, control characters, ten million gears and a 100 MB comment. Each was read rightly, or
  refused with the file's name and the right line.

The last review's three questions for the owner are still open. README.md's list of what's proved
wasn't checked again, as the issue asked.
