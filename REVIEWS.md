# Reviews

## 2027-01-06, at 6dd2da1
**No bug was found in the program.**

### What was tried
- 6,000 generated runs, each compared letter for letter with a separate exhaustive search in exact
  fractions. All agreed: 4,996 reports and 1,004 refusals. They had one to nine gears in up to four
  pitches, many ties, gears of 1 and 1625 teeth, ratios just off an exact train with parts near 2^63,
  and each `--turn`. The gears were split between the command line and a file with comments,
  `@PITCH` lines, a byte-order mark and all three kinds of line end.
- Odd times, speeds, gears and options, such as `1 1/2h`, `1,500rpm`, `500ms`, `+15`, `15@a@b` and an
  empty `--turn`, and both sides of the limits on teeth and the ratio. Each was read rightly or refused.
- A box file that's a link, a pipe, a folder, missing, UTF-16, cut short or the program's own report,
  and output that's closed or goes to a full disk. A file cut within a number reads as a smaller
  gear, which the program has no way to tell.
- Speed, for the named periods and for ratios near 1 and 2. Forty gears, and 200 in up to 100 pitches,
  always took under 0.5 s, and 800 in up to 400 pitches under 5 s. The slowest were 1227 sizes with a
  wide gap (40 s and 384 MB) and 2,000 gears in 1,000 pitches (55 s). Both fit what README.md says of
  the sweep, and neither is a likely box.

### For the owner to decide
Each of these follows the tickets, but could catch a user out.
1. **The note on the motor alone ignores `--turn opposite`.** `-m 1d -p 1d -t opposite 20 20 30` shows
   20 driving 20, which is right, and then says "the motor alone, with no gears, does at least as
   well". Whoever takes that hint gets an ornament that runs backwards. README.md warns of it, but
   the report doesn't. The ticket's two "must hold" rules conflict here, and it's the open question
   in NOTES.md. Should the note be left out, or say to reverse the motor?
2. **"Reverse the motor" can appear when an equally good train has an idler.**
   `-m 1h -p 4h -t same 15@a 60@a 15@b 60@b 14@b` shows 15 driving 60 in pitch a, and "Idler   none, so
   reverse the motor". The same pair in pitch b could use the 14. That matters if the motor can't be
   reversed. Should `--turn` be allowed to settle such a tie?
3. **A second `--box` drops the first without a word.** With `15 60` in the file `one` and `10 30` in
   `two`, `-m 1h -p 4h -b one -b two` shows a train that's 25% fast, though `one` holds an exact one.
   Should the files be added together, or a second one refused?

### What README.md calls proved
Each sentence was checked against its claims. These were corrected, and the list was reworded:
- The rule on printing had lost its first half, "If the run exits with 0", and ran on from another.
- The rounding is proved, but that the printed figures come from it is only tested.
- `--turn` is proved to change only the Idler line once the input is read. A command line with it can
  go through a different reader, and that the two readers agree is only tested.
