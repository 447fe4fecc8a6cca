# Notes

## Rules that must always hold
1. No train that meshes and that my box could build, from all of its files, keeps better time than
   the one I'm shown. So no screen or shortcut may throw away a train that could win or tie.
2. Every pair I'm shown meshes, and I own each gear shown, in that pitch and that many times.
3. Numbers too large for the arithmetic are refused with a clear message, and never give a wrong
   answer or a crash.
4. The drift I'm shown is the drift of the train I'm shown, and it's only called exact if it is.
5. The same gears give the same report, in whatever order I list them, and however I divide them
   among files and the command line.
6. A box of forty gears takes seconds at most, however they're divided among pitches. A stock of
   some 800 round sizes in several pitches takes under 10 seconds.
7. With `--turn`, whichever of the report's advice I follow, the ornament turns the way I asked.
   The way never decides a tie, even where another train would have had an idler.

## Other rules
- No box is refused for being large. A period that's out of the box's reach gets the closest train,
  with its large drift.
- `--turn` compares the ornament with the motor as it runs now, before any reversing. The train and
  the motor alone are separate choices, so the Idler line doesn't apply to the motor alone.
- A carriage return by itself ends a line of a box file. On the command line it's refused, as part
  of a bad gear.
- A box file may be a pipe, such as /dev/stdin. Its comments may hold bytes that aren't UTF-8.
- A bad gear on the command line is reported ahead of a `--box` name that's given twice.
- Units can be in either case, and spelled out, as in `12 Hours`. `m` means minutes, and a number
  with no unit is refused.
- If an option other than `--box` is given twice, the last one counts, and the earlier value isn't
  checked.
- If the report can't be written, the exit code is 3, except that a closed pipe ends the run quietly
  with 141. Running out of memory exits with 102.
