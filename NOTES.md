# Notes

## Open questions
- **Is the bare motor a train?** The spec says "up to three gear pairs". Here a train has one, two
  or three, and the report adds a note if the motor by itself would do as well.
- **How long are a moon, a pregnancy and a school term?** The spec doesn't say. Here they are the
  mean synodic month (29.530589 days), 40 weeks and 13 weeks. Any other length can be typed.
- **How large a box has to be cheap?** The spec only speaks of forty gears. Here no box is refused
  for its size, and one of about a thousand different sizes can take 400 MB and up to a minute or so.
  The alternatives are to refuse such a box, or to use less memory and more time.
- **Should a box file with Windows line ends work?** `$(cat box.txt)` leaves a carriage return on
  each line's last number, which is refused as not a tooth count. It could be ignored instead.

## Rules that must always hold
1. No train that I could build from my box keeps better time than the one I'm shown.
2. I'm never told to use more copies of a gear than I have.
3. The quick screen never throws away a train that could win or tie.
4. Numbers too large for the arithmetic are refused with a clear message, and never give a wrong
   answer or a crash.
5. The drift I'm shown is the drift of the train I'm shown, and it's only called exact if it is.
6. The same box gives the same train, in whatever order I list it.
7. A box of forty gears takes seconds at most.

## Other rules
- The smallest driver is paired with the smallest driven gear, and so on upward. Any other pairing
  of the same gears keeps the same time.
- A box with fewer than two gears is refused. A period that's out of the box's reach isn't: it gets
  the closest train, with its large drift.
- Units can be in either case, and spelled out, as in `12 Hours`. `m` means minutes, and a number
  with no unit is refused.
- If an option is given twice, the last one counts.
- If the report can't be written, the exit code is 3, except that a closed pipe ends the run quietly
  with 141. Running out of memory exits with 102.
