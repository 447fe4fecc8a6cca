#!/bin/sh
# The sieve gives up on this box, and the sweep has 300 million sides to get through. The expected
# train came from listing them all at once, which took 4.7 GB. Set PROGRAM to the built program.
set -eu

report=$("$PROGRAM" --motor 1h --period 1627/1000h 8 $(seq 400 1625))
gears=$(echo "$report" | grep -o '[0-9]*-tooth' | cut -d- -f1 | paste -sd' ' -)
[ "$gears" = "937 1348 1459 1587 1561 1623" ] || { echo "wrong train: $report"; exit 1; }
