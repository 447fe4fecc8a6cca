#!/bin/sh
# Runs a box far larger than the spec's, with many copies, on the ratios that cost the most: one
# with a great many ties, and one out of reach on each side.
set -eu

box="$(seq 8 257) $(seq 8 257) $(seq 8 257) $(yes 20 | head -n 20000)"

expect_ratio() {
  timeout 30 "$PROGRAM" --motor "$1" --period "$2" $box > out
  grep -q "^Ratio   $3 " out || { echo "expected a ratio of $3, but got: $(cat out)"; exit 1; }
}

expect_ratio 1h 2h 2:1
expect_ratio 1s 1000000w 16974593:512  # 257^3 : 8^3
expect_ratio 1000000w 1s 512:16974593

# The largest box has every size. The first answer came from the sweep, before there was a sieve.
box="$(seq 1625) $(seq 1625) $(seq 1625)"
expect_ratio 1h 3.14159265358979h 3738205427:1189907744
expect_ratio 1s 1000000w 4291015625:1  # 1625^3 : 1

# The sieve gives up on this one, and the sweep needs several windows. No ratio lies between 3 and
# 480, so the winner is 1623 * 1624 * 1625 : 1126 * 1127 * 1128.
box="1 $(seq 1126 1625)"
expect_ratio 1h 10h 25494625:8520442
