// The report for gears that are typed, with and without pitches.
import server/scenarios
import /src/main { expect_report }

with scenarios

test "a clock's minute hand drives its hour hand exactly" {
  expect_report(
    "--motor 1rph --period 12h 40 12 17 36 10",
    """
      Pair 1  10-tooth gear on the motor drives 36-tooth gear on shaft 1
      Pair 2  12-tooth gear on shaft 1 drives 40-tooth gear on the ornament
      Ratio   12:1 (motor turns to ornament turns)
      Wanted  12h per turn
      Actual  12h per turn
      Drift   none, the train is exact
      """,
  )
}

test "the classic moon dial has 59 teeth for two moons" {
  expect_report(
    "-m 12h -p moon 1 58 59",
    """
      Pair 1  1-tooth gear on the motor drives 59-tooth gear on the ornament
      Ratio   59:1 (motor turns to ornament turns)
      Wanted  29d 12h 44m 2.89s per turn
      Actual  29d 12h per turn
      Drift   44m 2.89s fast per turn (0.104%)
      """,
  )
}

test "a speed can be a fraction, in either case" {
  expect_report(
    "--motor '1/3 RPD' --period pregnancy 9 11 13 14 37 48 59 64 70",
    """
      Pair 1  9-tooth gear on the motor drives 37-tooth gear on shaft 1
      Pair 2  13-tooth gear on shaft 1 drives 59-tooth gear on shaft 2
      Pair 3  14-tooth gear on shaft 2 drives 70-tooth gear on the ornament
      Ratio   10915:117 (motor turns to ornament turns)
      Wanted  280d per turn
      Actual  279d 20h 55m 23.077s per turn
      Drift   3h 4m 36.923s fast per turn (0.0458%)
      """,
  )
}

test "a period can add up a named one and a unit that's spelled out" {
  expect_report(
    "--motor 2rpd --period '1 Term 36 hours' 8 10 12 20 45 61 72 97",
    """
      Pair 1  10-tooth gear on the motor drives 61-tooth gear on shaft 1
      Pair 2  12-tooth gear on shaft 1 drives 72-tooth gear on shaft 2
      Pair 3  20-tooth gear on shaft 2 drives 97-tooth gear on the ornament
      Ratio   17751:100 (motor turns to ornament turns)
      Wanted  92d 12h per turn
      Actual  88d 18h 7m 12s per turn
      Drift   3d 17h 52m 48s fast per turn (4.049%)
      """,
  )
}

test "of several exact trains, the one with the fewest pairs and teeth is shown" {
  expect_report(
    "--motor 1h --period 3h 12 36 10 30 11 33 4 6 8",
    """
      Pair 1  4-tooth gear on the motor drives 12-tooth gear on the ornament
      Ratio   3:1 (motor turns to ornament turns)
      Wanted  3h per turn
      Actual  3h per turn
      Drift   none, the train is exact
      """,
  )
}

test "the longest period that fits gets the closest train, with its large drift" {
  expect_report(
    "--motor 1s --period 9223372036854775807s 1 1625",
    """
      Pair 1  1-tooth gear on the motor drives 1625-tooth gear on the ornament
      Ratio   1625:1 (motor turns to ornament turns)
      Wanted  106751991167300d 15h 30m 7s per turn
      Actual  27m 5s per turn
      Drift   106751991167300d 15h 3m 2s fast per turn (100%)
      """,
  )
}

test "each pair meshes, and one shaft can carry two pitches" {
  expect_report(
    "--motor 1h --period 12h 10@m1 120@lego 12@m1 36@M1 8@lego 32@lego",
    """
      Pair 1  8-tooth gear on the motor drives 32-tooth gear on shaft 1 (pitch lego)
      Pair 2  12-tooth gear on shaft 1 drives 36-tooth gear on the ornament (pitch m1)
      Ratio   12:1 (motor turns to ornament turns)
      Wanted  12h per turn
      Actual  12h per turn
      Drift   none, the train is exact
      """,
  )
}

test "the smallest driver gets the driven gear that it meshes with" {
  expect_report(
    "--motor 1h --period 15h 8@b 40@b 10@a 30@a",
    """
      Pair 1  8-tooth gear on the motor drives 40-tooth gear on shaft 1 (pitch b)
      Pair 2  10-tooth gear on shaft 1 drives 30-tooth gear on the ornament (pitch a)
      Ratio   15:1 (motor turns to ornament turns)
      Wanted  15h per turn
      Actual  15h per turn
      Drift   none, the train is exact
      """,
  )
}

test "of several pitches that would do, unmarked goes first, and then the first by name" {
  expect_report(
    "--motor 1h --period 9h 10@lego 30@lego 10@m1 30@m1 30@m1 10 30",
    """
      Pair 1  10-tooth gear on the motor drives 30-tooth gear on shaft 1
      Pair 2  10-tooth gear on shaft 1 drives 30-tooth gear on the ornament (pitch lego)
      Ratio   9:1 (motor turns to ornament turns)
      Wanted  9h per turn
      Actual  9h per turn
      Drift   none, the train is exact
      """,
  )
}

test "each gear that's the only one of its pitch gets a line at the end" {
  expect_report(
    "--motor 1h --period 1h 24@m0.50 20@m0.5 30@m0.5 24 20@48dp",
    """
      Pair 1  30-tooth gear on the motor drives 20-tooth gear on the ornament (pitch m0.5)
      Ratio   2:3 (motor turns to ornament turns)
      Wanted  1h per turn
      Actual  40m per turn
      Drift   20m fast per turn (33.333%)
      Note    the motor alone, with no gears, does at least as well
      Alone   24 has nothing to mesh with
      Alone   20@48dp has nothing to mesh with
      Alone   24@m0.50 has nothing to mesh with
      """,
  )
}
