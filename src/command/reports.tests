// The report for gears that are typed, with and without pitches.
import server/scenarios
import /src/main { expect_report }

with scenarios

test "a clock's minute hand drives its hour hand exactly" {
  expect_report(
    "--motor 1rph --period 12h 40 12 17 36 10",
    """
      Pair 1  10-tooth gear on the motor drives 36-tooth gear on shaft 1
      Pair 2  12-tooth gear on shaft 1 drives 40-tooth gear on the ornament
      Ratio   12:1 (motor turns to ornament turns)
      Wanted  12h per turn
      Actual  12h per turn
      Drift   none, the train is exact
      """,
  )
}

test "the classic moon dial has 59 teeth for two moons" {
  expect_report(
    "-m 12h -p moon 1 58 59",
    """
      Pair 1  1-tooth gear on the motor drives 59-tooth gear on the ornament
      Ratio   59:1 (motor turns to ornament turns)
      Wanted  29d 12h 44m 2.89s per turn
      Actual  29d 12h per turn
      Drift   44m 2.89s fast per turn (0.104%)
      """,
  )
}

test "each pair meshes, and one shaft can carry two pitches" {
  expect_report(
    "--motor 1h --period 12h 10@m1 120@lego 12@m1 36@M1 8@lego 32@lego",
    """
      Pair 1  8-tooth gear on the motor drives 32-tooth gear on shaft 1 (pitch lego)
      Pair 2  12-tooth gear on shaft 1 drives 36-tooth gear on the ornament (pitch m1)
      Ratio   12:1 (motor turns to ornament turns)
      Wanted  12h per turn
      Actual  12h per turn
      Drift   none, the train is exact
      """,
  )
}

test "the smallest driver gets the driven gear that it meshes with" {
  expect_report(
    "--motor 1h --period 15h 8@b 40@b 10@a 30@a",
    """
      Pair 1  8-tooth gear on the motor drives 40-tooth gear on shaft 1 (pitch b)
      Pair 2  10-tooth gear on shaft 1 drives 30-tooth gear on the ornament (pitch a)
      Ratio   15:1 (motor turns to ornament turns)
      Wanted  15h per turn
      Actual  15h per turn
      Drift   none, the train is exact
      """,
  )
}

test "of several pitches that would do, unmarked goes first, and then the first by name" {
  expect_report(
    "--motor 1h --period 9h 10@lego 30@lego 10@m1 30@m1 30@m1 10 30",
    """
      Pair 1  10-tooth gear on the motor drives 30-tooth gear on shaft 1
      Pair 2  10-tooth gear on shaft 1 drives 30-tooth gear on the ornament (pitch lego)
      Ratio   9:1 (motor turns to ornament turns)
      Wanted  9h per turn
      Actual  9h per turn
      Drift   none, the train is exact
      """,
  )
}

test "each gear that's the only one of its pitch gets a line at the end" {
  expect_report(
    "--motor 1h --period 1h 24@m0.50 20@m0.5 30@m0.5 24 20@48dp",
    """
      Pair 1  30-tooth gear on the motor drives 20-tooth gear on the ornament (pitch m0.5)
      Ratio   2:3 (motor turns to ornament turns)
      Wanted  1h per turn
      Actual  40m per turn
      Drift   20m fast per turn (33.333%)
      Note    the motor alone, with no gears, does at least as well
      Alone   24 has nothing to mesh with
      Alone   20@48dp has nothing to mesh with
      Alone   24@m0.50 has nothing to mesh with
      """,
  )
}
