// Gears that come from --box files.
import server/scenarios
import /src/main { Files, expect_report, run }

with scenarios

test "a file's gears are added to those on the command line" {
  files: Files = [
    (
      "box.txt",
      "\u{feff}# The scrap box, 3 drawers\r\n@m0.5 8 10 10 11 59 60 73   # from a printer\r\n\r\n"
        + "@48DP\t12 36 89 96 24@lego\r\n8@lego 40@lego #56@lego is cracked\r\n15 127",
    ),
  ]

  expect_report(
    "--motor 12h --period moon --box box.txt 48@48dp",
    """
      Pair 1  8-tooth gear on the motor drives 60-tooth gear on shaft 1 (pitch m0.5)
      Pair 2  10-tooth gear on shaft 1 drives 73-tooth gear on shaft 2 (pitch m0.5)
      Pair 3  89-tooth gear on shaft 2 drives 96-tooth gear on the ornament (pitch 48dp)
      Ratio   5256:89 (motor turns to ornament turns)
      Wanted  29d 12h 44m 2.89s per turn
      Actual  29d 12h 40m 26.966s per turn
      Drift   3m 35.923s fast per turn (0.00846%)
      """,
    files,
  )
}

test "a second box file adds to the first" {
  files: Files = [("one", "15 60\n"), ("two", "10 30\n")]
  expect_report(
    "--motor 1h --period 4h --box one --box two",
    """
      Pair 1  15-tooth gear on the motor drives 60-tooth gear on the ornament
      Ratio   4:1 (motor turns to ornament turns)
      Wanted  4h per turn
      Actual  4h per turn
      Drift   none, the train is exact
      """,
    files,
  )
}

test "copies add up across files, each of which has its own start and end" {
  files: Files = [
    ("one", "\u{feff}@m1 10 30 # no line end"),
    ("two", "\u{feff}10@m1 12\r\n30@M1\r\n"),
  ]

  expect_report(
    "--motor 1h --period 9h --box one --box two 7",
    """
      Pair 1  10-tooth gear on the motor drives 30-tooth gear on shaft 1 (pitch m1)
      Pair 2  10-tooth gear on shaft 1 drives 30-tooth gear on the ornament (pitch m1)
      Ratio   9:1 (motor turns to ornament turns)
      Wanted  9h per turn
      Actual  9h per turn
      Drift   none, the train is exact
      """,
    files,
  )
}

test "two spellings of one file count as two files" {
  files: Files = [("drawer.txt", "15 60\n")]
  expect run("-m 1h -p 16h -b drawer.txt -b ./drawer.txt", files) == run("-m 1h -p 16h 15 15 60 60")
  expect_report(
    "--motor 1h --period 16h --box drawer.txt --box ./drawer.txt",
    """
      Pair 1  15-tooth gear on the motor drives 60-tooth gear on shaft 1
      Pair 2  15-tooth gear on shaft 1 drives 60-tooth gear on the ornament
      Ratio   16:1 (motor turns to ornament turns)
      Wanted  16h per turn
      Actual  16h per turn
      Drift   none, the train is exact
      """,
    files,
  )
}
