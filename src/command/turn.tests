// The Idler line and the note, with --turn.
import sim
import server/scenarios
import /src/helpers { PitchCount, Sizes, SmallBoxSize, any_box, in_pitches }
import /src/main { Files, Minutes, expect_report, run, words_for }
import /src/turning { Way }

with scenarios

// Returns the way that the ornament turns for each thing that this report says I could build.
fn ways_advised(text: Str) -> List<Way> {
  var ways = List<Way>(), reversals = 0
  for line in text.lines() {
    match line.cut(' ').0 {
      "Pair" | "Idler" => reversals += 1  // An Idler line adds a gear, or reverses the motor.
      "Ratio" => ways.push(if reversals % 2 == 0 { :same } else { :opposite })
      "Note" => ways.push(if line.contains("reversed") { :opposite } else { :same })
      "Wanted" | "Actual" | "Drift" | "Alone" => {}
      else => panic("a new kind of line, whose advice has to be followed here too")
    }
  }

  ways
}

test "one pair needs an idler to turn the same way as the motor" {
  expect_report(
    "--motor 1h --period 4h --turn same 15 60 14 22",
    """
      Pair 1  15-tooth gear on the motor drives 60-tooth gear on the ornament
      Idler   14-tooth gear between the gears of pair 1
      Ratio   4:1 (motor turns to ornament turns)
      Wanted  4h per turn
      Actual  4h per turn
      Drift   none, the train is exact
      """,
  )
}

test "one pair already turns the opposite way" {
  expect_report(
    "--motor 1h --period 4h --turn opposite 15 60 14 22",
    """
      Pair 1  15-tooth gear on the motor drives 60-tooth gear on the ornament
      Ratio   4:1 (motor turns to ornament turns)
      Wanted  4h per turn
      Actual  4h per turn
      Drift   none, the train is exact
      """,
  )
}

test "two pairs already turn the same way" {
  expect_report(
    "--motor 1h --period 15h --turn same 10@b 50@b 12@a 36@a 7@a 7@b",
    """
      Pair 1  10-tooth gear on the motor drives 50-tooth gear on shaft 1 (pitch b)
      Pair 2  12-tooth gear on shaft 1 drives 36-tooth gear on the ornament (pitch a)
      Ratio   15:1 (motor turns to ornament turns)
      Wanted  15h per turn
      Actual  15h per turn
      Drift   none, the train is exact
      """,
  )
}

test "the idler has its pair's pitch, so a smaller gear that's alone is passed over" {
  expect_report(
    "--motor 1h --period 12h -t OPPOSITE 8@lego 32@lego 12@m1 36@m1 7@m1 5@m0.5",
    """
      Pair 1  8-tooth gear on the motor drives 32-tooth gear on shaft 1 (pitch lego)
      Pair 2  12-tooth gear on shaft 1 drives 36-tooth gear on the ornament (pitch m1)
      Idler   7-tooth gear between the gears of pair 2 (pitch m1)
      Ratio   12:1 (motor turns to ornament turns)
      Wanted  12h per turn
      Actual  12h per turn
      Drift   none, the train is exact
      Alone   5@m0.5 has nothing to mesh with
      """,
  )
}

test "the last --turn counts, and of two equal idlers the earlier pair's is used" {
  expect_report(
    "--motor 1h --period 15h --turn same --turn opposite 10@b 50@b 12@a 36@a 7@a 7@b",
    """
      Pair 1  10-tooth gear on the motor drives 50-tooth gear on shaft 1 (pitch b)
      Pair 2  12-tooth gear on shaft 1 drives 36-tooth gear on the ornament (pitch a)
      Idler   7-tooth gear between the gears of pair 1 (pitch b)
      Ratio   15:1 (motor turns to ornament turns)
      Wanted  15h per turn
      Actual  15h per turn
      Drift   none, the train is exact
      """,
  )
}

test "the idler may come from a file, here one whose lines end with carriage returns" {
  files: Files = [("box.txt", "# clock parts\r@m0.5 14 22 23 25 36 86 90 99\r")]
  expect_report(
    "--motor 12h --period moon --turn same --box box.txt",
    """
      Pair 1  22-tooth gear on the motor drives 86-tooth gear on shaft 1 (pitch m0.5)
      Pair 2  23-tooth gear on shaft 1 drives 90-tooth gear on shaft 2 (pitch m0.5)
      Pair 3  25-tooth gear on shaft 2 drives 99-tooth gear on the ornament (pitch m0.5)
      Idler   14-tooth gear between the gears of pair 1 (pitch m0.5)
      Ratio   6966:115 (motor turns to ornament turns)
      Wanted  29d 12h 44m 2.89s per turn
      Actual  30d 6h 53m 13.043s per turn
      Drift   18h 9m 10.154s slow per turn (2.561%)
      """,
    files,
  )
}

test "with no gear to spare the motor is reversed, and the other lines stay" {
  expect_report(
    "-m 1h -p 1h --turn=Same 20@a 30@a 8",
    """
      Pair 1  30-tooth gear on the motor drives 20-tooth gear on the ornament (pitch a)
      Idler   none, so reverse the motor
      Ratio   2:3 (motor turns to ornament turns)
      Wanted  1h per turn
      Actual  40m per turn
      Drift   20m fast per turn (33.333%)
      Note    the motor alone, with no gears, does at least as well
      Alone   8 has nothing to mesh with
      """,
  )
}

test "the motor alone has to be reversed to turn the opposite way" {
  expect_report(
    "--motor 1d --period 1d --turn opposite 20 20 30",
    """
      Pair 1  20-tooth gear on the motor drives 20-tooth gear on the ornament
      Ratio   1:1 (motor turns to ornament turns)
      Wanted  1d per turn
      Actual  1d per turn
      Drift   none, the train is exact
      Note    the motor alone, reversed and with no gears, does at least as well
      """,
  )
}

test "the motor alone already turns the same way" {
  expect_report(
    "--motor 1d --period 1d --turn same 20 20 30",
    """
      Pair 1  20-tooth gear on the motor drives 20-tooth gear on the ornament
      Idler   30-tooth gear between the gears of pair 1
      Ratio   1:1 (motor turns to ornament turns)
      Wanted  1d per turn
      Actual  1d per turn
      Drift   none, the train is exact
      Note    the motor alone, with no gears, does at least as well
      """,
  )
}

test "the motor may have to be reversed both for the train and by itself" {
  expect_report(
    "--motor 1d --period 1d --turn opposite 20@m1 21@m1 30@m1 31@m1 9",
    """
      Pair 1  21-tooth gear on the motor drives 20-tooth gear on shaft 1 (pitch m1)
      Pair 2  30-tooth gear on shaft 1 drives 31-tooth gear on the ornament (pitch m1)
      Idler   none, so reverse the motor
      Ratio   62:63 (motor turns to ornament turns)
      Wanted  1d per turn
      Actual  23h 37m 8.571s per turn
      Drift   22m 51.429s fast per turn (1.587%)
      Note    the motor alone, reversed and with no gears, does at least as well
      Alone   9 has nothing to mesh with
      """,
  )
}

test "whichever advice I follow, the ornament turns as asked, and --turn changes nothing else" (
  size: SmallBoxSize,
  kinds: (Sizes, Sizes),
  pitches: PitchCount,
  minutes: Minutes,
) {
  gears = in_pitches(any_box(size + pitches + 1, kinds), pitches)

  // The note only comes up if the period is near the motor's.
  period = sim.one_of(["7m", "7m{minutes}s", "{minutes}m"])
  arguments = "-m 7m -p {period} {words_for(gears)}"
  plain = run(arguments).stdout
  for way in Way.all {
    text = run("{arguments} --turn {way.name}").stdout
    expect ways_advised(text) == List.filled(1 + plain.count("Note"), way)
    expect text.replace("reversed and ", "").lines().filter(line => not line.starts_with("Idler"))
      == plain.lines()
  }
}
