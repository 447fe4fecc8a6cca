// These tests run the real main on a simulated machine.
import sim
import server/scenarios { CommandResult, run_command, write_file }
import ./helpers { PitchCount, Sizes, SmallBoxSize, any_box, in_pitches, unmarked }

with scenarios

// Each file's name and contents.
type Files = List<(Text, Text)>

// Runs the command on a new machine, which has just these files.
fn run(arguments: Str, files: Files = []) -> CommandResult {
  var outcome = CommandResult {}
  scenarios.run(main, autostart: false, () => {
    for (name, contents) in files { write_file(name, contents) }
    outcome = run_command(arguments)
  })

  outcome
}

// `lines` is the whole report, but for its last line end.
fn expect_report(arguments: Str, lines: Str, files: Files = []) {
  expect run(arguments, files) == CommandResult { stdout: "{lines}\n" }
}

fn expect_refusal(arguments: Str, message: Str, files: Files = []) {
  expect run(arguments, files) == CommandResult { exit_code: 2, stderr: "gears: {message}\n" }
}

test "a clock's minute hand drives its hour hand exactly" {
  expect_report(
    "--motor 1rph --period 12h 40 12 17 36 10",
    """
      Pair 1  10-tooth gear on the motor drives 36-tooth gear on shaft 1
      Pair 2  12-tooth gear on shaft 1 drives 40-tooth gear on the ornament
      Ratio   12:1 (motor turns to ornament turns)
      Wanted  12h per turn
      Actual  12h per turn
      Drift   none, the train is exact
      """,
  )
}

test "the classic moon dial has 59 teeth for two moons" {
  expect_report(
    "-m 12h -p moon 1 58 59",
    """
      Pair 1  1-tooth gear on the motor drives 59-tooth gear on the ornament
      Ratio   59:1 (motor turns to ornament turns)
      Wanted  29d 12h 44m 2.89s per turn
      Actual  29d 12h per turn
      Drift   44m 2.89s fast per turn (0.104%)
      """,
  )
}

test "numbers are accepted up to the limits of the arithmetic, and refused past them" {
  too_wide =
    "the ratio of --period to --motor would overflow the arithmetic: in lowest terms, both "
      + "of its parts have to be below 2^63. Use fewer digits, or times that are closer together"
  expect run("-m 1s -p 9223372036854775807s 1 1625").stdout.contains("Ratio   1625:1 ")
  expect run("-m 9223372036854775807s -p 1s 1 1625").stdout.contains("Ratio   1:1625 ")
  expect run("-m 1{"0".repeat(40)}s -p 2{"0".repeat(40)}s 1 2").stdout.contains("exact")
  expect_refusal("-m 1s -p 9223372036854775808s 1 2", too_wide)
  expect_refusal("-m 9223372036854775808s -p 1s 1 2", too_wide)
  expect_refusal("-m 1s -p 1.00000000000000000001s 1 2", too_wide)
  for teeth in ["1626", "65537", "99999999999999999999999"] {
    expect_refusal(
      "-m 1s -p 2s 1 {teeth}",
      "a gear of {teeth} teeth would overflow the arithmetic: the limit is 1625",
    )
  }
}

test "each other mistake has its own message" {
  expect_refusal("-m 1rpm -p moon", "the box needs at least two gears")
  expect_refusal("-m 1rpm -p moon 20", "the box needs at least two gears")
  expect_refusal("-m 0rpm -p moon 8 9", "--motor has to be more than zero")
  expect_refusal("-m 1rpm -p 0d 8 9", "--period has to be more than zero")
  expect_refusal(
    "-m 5 -p moon 8 9",
    "--motor has to be a speed such as 2.5rpm, or the time of one turn such as 12h",
  )

  expect_refusal(
    "-m 1rpm -p soon 8 9",
    "--period has to be moon, pregnancy, term or a time such as 29d12h44m",
  )

  for teeth in ["0", "-8", "8.5", "8,9"] {
    expect_refusal(
      "-m 1rpm -p moon 20 {teeth}",
      "\"{teeth}\" isn't a tooth count, which is a whole number from 1 to 1625",
    )
  }
}

table Phrase   | text: Str {
  motor        | "--motor 1rph"
  short_motor  | "-m 12h"
  period       | "--period moon"
  short_period | "-p 3h"
  joined       | "--period=term"
  turn         | "--turn same"
  short_turn   | "-t opposite"
  bare_motor   | "-m"
  bare_period  | "--period"
  gear         | "59"
  gears        | "8 012 1625"
  zero         | "0"
  marked       | "8@m1 24@M1"
  too_large    | "1626"
  signed       | "+9"
  negative     | "-9"
  word         | "moon"
  end          | "--"
}

test "the usual command line is read just as std/cli reads it" (phrases: List<Phrase>) {
  arguments = "-m 1rpm 10 -p 7m " + phrases.first_items(4).map(phrase => phrase.text).join(" ")

  // An option that's joined to its value is left to std/cli, and the later one overrides it.
  expect run(arguments) == run("--motor=9s {arguments}")
}

type Minutes = Int where 1 <= it <= 500

test "every gear that's typed is searched, however the command line is read" (
  size: SmallBoxSize,
  kinds: (Sizes, Sizes),
  minutes: Minutes,
) {
  gears = any_box(size + 2, kinds)
  best =
    search.best_train(unmarked(gears), Ratio { motor: minutes, ornament: 7 }) else panic("no train")
  expected = CommandResult {
    stdout: report.describe(best, none, :not_needed, [], Fraction(420), Fraction(60 * minutes)),
  }

  box = gears.map(gear => "{gear}").join(" ")
  expect run("--motor 7m --period {minutes}m {box}") == expected
  expect run("--motor=7m --period={minutes}m {box}") == expected
}

test "a missing option is reported" {
  expect run("-m 1rpm 8 9").stderr.contains("--period")
  expect run("-p moon 8 9").stderr.contains("--motor")
}

test "each pair meshes, and one shaft can carry two pitches" {
  expect_report(
    "--motor 1h --period 12h 10@m1 120@lego 12@m1 36@M1 8@lego 32@lego",
    """
      Pair 1  8-tooth gear on the motor drives 32-tooth gear on shaft 1 (pitch lego)
      Pair 2  12-tooth gear on shaft 1 drives 36-tooth gear on the ornament (pitch m1)
      Ratio   12:1 (motor turns to ornament turns)
      Wanted  12h per turn
      Actual  12h per turn
      Drift   none, the train is exact
      """,
  )
}

test "the smallest driver gets the driven gear that it meshes with" {
  expect_report(
    "--motor 1h --period 15h 8@b 40@b 10@a 30@a",
    """
      Pair 1  8-tooth gear on the motor drives 40-tooth gear on shaft 1 (pitch b)
      Pair 2  10-tooth gear on shaft 1 drives 30-tooth gear on the ornament (pitch a)
      Ratio   15:1 (motor turns to ornament turns)
      Wanted  15h per turn
      Actual  15h per turn
      Drift   none, the train is exact
      """,
  )
}

test "of several pitches that would do, unmarked goes first, and then the first by name" {
  expect_report(
    "--motor 1h --period 9h 10@lego 30@lego 10@m1 30@m1 30@m1 10 30",
    """
      Pair 1  10-tooth gear on the motor drives 30-tooth gear on shaft 1
      Pair 2  10-tooth gear on shaft 1 drives 30-tooth gear on the ornament (pitch lego)
      Ratio   9:1 (motor turns to ornament turns)
      Wanted  9h per turn
      Actual  9h per turn
      Drift   none, the train is exact
      """,
  )
}

test "a bad pitch is refused, and so is a box in which no two gears mesh" {
  expect_refusal("--motor 1rph --period moon 10@m1", "the box needs at least two gears")
  expect_refusal(
    "--motor 1rph --period moon 10@m1 60@lego 24",
    "no two gears in the box mesh, as each has a different pitch",
  )

  expect_refusal(
    "--motor 1rph --period moon 10 60 24@",
    "\"24@\" has a bad pitch: a pitch is 1 to 20 ASCII letters, digits, dots or hyphens",
  )

  expect_refusal(
    "--motor 1rph --period moon @m1 10 60",
    "\"@m1\" doesn't start with a tooth count, which is a whole number from 1 to 1625",
  )
}

test "each gear that's the only one of its pitch gets a line at the end" {
  expect_report(
    "--motor 1h --period 1h 24@m0.50 20@m0.5 30@m0.5 24 20@48dp",
    """
      Pair 1  30-tooth gear on the motor drives 20-tooth gear on the ornament (pitch m0.5)
      Ratio   2:3 (motor turns to ornament turns)
      Wanted  1h per turn
      Actual  40m per turn
      Drift   20m fast per turn (33.333%)
      Note    the motor alone, with no gears, does at least as well
      Alone   24 has nothing to mesh with
      Alone   20@48dp has nothing to mesh with
      Alone   24@m0.50 has nothing to mesh with
      """,
  )
}

test "a file's gears are added to those on the command line" {
  files: Files = [
    (
      "box.txt",
      "\u{feff}# The scrap box, 3 drawers\r\n@m0.5 8 10 10 11 59 60 73   # from a printer\r\n\r\n"
        + "@48DP\t12 36 89 96 24@lego\r\n8@lego 40@lego #56@lego is cracked\r\n15 127",
    ),
  ]
  expect_report(
    "--motor 12h --period moon --box box.txt 48@48dp",
    """
      Pair 1  8-tooth gear on the motor drives 60-tooth gear on shaft 1 (pitch m0.5)
      Pair 2  10-tooth gear on shaft 1 drives 73-tooth gear on shaft 2 (pitch m0.5)
      Pair 3  89-tooth gear on shaft 2 drives 96-tooth gear on the ornament (pitch 48dp)
      Ratio   5256:89 (motor turns to ornament turns)
      Wanted  29d 12h 44m 2.89s per turn
      Actual  29d 12h 40m 26.966s per turn
      Drift   3m 35.923s fast per turn (0.00846%)
      """,
    files,
  )
}

test "a second box file adds to the first" {
  files: Files = [("one", "15 60\n"), ("two", "10 30\n")]
  expect_report(
    "--motor 1h --period 4h --box one --box two",
    """
      Pair 1  15-tooth gear on the motor drives 60-tooth gear on the ornament
      Ratio   4:1 (motor turns to ornament turns)
      Wanted  4h per turn
      Actual  4h per turn
      Drift   none, the train is exact
      """,
    files,
  )
}

type FileCount = Int where 1 <= it <= 4

fn word_for(gear: Gear) -> Text {
  if gear.pitch.is_empty() { "{gear.teeth}" } else { "{gear.teeth}@{gear.pitch}" }
}

fn words_for(gears: [Gear]) -> Text { gears.map(gear => word_for(gear)).join(" ") }

// Writes these gears in any of the ways that a file may start and end. If it ran on into the next
// file, its last number, its comment or its pitch would spoil that one.
fn file_of(gears: [Gear]) -> Text {
  start = sim.one_of(["", "\u{feff}"])
  end = sim.one_of(["", "\n", "\r", "\r\n", " # the end", "\n@spare"])
  "{start}{words_for(gears)}{end}"
}

test "every gear is searched, however they're divided among files and the command line" (
  size: SmallBoxSize,
  kinds: (Sizes, Sizes),
  pitches: PitchCount,
  files: FileCount,
  minutes: Minutes,
) {
  // There are more gears than pitches, so two of them mesh.
  gears = in_pitches(any_box(size + pitches + 1, kinds), pitches)
  way = sim.one_of(Way.all)
  expected = report_best(gears, Fraction(420), Fraction(60 * minutes), way)

  var arguments: List<Text> = ["-m 7m", "-p {minutes}m", "-t {way.name}"]
  var drawers = List.filled(files, List<Gear>())
  for gear in gears {
    at = Sim.below(files + 1)
    if at < files { drawers[at].push(gear) } else { arguments.push(word_for(gear)) }
  }

  for at in 0..files {
    option = sim.one_of(["-b ", "--box ", "--box="])
    arguments.insert(Sim.below(arguments.size + 1), "{option}drawer{at}")
  }

  contents = List.filled_by(files, at => ("drawer{at}", file_of(drawers[at])))
  expect run(arguments.join(" "), contents) == CommandResult { stdout: expected }
}

test "a file's refusal names it" {
  files: Files = [("box.txt", "# drawer 1\n@m1 10 60\n12 @lego 40\n")]
  expect_refusal(
    "--motor 1rph --period moon --box box.txt",
    "box.txt, line 3: \"@lego\" doesn't start with a tooth count, which is a whole number from 1 "
      + "to 1625",
    files,
  )

  expect_refusal(
    "-m 1h -p 2h -b gone.txt 10 20",
    "can't read gone.txt: no such file or folder",
    files,
  )
}

test "copies add up across files, each of which has its own start and end" {
  files: Files = [
    ("one", "\u{feff}@m1 10 30 # no line end"),
    ("two", "\u{feff}10@m1 12\r\n30@M1\r\n"),
  ]
  expect_report(
    "--motor 1h --period 9h --box one --box two 7",
    """
      Pair 1  10-tooth gear on the motor drives 30-tooth gear on shaft 1 (pitch m1)
      Pair 2  10-tooth gear on shaft 1 drives 30-tooth gear on the ornament (pitch m1)
      Ratio   9:1 (motor turns to ornament turns)
      Wanted  9h per turn
      Actual  9h per turn
      Drift   none, the train is exact
      """,
    files,
  )
}

test "the first problem is reported, taking the typed gears and then the files in order" {
  fault = "isn't a tooth count, which is a whole number from 1 to 1625"
  files: Files = [
    ("one", "15 60\n20 40\n22\n"),
    ("two", "10 30\n12 x\n"),
    ("three", "14 28\n"),
    ("four", "y\n"),
  ]
  expect_refusal("-m 1h -p 4h --box one --box two --box three", "two, line 2: \"x\" {fault}", files)
  expect_refusal("-m 1h -p 4h -b two -b four -b gone", "two, line 2: \"x\" {fault}", files)
  expect_refusal("-m 1h -p 4h -b four -b two", "four, line 1: \"y\" {fault}", files)
  expect_refusal(
    "-m 1h -p 4h -b gone -b two -b one",
    "can't read gone: no such file or folder",
    files,
  )
  expect_refusal("-m 1h -p 4h -b gone -b two -b two z", "\"z\" {fault}", files)
}

test "a name that's given twice is refused before any file is read" {
  message = "--box drawer.txt is given twice, which would count its gears twice"
  files: Files = [("drawer.txt", "15 60\n"), ("two", "10 30\n")]
  expect_refusal(
    "--motor 1h --period 16h --box drawer.txt --box two --box drawer.txt",
    message,
    files,
  )
  expect_refusal("-m 1h -p 16h -b gone -b drawer.txt --box=drawer.txt", message, files)
}

test "two spellings of one file count as two files" {
  files: Files = [("drawer.txt", "15 60\n")]
  expect run("-m 1h -p 16h -b drawer.txt -b ./drawer.txt", files) == run("-m 1h -p 16h 15 15 60 60")
}

test "one pair needs an idler to turn the same way as the motor" {
  expect_report(
    "--motor 1h --period 4h --turn same 15 60 14 22",
    """
      Pair 1  15-tooth gear on the motor drives 60-tooth gear on the ornament
      Idler   14-tooth gear between the gears of pair 1
      Ratio   4:1 (motor turns to ornament turns)
      Wanted  4h per turn
      Actual  4h per turn
      Drift   none, the train is exact
      """,
  )
}

test "one pair already turns the opposite way" {
  expect_report(
    "--motor 1h --period 4h --turn opposite 15 60 14 22",
    """
      Pair 1  15-tooth gear on the motor drives 60-tooth gear on the ornament
      Ratio   4:1 (motor turns to ornament turns)
      Wanted  4h per turn
      Actual  4h per turn
      Drift   none, the train is exact
      """,
  )
}

test "the idler has its pair's pitch, so a smaller gear that's alone is passed over" {
  expect_report(
    "--motor 1h --period 12h -t OPPOSITE 8@lego 32@lego 12@m1 36@m1 7@m1 5@m0.5",
    """
      Pair 1  8-tooth gear on the motor drives 32-tooth gear on shaft 1 (pitch lego)
      Pair 2  12-tooth gear on shaft 1 drives 36-tooth gear on the ornament (pitch m1)
      Idler   7-tooth gear between the gears of pair 2 (pitch m1)
      Ratio   12:1 (motor turns to ornament turns)
      Wanted  12h per turn
      Actual  12h per turn
      Drift   none, the train is exact
      Alone   5@m0.5 has nothing to mesh with
      """,
  )
}

test "the last --turn counts, and of two equal idlers the earlier pair's is used" {
  expect_report(
    "--motor 1h --period 15h --turn same --turn opposite 10@b 50@b 12@a 36@a 7@a 7@b",
    """
      Pair 1  10-tooth gear on the motor drives 50-tooth gear on shaft 1 (pitch b)
      Pair 2  12-tooth gear on shaft 1 drives 36-tooth gear on the ornament (pitch a)
      Idler   7-tooth gear between the gears of pair 1 (pitch b)
      Ratio   15:1 (motor turns to ornament turns)
      Wanted  15h per turn
      Actual  15h per turn
      Drift   none, the train is exact
      """,
  )
}

test "two pairs already turn the same way" {
  expect_report(
    "--motor 1h --period 15h --turn same 10@b 50@b 12@a 36@a 7@a 7@b",
    """
      Pair 1  10-tooth gear on the motor drives 50-tooth gear on shaft 1 (pitch b)
      Pair 2  12-tooth gear on shaft 1 drives 36-tooth gear on the ornament (pitch a)
      Ratio   15:1 (motor turns to ornament turns)
      Wanted  15h per turn
      Actual  15h per turn
      Drift   none, the train is exact
      """,
  )
}

test "the idler may come from a file, here one whose lines end with carriage returns" {
  files: Files = [("box.txt", "# clock parts\r@m0.5 14 22 23 25 36 86 90 99\r")]
  expect_report(
    "--motor 12h --period moon --turn same --box box.txt",
    """
      Pair 1  22-tooth gear on the motor drives 86-tooth gear on shaft 1 (pitch m0.5)
      Pair 2  23-tooth gear on shaft 1 drives 90-tooth gear on shaft 2 (pitch m0.5)
      Pair 3  25-tooth gear on shaft 2 drives 99-tooth gear on the ornament (pitch m0.5)
      Idler   14-tooth gear between the gears of pair 1 (pitch m0.5)
      Ratio   6966:115 (motor turns to ornament turns)
      Wanted  29d 12h 44m 2.89s per turn
      Actual  30d 6h 53m 13.043s per turn
      Drift   18h 9m 10.154s slow per turn (2.561%)
      """,
    files,
  )
}

test "with no gear to spare the motor is reversed, and the other lines stay" {
  expect_report(
    "-m 1h -p 1h --turn=Same 20@a 30@a 8",
    """
      Pair 1  30-tooth gear on the motor drives 20-tooth gear on the ornament (pitch a)
      Idler   none, so reverse the motor
      Ratio   2:3 (motor turns to ornament turns)
      Wanted  1h per turn
      Actual  40m per turn
      Drift   20m fast per turn (33.333%)
      Note    the motor alone, with no gears, does at least as well
      Alone   8 has nothing to mesh with
      """,
  )
}

test "the motor alone has to be reversed to turn the opposite way" {
  expect_report(
    "--motor 1d --period 1d --turn opposite 20 20 30",
    """
      Pair 1  20-tooth gear on the motor drives 20-tooth gear on the ornament
      Ratio   1:1 (motor turns to ornament turns)
      Wanted  1d per turn
      Actual  1d per turn
      Drift   none, the train is exact
      Note    the motor alone, reversed and with no gears, does at least as well
      """,
  )
}

test "the motor alone already turns the same way" {
  expect_report(
    "--motor 1d --period 1d --turn same 20 20 30",
    """
      Pair 1  20-tooth gear on the motor drives 20-tooth gear on the ornament
      Idler   30-tooth gear between the gears of pair 1
      Ratio   1:1 (motor turns to ornament turns)
      Wanted  1d per turn
      Actual  1d per turn
      Drift   none, the train is exact
      Note    the motor alone, with no gears, does at least as well
      """,
  )
}

// Returns the way that the ornament turns for each thing that this report says I could build.
fn ways_advised(text: Str) -> List<Way> {
  var ways = List<Way>(), reversals = 0
  for line in text.lines() {
    match line.cut(' ').0 {
      "Pair" | "Idler" => reversals += 1  // An Idler line adds a gear, or reverses the motor.
      "Ratio" => ways.push(if reversals % 2 == 0 { :same } else { :opposite })
      "Note" => ways.push(if line.contains("reversed") { :opposite } else { :same })
      "Wanted" | "Actual" | "Drift" | "Alone" => {}
      else => panic("a new kind of line, whose advice has to be followed here too")
    }
  }

  ways
}

test "whichever advice I follow, the ornament turns as asked, and --turn changes nothing else" (
  size: SmallBoxSize,
  kinds: (Sizes, Sizes),
  pitches: PitchCount,
  minutes: Minutes,
) {
  gears = in_pitches(any_box(size + pitches + 1, kinds), pitches)

  // The note only comes up if the period is near the motor's.
  period = sim.one_of(["7m", "7m{minutes}s", "{minutes}m"])
  arguments = "-m 7m -p {period} {words_for(gears)}"
  plain = run(arguments).stdout
  for way in Way.all {
    text = run("{arguments} --turn {way.name}").stdout
    expect ways_advised(text) == List.filled(1 + plain.count("Note"), way)
    expect text.replace("reversed and ", "").lines().filter(line => not line.starts_with("Idler"))
      == plain.lines()
  }
}

test "any other way is refused, if it's the one that counts" {
  message = "--turn has to be same or opposite"
  for turn in ["--turn clockwise", "-t sam", "-t 12", "--turn=", "-t same -t back"] {
    expect_refusal("--motor 1h --period 4h {turn} 15 60 14 22", message)
  }

  expect run("-m 1h -p 4h -t back -t same 15 60") == run("-m 1h -p 4h -t same 15 60")
}
