// These tests run the real main on a simulated machine, to see that it passes on all of its input.
// Those in command/ use the same helpers to check what it prints, with a file for each subject.
import sim
import server/scenarios { CommandResult, run_command, write_file }
import ./helpers { PitchCount, Sizes, SmallBoxSize, any_box, in_pitches, unmarked }

with scenarios

// Each file's name and contents.
pub type Files = List<(Text, Text)>

// Runs the command on a new machine, which has just these files.
pub fn run(arguments: Str, files: Files = []) -> CommandResult {
  var outcome = CommandResult {}
  scenarios.run(main, autostart: false, () => {
    for (name, contents) in files { write_file(name, contents) }
    outcome = run_command(arguments)
  })

  outcome
}

// `lines` is the whole report, but for its last line end.
pub fn expect_report(arguments: Str, lines: Str, files: Files = []) {
  expect run(arguments, files) == CommandResult { stdout: "{lines}\n" }
}

pub fn expect_refusal(arguments: Str, message: Str, files: Files = []) {
  expect run(arguments, files) == CommandResult { exit_code: 2, stderr: "gears: {message}\n" }
}

fn word_for(gear: Gear) -> Text {
  if gear.pitch.is_empty() { "{gear.teeth}" } else { "{gear.teeth}@{gear.pitch}" }
}

pub fn words_for(gears: [Gear]) -> Text { gears.map(gear => word_for(gear)).join(" ") }

// Returns a file of these gears, which starts and ends in any of the ways that it may. If it ran on
// into the next file, its last number, its comment or its pitch would spoil that one.
fn file_of(gears: [Gear]) -> Text {
  start = sim.one_of(["", "\u{feff}"])
  end = sim.one_of(["", "\n", "\r", "\r\n", " # the end", "\n@spare"])
  "{start}{words_for(gears)}{end}"
}

pub type Minutes = Int where 1 <= it <= 500
type FileCount = Int where 1 <= it <= 4

table Phrase   | text: Str {
  motor        | "--motor 1rph"
  short_motor  | "-m 12h"
  period       | "--period moon"
  short_period | "-p 3h"
  joined       | "--period=term"
  turn         | "--turn same"
  short_turn   | "-t opposite"
  bare_motor   | "-m"
  bare_period  | "--period"
  gear         | "59"
  gears        | "8 012 1625"
  zero         | "0"
  marked       | "8@m1 24@M1"
  too_large    | "1626"
  signed       | "+9"
  negative     | "-9"
  word         | "moon"
  end          | "--"
}

test "the usual command line is read just as std/cli reads it" (phrases: List<Phrase>) {
  arguments = "-m 1rpm 10 -p 7m " + phrases.first_items(4).map(phrase => phrase.text).join(" ")

  // An option that's joined to its value is left to std/cli, and the later one overrides it.
  expect run(arguments) == run("--motor=9s {arguments}")
}

test "every gear that's typed is searched, however the command line is read" (
  size: SmallBoxSize,
  kinds: (Sizes, Sizes),
  minutes: Minutes,
) {
  gears = any_box(size + 2, kinds)
  best =
    search.best_train(unmarked(gears), Ratio { motor: minutes, ornament: 7 }) else panic("no train")
  expected = CommandResult {
    stdout: report.describe(best, none, :not_needed, [], Fraction(420), Fraction(60 * minutes)),
  }

  box = gears.map(gear => "{gear}").join(" ")
  expect run("--motor 7m --period {minutes}m {box}") == expected
  expect run("--motor=7m --period={minutes}m {box}") == expected
}

test "every gear is searched, however they're divided among files and the command line" (
  size: SmallBoxSize,
  kinds: (Sizes, Sizes),
  pitches: PitchCount,
  files: FileCount,
  minutes: Minutes,
) {
  // There are more gears than pitches, so two of them mesh.
  gears = in_pitches(any_box(size + pitches + 1, kinds), pitches)
  way = sim.one_of(Way.all)
  expected = report_best(gears, Fraction(420), Fraction(60 * minutes), way)

  var arguments: List<Text> = ["-m 7m", "-p {minutes}m", "-t {way.name}"]
  var drawers = List.filled(files, List<Gear>())
  for gear in gears {
    at = Sim.below(files + 1)
    if at < files { drawers[at].push(gear) } else { arguments.push(word_for(gear)) }
  }

  for at in 0..files {
    option = sim.one_of(["-b ", "--box ", "--box="])
    arguments.insert(Sim.below(arguments.size + 1), "{option}drawer{at}")
  }

  contents = List.filled_by(files, at => ("drawer{at}", file_of(drawers[at])))
  expect run(arguments.join(" "), contents) == CommandResult { stdout: expected }
}
