// Gathers the box from the gears on the command line and those in each --box file.
must only panic explicitly

import cli
import io
import ./gear { Gear }
import ./refusal { refuse }
import ./words

// Only the first problem is reported: a bad typed gear, then a repeated name, then a bad file.
pub fn read_box(typed: [Text], files: [cli.File]) -> List<Gear> {
  var gears = typed.map(word => words.read_gear(word)) catch bad { refuse(bad.message) }
  refuse_repeats(files)
  for file in files { gears.append(read_box_file(file)) }
  gears
}

// Only the spellings are compared, so two names for one file count as two files.
fn refuse_repeats(files: [cli.File]) {
  var names = Set<Text>()
  for file in files {
    if names.has(file.text()) {
      refuse("--box {file.text()} is given twice, which would count its gears twice")
    }

    names.add(file.text())
  }
}

fn read_box_file(file: cli.File) -> List<Gear> {
  // A reader is used so that the file can be a pipe.
  contents = io.reader(file.path()).read_all() catch e { refuse("can't read {e.unquoted()}") }
  words.read_lines(contents) catch bad { refuse("{file.text()}, {bad.message}") }
}
