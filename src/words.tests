import sim
import ./helpers { PitchCount, Sizes, SmallBoxSize, any_box, in_pitches, marked, pitches, unmarked }

fn message_for(word: Str) -> Text {
  _ = read_gear(word) catch bad { return bad.message }
  "accepted"
}

test "a pitch is a name, in lower case" {
  expect read_gear("24") == Gear { teeth: 24, pitch: "" }
  expect read_gear("024@M0.50") == Gear { teeth: 24, pitch: "m0.50" }
  expect read_gear("1625@-") == Gear { teeth: 1625, pitch: "-" }
  expect read_gear("1@{"Z".repeat(20)}") == Gear { teeth: 1, pitch: "z".repeat(20) }
}

test "a bad pitch's message quotes the whole word" {
  word = each("24@", "24@m_1", "24@m1@m1", "24@m 1", "24@m1\r", "24@é", "24@{"z".repeat(21)}")
  expect message_for(word).starts_with("\"{word}\" has a bad pitch")
}

test "so does that of a bad tooth count before a pitch" {
  for word in ["@m1", "0@m1", "+8@m1", "8.5@m1", "m1@8"] {
    expect message_for(word).starts_with("\"{word}\" doesn't start with a tooth count")
  }

  expect message_for("1626@M1").starts_with("\"1626@M1\" is too large")
}

test "a line's pitch lasts for that line, and a gear's own mark wins" {
  expect read_lines(" \t@M1 8 9@lego 10\n11\n@lego\n12")
    == marked("m1", [8]) + marked("lego", [9]) + marked("m1", [10]) + unmarked([11, 12])
}

test "a comment runs to the end of its line, whatever is in it" {
  expect read_lines("8#9 @\r10 # 11\r\n#\n12\r") == unmarked([8, 10, 12])
  expect read_lines(concat(["8 # caf", [0xe9], "\n9"])) == unmarked([8, 9])
  expect read_lines(each("", "\u{feff}", "# 8", "@m1#")).is_empty()
}

test "a bad word's message has its line, counting blank ones" {
  end = each("\n", "\r\n", "\r")
  (line, word) = each(
    ("8 @m1", "@m1"),
    ("@m1 @m1", "@m1"),
    ("@ 8", "@"),
    ("@m_1", "@m_1"),
    ("@m1 8@", "8@"),
    ("8,9", "8,9"),
    ("8\u{c}9", "8\u{c}9"),
    ("\u{feff}8", "\u{feff}8"),
  )

  _ = read_lines("\u{feff}8{end}{end}{line}{end}x") catch bad {
    expect bad.message.starts_with("line 3: \"{word}\" ")
    return
  }

  panic("the file was accepted")
}

test "a box reads back from a file, however it's laid out" (
  size: SmallBoxSize,
  kinds: (Sizes, Sizes),
  count: PitchCount,
) {
  gears = in_pitches(any_box(2 * size, kinds), count)
  var text = "", line_pitch = ""
  if Sim.below(2) == 0 { text.add("\u{feff}") }
  for gear in gears {
    if Sim.below(3) == 0 or (gear.pitch.is_empty() and not line_pitch.is_empty()) {
      line_pitch = if gear.pitch.is_empty() { "" } else { pitches[Sim.below(count)] }
      text.add(sim.one_of(["\n", "\r\n", "\n\n\t", "# 7 @x\n"]))
      if not line_pitch.is_empty() { text.add("@{line_pitch.upper_ascii()}") }
    }

    text.add("{sim.one_of([" ", "\t", "  "])}{gear.teeth}")
    if gear.pitch != line_pitch { text.add("@{gear.pitch}") }
  }

  expect read_lines(text) == gears
}

test "any bytes are read or refused, without a crash" (contents: List<u8>) {
  _ = read_lines(contents) catch bad {
    expect bad.message.starts_with("line ")
    return
  }
}
