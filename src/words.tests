fn message_for(word: Str) -> Text {
  _ = read_gear(word) catch bad { return bad.message }
  "accepted"
}

test "a pitch is a name, in lower case" {
  expect read_gear("24") == Gear { teeth: 24, pitch: "" }
  expect read_gear("024@M0.50") == Gear { teeth: 24, pitch: "m0.50" }
  expect read_gear("1625@-") == Gear { teeth: 1625, pitch: "-" }
  expect read_gear("1@{"Z".repeat(20)}") == Gear { teeth: 1, pitch: "z".repeat(20) }
}

test "a bad pitch's message quotes the whole word" {
  word = each("24@", "24@m_1", "24@m1@m1", "24@m 1", "24@m1\r", "24@é", "24@{"z".repeat(21)}")
  expect message_for(word).starts_with("\"{word}\" has a bad pitch")
}

test "so does that of a bad tooth count before a pitch" {
  for word in ["@m1", "0@m1", "+8@m1", "8.5@m1", "m1@8"] {
    expect message_for(word).starts_with("\"{word}\" doesn't start with a tooth count")
  }

  expect message_for("1626@M1").starts_with("\"1626@M1\" is too large")
}
