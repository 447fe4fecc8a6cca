test "the named periods" {
  expect read_period("moon") == read_period("29.530589d")
  expect read_period("pregnancy") == read_period("280 days")
  expect read_period("Term") == read_period("91d")
  expect read_period("2 moons") == read_period("59.061178d")
}

test "amounts are added up exactly" {
  expect read_period("1w1d1h1m1s") == Fraction(694_861)
  expect read_period(" 29d 12h 44min 2.9 s ") == Fraction(25_514_429, 10)
  expect read_period("1/7 hour") == Fraction(3600, 7)
  expect read_period("0h 0.1s") == Fraction(1, 10)
}

test "a motor has a speed or a period" {
  expect read_motor("4rps") == Fraction(1, 4)
  expect read_motor("2.5 RPM") == Fraction(24)
  expect read_motor("1/12rph") == Fraction(43_200)
  expect read_motor("2rpd") == read_motor("12h")
}

test "anything else is refused" {
  text =
    each("", "12", "1h30", "-1d", "1/0d", "1/2/3d", "1e3s", "1,5d", "1 2d", "3 months", "d h", "½d")
  expect read_period(text) fails :unreadable
  expect read_motor(text) fails :unreadable
}

test "a speed needs a number, and isn't a period" {
  expect read_motor(each("rpm", "-1rpm", "1/0rpm", "1h 1rpm")) fails :unreadable
  expect read_period("1rpm") fails :unreadable
}

test "nothing turns in no time, or at no speed" {
  expect read_period(each("0s", "0.0d 0h", "0/3w")) fails :zero
  expect read_motor(each("0rpm", "0s")) fails :zero
}

test "whatever is accepted is positive" (pieces: List<Piece>) {
  seconds = read_motor(pieces.map(piece => piece.text).join("")) catch _ { return }
  expect seconds.sign() == 1
}

table Piece | text: Str {
  zero      | "0"
  seven     | "7"
  point     | "."
  slash     | "/"
  space     | " "
  minus     | "-"
  days      | "d"
  rpm       | "rpm"
}
