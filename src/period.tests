import sim

test "the named periods" {
  expect read_period("moon") == read_period("29.530589d")
  expect read_period("pregnancy") == read_period("280 days")
  expect read_period("Term") == read_period("91d")
  expect read_period("2 moons") == read_period("59.061178d")
}

test "amounts are added up exactly" {
  expect read_period("1w1d1h1m1s") == Fraction(694_861)
  expect read_period(" 29d 12h 44min 2.9 s ") == Fraction(25_514_429, 10)
  expect read_period("1/7 hour") == Fraction(3600, 7)
  expect read_period("0h 0.1s") == Fraction(1, 10)
}

test "a motor has a speed or a period" {
  expect read_motor("4rps") == Fraction(1, 4)
  expect read_motor("2.5 RPM") == Fraction(24)
  expect read_motor("1/12rph") == Fraction(43_200)
  expect read_motor("2rpd") == read_motor("12h")
}

test "anything else is refused" {
  text =
    each("", "12", "1h30", "-1d", "1/0d", "1/2/3d", "1e3s", "1,5d", "1 2d", "3 months", "d h", "½d")
  expect read_period(text) fails :unreadable
  expect read_motor(text) fails :unreadable
}

test "a speed needs a number, and isn't a period" {
  expect read_motor(each("rpm", "-1rpm", "1/0rpm", "1h 1rpm")) fails :unreadable
  expect read_period("1rpm") fails :unreadable
}

test "nothing turns in no time, or at no speed" {
  expect read_period(each("0s", "0.0d 0h", "0/3w")) fails :zero
  expect read_motor(each("0rpm", "0s")) fails :zero
}

test "whatever is accepted is positive" (pieces: List<Piece>) {
  seconds = read_motor(pieces.map(piece => piece.text).join("")) catch _ { return }
  expect seconds.sign() == 1
}

table Piece | text: Str {
  zero      | "0"
  seven     | "7"
  point     | "."
  slash     | "/"
  space     | " "
  minus     | "-"
  days      | "d"
  rpm       | "rpm"
}

// These come from the README, and not from the table that they check.
table Word  | millionths: Int    | names: Str {
  second    | 1_000_000          | "s sec second seconds"
  minute    | 60_000_000         | "m min minute minutes"
  hour      | 3_600_000_000      | "h hour hours"
  day       | 86_400_000_000     | "d day days"
  week      | 604_800_000_000    | "w week weeks"
  moon      | 2_551_442_889_600  | "moon moons"
  pregnancy | 24_192_000_000_000 | "pregnancy pregnancies"
  term      | 7_862_400_000_000  | "term terms"
}

type Count = Int where 1 <= it <= 100_000
type Number = whole(Count) | thousandths(Count) | divided(Count, Count)

fn written(number: Number, unit: Str) -> Text {
  digits = match number {
    :whole(count) => "{count}"
    :thousandths(count) => "{count / 1000}.{(count % 1000).zero_pad(3)}"
    :divided(over, under) => "{over}/{under}"
  }

  name = if Sim.below(2) == 0 { unit.upper_ascii() } else { copy unit }
  "{digits}{" ".repeat(Sim.below(2))}{name}{" ".repeat(Sim.below(2))}"
}

fn value_of(number: Number) -> Fraction {
  match number {
    :whole(count) => Fraction(count)
    :thousandths(count) => Fraction(count, 1000)
    :divided(over, under) => Fraction(over, under)
  }
}

test "any sum of amounts is read as its exact total" (
  first: (Number, Word),
  others: List<(Number, Word)>,
) {
  var text = "", total = Fraction(0)
  for (number, word) in [first] + others {
    text.add(written(number, sim.one_of(word.names.split(' ').list())))
    total = total.plus(value_of(number).times(Fraction(word.millionths, 1_000_000)))
  }

  expect read_period(text) == total
  expect read_motor(text) == total
}

test "a motor of any speed makes that many turns in its unit of time" (turns: Number) {
  (name, seconds) = each(("rps", 1), ("rpm", 60), ("rph", 3600), ("rpd", 86_400))
  expect read_motor(written(turns, name)).times(value_of(turns)) == Fraction(seconds)
}
