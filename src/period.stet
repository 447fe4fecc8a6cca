// Reads periods and motor speeds, each as the exact number of seconds that one turn takes.
must only panic explicitly

import scan
import ./fraction { Fraction }

pub type Problem = unreadable | zero

table Unit  | seconds: Int        | per: Int = 1 | spellings: Str {
  second    | 1                   | _            | "s sec second seconds"
  minute    | 60                  | _            | "m min minute minutes"
  hour      | 3600                | _            | "h hour hours"
  day       | 86_400              | _            | "d day days"
  week      | 7 * 86_400          | _            | "w week weeks"
  moon      | 29_530_589 * 86_400 | 1_000_000    | "moon moons"
  pregnancy | 40 * 7 * 86_400     | _            | "pregnancy pregnancies"
  term      | 13 * 7 * 86_400     | _            | "term terms"
}

fn Unit.length(self) -> Fraction { Fraction(@seconds, @per) }

table Speed | unit: Unit {
  rps       | :second
  rpm       | :minute
  rph       | :hour
  rpd       | :day
}

const number_chars = ascii_set("0123456789./")
const letters = ascii_set_where(c => c is 'a'..='z')

// Reads a unit by itself, such as "moon", or a sum of amounts, such as "29d 12h 44m 2.9s".
pub fn read_period(text: Str) -> Fraction {
  lowered = text.trim().lower_ascii()
  if unit_named(lowered) is some(unit) { return unit.length() }

  var scanner = scan.new(lowered), total = Fraction(0)
  loop {
    amount = read_number(scanner.eat_word(number_chars)) else fail Problem.unreadable
    unit = unit_named(scanner.eat_word(letters)) else fail Problem.unreadable
    total = total.plus(amount.times(unit.length()))
    if scanner.is_at_end() { break }
  }

  if total.sign() == 0 { fail Problem.zero }
  total
}

// Reads a speed, such as "2.5rpm", or else the period of one turn.
pub fn read_motor(text: Str) -> Fraction {
  lowered = text.trim().lower_ascii()
  for speed in Speed.all {
    number = lowered.strip_suffix(speed.name) else continue
    turns = read_number(number.trim()) else fail Problem.unreadable
    if turns.sign() == 0 { fail Problem.zero }
    return speed.unit.length().divided_by(turns)
  }

  read_period(text)
}

fn unit_named(word: Str) -> Unit? {
  Unit.all.first_where(unit => unit.spellings.split(' ').has(word))
}

// Reads a decimal, or one divided by another, as in "1/3".
fn read_number(text: Str) -> Fraction? {
  (over, some(under)) = text.cut('/') else return Fraction.from_decimal(text)
  divisor = try Fraction.from_decimal(under)
  if divisor.sign() == 0 { return none }
  (try Fraction.from_decimal(over)).divided_by(divisor)
}
