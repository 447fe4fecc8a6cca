// Reads the usual kind of command line directly, since std/cli takes longer over a large box than
// the search does. Anything else, including every mistake, is left to std/cli.
must only panic explicitly

import ./gear { Gear }
import ./train { Teeth }

pub data Command { motor: Text, period: Text, gears: List<Gear> }

// Returns none unless the arguments are just unmarked gears, --motor and --period, with each
// option's value as a separate word. So --box and --turn are left to std/cli. As there, the last
// use of an option counts.
pub fn read() -> Command? {
  words = Env.args()
  var motor: Text? = none, period: Text? = none, gears = List<Gear>(), at: Size = 0
  gears.reserve(words.size)
  while at < words.size {
    if words[at].parse_digits(10) is some(number) {
      gears.push(Gear { teeth: try Teeth.of(number), pitch: "" })
      at += 1
      continue
    }

    value = try words.get(at + 1)
    first = try value.get(0)
    if not first.is_digit() and not first.is_letter() { return none }
    match words[at] {
      "-m" | "--motor" => motor = copy Str(value)
      "-p" | "--period" => period = copy Str(value)
      else => return none
    }

    at += 2
  }

  Command { motor: try motor, period: try period, gears }
}
