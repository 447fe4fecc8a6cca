// Describes a train and its drift.
must only panic explicitly

import big { Integer }
import ./fraction { Fraction, power_of_ten }
import ./gear { Gear, Pitch }
import ./pairs { Pair, teeth_in }
import ./train { Train, max_pairs }
import ./turning { Idler, Reversal, Way, way_after }

// `motor` and `wanted` are the seconds that a turn of the motor takes and of the ornament should.
pub fn describe(
  pairs: [Pair],
  way: Way?,
  reversal: Reversal,
  alone: [Gear],
  motor: Fraction,
  wanted: Fraction,
) -> Text {
  require pairs.size <= max_pairs, reversal.fits(pairs)

  // The drift that's shown is that of the train that's shown. The reversal only affects the Idler
  // line, and the way only affects the note.
  spec exact = timing_of(teeth_in(pairs), motor, wanted)
  claim result
    == pair_lines(pairs)
      + idler_line(pairs, reversal)
      + timing_lines(exact, wanted)
      + note_line(is_no_help(exact.drift, motor, wanted), way)
      + alone_lines(alone)

  timing = timing_of(teeth_in(pairs), motor, wanted)
  pair_lines(pairs)
    + idler_line(pairs, reversal)
    + timing_lines(timing, wanted)
    + note_line(is_no_help(timing.drift, motor, wanted), way)
    + alone_lines(alone)
}

fn timing_lines(timing: Timing, wanted: Fraction) -> Text {
  claim result.contains("Drift   {drift_text(timing.drift, wanted)}\n")

  Timing { ratio, actual, drift } = timing
  var lines = "Ratio   {ratio.over}:{ratio.under} (motor turns to ornament turns)\n"
  lines.add("Wanted  {time_text(wanted)} per turn\n")
  lines.add("Actual  {time_text(actual)} per turn\n")
  lines.add("Drift   {drift_text(drift, wanted)}\n")
  lines
}

// Whether the motor alone keeps time at least as well as a train with this drift.
fn is_no_help(drift: Fraction, motor: Fraction, wanted: Fraction) -> Bool {
  motor.minus(wanted).abs().minus(drift.abs()).sign() <= 0
}

fn note_line(is_due: Bool, way: Way?) -> Text {
  // It says "reversed" just when the motor as it runs now would turn the ornament the wrong way.
  claim result
    == if not is_due {
      ""
    } else if way is some(asked) and way_after([], :not_needed) != asked {
      "Note    the motor alone, reversed and with no gears, does at least as well\n"
    } else {
      "Note    the motor alone, with no gears, does at least as well\n"
    }

  if not is_due { return "" }
  reversed = if way is some(:opposite) { "reversed and " } else { "" }
  "Note    the motor alone, {reversed}with no gears, does at least as well\n"
}

fn alone_lines(alone: [Gear]) -> Text {
  var lines = ""
  for gear in alone {
    mark = if gear.pitch.is_empty() { "" } else { "@{gear.pitch}" }
    lines.add("Alone   {gear.teeth}{mark} has nothing to mesh with\n")
  }

  lines
}

data Timing { ratio: Fraction, actual: Fraction, drift: Fraction }

fn timing_of(train: Train, motor: Fraction, wanted: Fraction) -> Timing {
  // A turn of the ornament takes over / under seconds.
  spec over = motor.over.value() * train.driven.product()
  spec under = motor.under.value() * train.drivers.product()
  claim result.ratio.has_value(train.driven.product(), train.drivers.product())
  claim result.actual.has_value(over, under)
  claim result.drift.has_value(
    over * wanted.under.value() - wanted.over.value() * under,
    under * wanted.under.value(),
  )

  ratio = Fraction(train.driven.product(), train.drivers.product())
  actual = motor.times(ratio)
  prove actual.has_value(over, under)
  drift = actual.minus(wanted)
  proof actual.difference_is_exact(over, under, wanted, drift)
  Timing { ratio, actual, drift }
}

fn pair_lines(pairs: [Pair]) -> Text {
  var lines = ""
  for index, pair in pairs {
    Pair { driver, driven, pitch } = pair
    from = if index == 0 { "the motor" } else { "shaft {index}" }
    to = if index + 1 == pairs.size { "the ornament" } else { "shaft {index + 1}" }
    mark = pitch_mark(pitch)
    lines.add(
      "Pair {index + 1}  {driver}-tooth gear on {from} drives {driven}-tooth gear on {to}{mark}\n"
    )
  }

  lines
}

fn idler_line(pairs: [Pair], reversal: Reversal) -> Text {
  require reversal.fits(pairs)
  claim result.is_empty() == (reversal is :not_needed)

  match reversal {
    :not_needed => ""
    :by_motor => "Idler   none, so reverse the motor\n"
    :by_idler(Idler { teeth, place }) => {
      mark = pitch_mark(pairs[place].pitch)
      "Idler   {teeth}-tooth gear between the gears of pair {place + 1}{mark}\n"
    }
  }
}

fn pitch_mark(pitch: Pitch) -> Text {
  if pitch.is_empty() { "" } else { " (pitch {pitch})" }
}

fn drift_text(drift: Fraction, wanted: Fraction) -> Text {
  claim (result == "none, the train is exact") == (drift.over.value() == 0)
  claim if drift.over.value() > 0 { result.starts_with("{time_text(drift.abs())} slow per turn") }
  claim if drift.over.value() < 0 { result.starts_with("{time_text(drift.abs())} fast per turn") }

  if drift.sign() == 0 { return "none, the train is exact" }
  direction = if drift.sign() > 0 { "slow" } else { "fast" }
  (percent, places) = drift.abs().times(Fraction(100)).divided_by(wanted).rounded()
  "{time_text(drift.abs())} {direction} per turn ({decimal_text(percent, places)}%)"
}

const larger_units: List<(Text, Int)> = [("d", 86_400), ("h", 3600), ("m", 60)]

// Writes a positive time as in "29d 12h 44m 2.89s". It's rounded before it's split up, so that
// 59.9999 seconds become "1m" and not "60s".
fn time_text(seconds: Fraction) -> Text {
  (digits, places) = seconds.rounded()
  var parts = List<Text>(), left = digits
  for (name, length) in larger_units {
    split = left.div_rem_floor(power_of_ten(places).mul_int(length))
      else panic("a unit's length is positive")
    if not split.quotient.is_zero() { parts.push("{split.quotient}{name}") }
    left = split.remainder
  }

  if not left.is_zero() { parts.push("{decimal_text(left, places)}s") }
  parts.join(" ")
}

// Writes digits / 10^places, without trailing zeros.
fn decimal_text(digits: Integer, places: Size) -> Text {
  split = digits.div_rem_floor(power_of_ten(places)) else panic("a power of ten is positive")
  if split.remainder.is_zero() { return "{split.quotient}" }
  var after_point = split.remainder.decimal().pad_start(places, '0')
  while after_point.ends_with("0") { _ = after_point.pop() }
  "{split.quotient}.{after_point}"
}
