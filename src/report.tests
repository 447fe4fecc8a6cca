import ./helpers { Positive, Sizes, any_box, unmarked_pairs }
import ./period
import ./train { Pairs }

test "a report names each shaft, and says which way the train drifts" {
  expect describe(
    unmarked_pairs([8, 10, 12], [60, 64, 91]),
    none,
    :not_needed,
    [],
    Fraction(60),
    Fraction(21_600),
  ) == """
    Pair 1  8-tooth gear on the motor drives 60-tooth gear on shaft 1
    Pair 2  10-tooth gear on shaft 1 drives 64-tooth gear on shaft 2
    Pair 3  12-tooth gear on shaft 2 drives 91-tooth gear on the ornament
    Ratio   364:1 (motor turns to ornament turns)
    Wanted  6h per turn
    Actual  6h 4m per turn
    Drift   4m slow per turn (1.111%)

    """
}

fn last_line(motor: Fraction, wanted: Fraction) -> Text {
  describe(unmarked_pairs([10], [20]), none, :not_needed, [], motor, wanted).lines().last()
    else panic("a report has lines")
}

test "only an exact train is called exact" {
  expect last_line(Fraction(1), Fraction(2)) == "Drift   none, the train is exact"
  expect last_line(Fraction(1), Fraction(2_000_000_000_001, 1_000_000_000_000))
    == "Drift   0.000000000001s fast per turn (0.00000000005%)"
}

test "a report says if the gears are no help" {
  expect last_line(Fraction(2), Fraction(3)).starts_with("Note    the motor alone")
  expect last_line(Fraction(2), Fraction(301, 100)).starts_with("Drift")
}

test "times are rounded before they're split into units" {
  expect time_text(Fraction(599_999, 10_000)) == "1m"
  expect time_text(Fraction(86_401)) == "1d 1s"
  expect time_text(Fraction(25_514_428_896, 10_000)) == "29d 12h 44m 2.89s"
  expect time_text(Fraction(2, 3000)) == "0.000667s"
}

fn expect_rounded(shown: Fraction, exact: Fraction) {
  error = shown.minus(exact).abs()
  expect error.minus(Fraction(1, 2000)).sign() <= 0
  expect error.divided_by(exact).minus(Fraction(1, 200)).sign() <= 0
}

test "a time reads back to within half a millisecond and half a percent" (
  over: Positive,
  under: Positive,
) {
  seconds = Fraction(over, under)
  expect_rounded(period.read_period(time_text(seconds)), seconds)
}

fn text_between(text: Str, start: Str, end: Str) -> Text {
  (text.cut_text(start).1 else panic("the report has each line")).cut_text(end).0
}

type PartsSlow = Int where -2 <= it <= 2

test "each figure in a report is that of the gears that it names" (
  kinds: (Sizes, Sizes),
  pairs: Pairs,
  turn: (Positive, Positive),
  slow_by: PartsSlow,
  fineness: u32,
) {
  (drivers, driven) = (any_box(pairs, kinds), any_box(pairs, kinds))
  var ratio = Fraction(1)
  for at in 0..pairs { ratio = ratio.times(Fraction(driven[at], drivers[at])) }
  motor = Fraction(turn.0, turn.1)
  actual = motor.times(ratio)

  // The train is slow by that many parts in `parts`.
  parts = Int(fineness) + 3
  wanted = actual.times(Fraction(parts, parts + slow_by))
  drift = wanted.times(Fraction(slow_by.abs(), parts))
  report = describe(unmarked_pairs(drivers, driven), none, :not_needed, [], motor, wanted)
  for at in 0..pairs {
    line = text_between(report, "Pair {at + 1}  ", "\n")
    expect line.starts_with("{drivers[at]}-tooth") and line.contains("drives {driven[at]}-tooth")
  }

  expect text_between(report, "Ratio   ", " ") == "{ratio.over}:{ratio.under}"
  expect_rounded(period.read_period(text_between(report, "Wanted", "per")), wanted)
  expect_rounded(period.read_period(text_between(report, "Actual", "per")), actual)
  expect report.contains("Note") == (drift.minus(motor.minus(wanted).abs()).sign() >= 0)
  expect report.contains("exact") == (slow_by == 0)
  if slow_by == 0 { return }

  direction = if slow_by > 0 { "slow" } else { "fast" }
  expect_rounded(period.read_period(text_between(report, "Drift", direction)), drift)
  percent = Fraction.from_decimal(text_between(report, "per turn (", "%")) else panic("no percent")
  expect_rounded(percent, Fraction(100 * slow_by.abs(), parts))
}
