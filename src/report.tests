import ./helpers { train_of }
import ./period

test "a report names each shaft, and says which way the train drifts" {
  expect describe(train_of([8, 10, 12], [60, 64, 91]), Fraction(60), Fraction(21_600)) == """
    Pair 1  8-tooth gear on the motor drives 60-tooth gear on shaft 1
    Pair 2  10-tooth gear on shaft 1 drives 64-tooth gear on shaft 2
    Pair 3  12-tooth gear on shaft 2 drives 91-tooth gear on the ornament
    Ratio   364:1 (motor turns to ornament turns)
    Wanted  6h per turn
    Actual  6h 4m per turn
    Drift   4m slow per turn (1.111%)

    """
}

fn last_line(motor: Fraction, wanted: Fraction) -> Text {
  describe(train_of([10], [20]), motor, wanted).lines().last() else panic("a report has lines")
}

test "only an exact train is called exact" {
  expect last_line(Fraction(1), Fraction(2)) == "Drift   none, the train is exact"
  expect last_line(Fraction(1), Fraction(2_000_000_000_001, 1_000_000_000_000))
    == "Drift   0.000000000001s fast per turn (0.00000000005%)"
}

test "a report says if the gears are no help" {
  expect last_line(Fraction(2), Fraction(3)).starts_with("Note    the motor alone")
  expect last_line(Fraction(2), Fraction(301, 100)).starts_with("Drift")
}

test "times are rounded before they're split into units" {
  expect time_text(Fraction(599_999, 10_000)) == "1m"
  expect time_text(Fraction(86_401)) == "1d 1s"
  expect time_text(Fraction(25_514_428_896, 10_000)) == "29d 12h 44m 2.89s"
  expect time_text(Fraction(2, 3000)) == "0.000667s"
}

type Positive = Int where it >= 1

test "a time reads back to within half a millisecond and half a percent" (
  over: Positive,
  under: Positive,
) {
  seconds = Fraction(over, under)
  error = period.read_period(time_text(seconds)).minus(seconds).abs()
  expect error.minus(Fraction(1, 2000)).sign() <= 0
  expect error.divided_by(seconds).minus(Fraction(1, 200)).sign() <= 0
}
