import ./helpers { Positive }

test "arithmetic is exact, and gives lowest terms" {
  expect Fraction(1, 6).plus(Fraction(1, 3)) == Fraction(1, 2)
  expect Fraction(1, 6).minus(Fraction(2, 3)) == Fraction(-1, 2)
  expect Fraction(1, 6).minus(Fraction(2, 12)) == Fraction(0)
  expect Fraction(2, 3).times(Fraction(9, 4)) == Fraction(3, 2)
  expect Fraction(2, 3).divided_by(Fraction(4, 9)) == Fraction(3, 2)
}

test "decimals are read exactly" {
  expect Fraction.from_decimal("0.1") == Fraction(1, 10)
  expect Fraction.from_decimal(".50") == Fraction(1, 2)
  expect Fraction.from_decimal("007") == Fraction(7)
  expect Fraction.from_decimal(each("", ".", "1.2.3", "-1", "+1", "1e3", "1 ")) is none
}

// Small parts often share factors.
type Over = Int where -60 <= it <= 60
type Under = Int where 1 <= it <= 60

test "any sum is in lowest terms" (a: Over, b: Under, c: Over, d: Under) {
  sum = Fraction(a, b).plus(Fraction(c, d))
  (over, under) = (a * d + c * b, b * d)
  expect sum.over.to_int() == over / over.gcd(under)
  expect sum.under.to_int() == under / over.gcd(under)
}

// The library's gcd isn't proved. If it missed a factor, a ratio that fits would be refused.
test "a common factor of any length cancels" (
  over: Positive,
  under: Positive,
  factors: List<Positive>,
) {
  var common = Integer.from_int(1)
  for factor in factors { common = common.mul_int(factor) }
  fraction = reduced(common.mul_int(over), common.mul_int(under))
  expect fraction.over.to_int() == over / over.gcd(under)
  expect fraction.under.to_int() == under / over.gcd(under)
}
