// Exact fractions of any size, so that nothing is rounded or overflows between the command line
// and the search, or between the search and the report.
must only panic explicitly

import big { Integer }

// It's always in lowest terms, with a positive denominator, so `==` compares values.
pub type Fraction { pub readonly over: Integer, pub readonly under: Integer }
  claim @under.value() > 0

// Whether it's equal to over / under.
pub spec fn Fraction.has_value(self, over: Int, under: Int) -> Bool {
  under > 0 and @over.value() * under == over * @under.value()
}

pub fn Fraction.new(over: Int, under: Int = 1) -> Fraction {
  claim result.has_value(over, under)

  reduced(Integer.from_int(over), Integer.from_int(under))
}

fn reduced(over: Integer, under: Integer) -> Fraction {
  claim result.has_value(over.value(), under.value())

  if under.sign() <= 0 { panic("a fraction's denominator is positive") }
  common = gcd(over, under)
  Fraction { over: exact_quotient(over, common), under: exact_quotient(under, common) }
}

fn gcd(a: Integer, b: Integer) -> Integer { a.magnitude.gcd(b.magnitude).to_integer() }

// The library's gcd isn't proved, so this checks that it really divides.
fn exact_quotient(number: Integer, divisor: Integer) -> Integer {
  claim result.value() * divisor.value() == number.value()

  division = number.div_rem_floor(divisor) else panic("the divisor is positive")
  if not division.remainder.is_zero() { panic("a common divisor leaves no remainder") }
  division.quotient
}

// Reads digits with an optional decimal point, such as 12, 29.53 or .5.
pub fn Fraction.from_decimal(text: Str) -> Fraction? {
  (whole, after_point) = text.cut('.')
  places = after_point else ""
  digits = whole + places
  if not digits.bytes.all(byte => byte.is_digit()) { return none }
  reduced(try Integer.parse_decimal(digits, digits.size), power_of_ten(places.size))
}

pub fn power_of_ten(exponent: Size) -> Integer { Integer.from_int(10).pow(exponent) }

pub fn Fraction.sign(self) -> Int { @over.sign() }

pub fn Fraction.abs(self) -> Fraction {
  claim result.has_value(@over.value().abs(), @under.value())

  Fraction { over: @over.abs(), under: @under }
}

pub fn Fraction.plus(self, other: Fraction) -> Fraction {
  claim result.has_value(
    @over.value() * other.under.value() + other.over.value() * @under.value(),
    @under.value() * other.under.value(),
  )

  // Only a factor that the denominators share can cancel. Reducing by just that keeps a long sum
  // quick, since a gcd is only slow if both of its numbers are long.
  common = gcd(@under, other.under)
  (own, others) = (exact_quotient(@under, common), exact_quotient(other.under, common))
  sum = reduced(@over.mul(others).add(other.over.mul(own)), common)
  Fraction { over: sum.over, under: sum.under.mul(own).mul(others) }
}

pub fn Fraction.minus(self, other: Fraction) -> Fraction {
  claim result.has_value(
    @over.value() * other.under.value() - other.over.value() * @under.value(),
    @under.value() * other.under.value(),
  )

  @plus(Fraction { over: other.over.neg(), under: other.under })
}

// A difference doesn't depend on how the first fraction is written.
pub proof fn Fraction.difference_is_exact(
  self,
  over: Int,
  under: Int,
  other: Fraction,
  difference: Fraction,
) {
  spec a = @over.value()
  spec b = @under.value()
  spec c = other.over.value()
  spec d = other.under.value()

  require @has_value(over, under), difference.has_value(a * d - c * b, b * d)

  claim difference.has_value(over * d - c * under, under * d)
}

pub fn Fraction.times(self, other: Fraction) -> Fraction {
  claim result.has_value(@over.value() * other.over.value(), @under.value() * other.under.value())

  reduced(@over.mul(other.over), @under.mul(other.under))
}

// The divisor has to be positive.
pub fn Fraction.divided_by(self, divisor: Fraction) -> Fraction {
  claim result.has_value(
    @over.value() * divisor.under.value(),
    @under.value() * divisor.over.value(),
  )

  reduced(@over.mul(divisor.under), @under.mul(divisor.over))
}

// Rounds to three decimal places, or to three significant digits if that takes more, so that only
// zero rounds to zero. Returns the digits and how many of them are after the point.
pub fn Fraction.rounded(self) -> (Integer, Size) {
  spec exact = @over.value() * big.power(10, result.1)
  claim 2 * (result.0.value() * @under.value() - exact).abs() <= @under.value()
  claim result.1 >= 3 and (@over.value() == 0 or result.0.value().abs() >= 100)

  var places: Size = 3, scaled = @over.mul_int(1000)
  least = @under.mul_int(100)
  while not scaled.is_zero() and scaled.abs().compare(least) < 0 {
    invariant places >= 3 and scaled.value() == @over.value() * big.power(10, places)

    scaled = scaled.mul_int(10)
    places += 1
  }

  digits = scaled.div_rounded(@under, :half_even) else panic("a denominator is positive")
  (digits, places)
}
