// Exact fractions of any size, so that nothing is rounded or overflows between the command line
// and the search, or between the search and the report.
must only panic explicitly

import big { Integer }

// It's always in lowest terms, with a positive denominator, so `==` compares values.
pub type Fraction { pub readonly over: Integer, pub readonly under: Integer }

pub fn Fraction.new(over: Int, under: Int = 1) -> Fraction {
  reduced(Integer.from_int(over), Integer.from_int(under))
}

fn reduced(over: Integer, under: Integer) -> Fraction {
  if under.sign() <= 0 { panic("a fraction's denominator is positive") }
  common = over.magnitude.gcd(under.magnitude).to_integer()
  Fraction { over: quotient(over, common), under: quotient(under, common) }
}

fn quotient(over: Integer, under: Integer) -> Integer {
  over.div_rounded(under, :half_even) else panic("the divisor is positive")
}

// Reads digits with an optional decimal point, such as 12, 29.53 or .5.
pub fn Fraction.from_decimal(text: Str) -> Fraction? {
  (whole, after_point) = text.cut('.')
  places = after_point else ""
  digits = whole + places
  if not digits.bytes.all(byte => byte.is_digit()) { return none }
  reduced(try Integer.parse_decimal(digits, digits.size), power_of_ten(places.size))
}

pub fn power_of_ten(exponent: Size) -> Integer { Integer.from_int(10).pow(exponent) }

pub fn Fraction.sign(self) -> Int { @over.sign() }

pub fn Fraction.abs(self) -> Fraction { Fraction { over: @over.abs(), under: @under } }

pub fn Fraction.plus(self, other: Fraction) -> Fraction {
  reduced(@over.mul(other.under).add(other.over.mul(@under)), @under.mul(other.under))
}

pub fn Fraction.minus(self, other: Fraction) -> Fraction {
  @plus(Fraction { over: other.over.neg(), under: other.under })
}

pub fn Fraction.times(self, other: Fraction) -> Fraction {
  reduced(@over.mul(other.over), @under.mul(other.under))
}

// The divisor has to be positive.
pub fn Fraction.divided_by(self, divisor: Fraction) -> Fraction {
  reduced(@over.mul(divisor.under), @under.mul(divisor.over))
}

// Rounds to three decimal places, or to three significant digits if that takes more, so that only
// zero rounds to zero. Returns the digits and how many of them are after the point.
pub fn Fraction.rounded(self) -> (Integer, Size) {
  var places: Size = 3, scaled = @over.mul_int(1000)
  least = @under.mul_int(100)
  while not scaled.is_zero() and scaled.abs().compare(least) < 0 {
    scaled = scaled.mul_int(10)
    places += 1
  }

  (quotient(scaled, @under), places)
}
