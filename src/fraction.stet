// Exact chances and means. They're rounded only when they're printed.
import big { Integer }

// It isn't kept in lowest terms, so `==` may tell two equal fractions apart.
pub type Fraction { pub readonly numerator: Integer, pub readonly denominator: Integer }
  claim @denominator.value() > 0

pub fn Fraction.new(take numerator: Integer, take denominator: Integer) -> Fraction {
  require denominator.sign() > 0

  Fraction { numerator, denominator }
}

pub fn Fraction.minus(self, other: Fraction) -> Fraction {
  Fraction {
    numerator: @numerator.mul(other.denominator).sub(other.numerator.mul(@denominator)),
    denominator: @denominator.mul(other.denominator),
  }
}

pub fn Fraction.times(self, other: Fraction) -> Fraction {
  Fraction {
    numerator: @numerator.mul(other.numerator),
    denominator: @denominator.mul(other.denominator),
  }
}

// The nearest whole number of units, where `per_one` units make 1.
pub fn Fraction.in_units(self, per_one: Int) -> Integer {
  claim 2 * (result.value() * @denominator.value() - @numerator.value() * per_one).abs()
    <= @denominator.value()

  divide_rounded(@numerator.mul_int(per_one), @denominator)
}

// A chance that's neither impossible nor certain never prints as if it were.
pub fn Fraction.as_percent(self) -> Text {
  tenths = @in_units(1000)
  if tenths.is_zero() and not @numerator.is_zero() { return "<0.1%" }
  if tenths.to_int() == 1000 and @numerator != @denominator { return ">99.9%" }
  "{decimal_text(tenths, 1)}%"
}

pub fn Fraction.as_seconds(self) -> Text { @as_time("s") }
pub fn Fraction.as_hours(self) -> Text { @as_time("h") }

// A time that's above zero never prints as zero.
fn Fraction.as_time(self, unit: Str) -> Text {
  hundredths = @in_units(100)
  if hundredths.is_zero() and not @numerator.is_zero() { return "<0.01 {unit}" }
  "{decimal_text(hundredths, 2)} {unit}"
}

// Writes `units` with its last `places` digits after a decimal point.
pub fn decimal_text(units: Integer, places: Size) -> Text {
  require not units.negative, places >= 1

  digits = units.decimal().pad_start(places + 1, '0')
  point = digits.size - places
  "{digits[..point]}.{digits[point..]}"
}

// Rounds to the nearest whole number.
fn divide_rounded(dividend: Integer, divisor: Integer) -> Integer {
  dividend.div_rounded(divisor, :half_up) else panic("a denominator isn't 0")
}
