fn fraction(numerator: Int, denominator: Int) -> Fraction {
  Fraction(Integer.from_int(numerator), Integer.from_int(denominator))
}

// `==` can tell two equal fractions apart, so tests compare them in this form.
pub fn in_lowest_terms(value: Fraction) -> Fraction {
  common = value.numerator.magnitude.gcd(value.denominator.magnitude).to_integer()
  Fraction(divide_rounded(value.numerator, common), divide_rounded(value.denominator, common))
}

test "fractions are subtracted and reduced exactly" {
  expect in_lowest_terms(fraction(1, 2).minus(fraction(1, 3))) == fraction(1, 6)
  expect in_lowest_terms(fraction(2, 6).minus(fraction(1, 3))) == fraction(0, 1)
  expect in_lowest_terms(fraction(12, 12)) == fraction(1, 1)
}

test "only the impossible is 0% and only the certain is 100%" {
  expect fraction(0, 7).as_percent() == "0.0%"
  expect fraction(1, 2001).as_percent() == "<0.1%"
  expect fraction(1, 2000).as_percent() == "0.1%"
  expect fraction(2, 3).as_percent() == "66.7%"
  expect fraction(1999, 2000).as_percent() == ">99.9%"
  expect fraction(7, 7).as_percent() == "100.0%"
}

test "seconds are rounded to hundredths" {
  expect fraction(0, 3).as_seconds() == "0.00 s"
  expect fraction(1, 201).as_seconds() == "<0.01 s"
  expect fraction(1, 200).as_seconds() == "0.01 s"
  expect fraction(200, 3).as_seconds() == "66.67 s"
  expect fraction(Int.max_value(), 1).as_seconds() == "9223372036854775807.00 s"
}

test "hours are rounded as seconds are" {
  expect fraction(0, 3).as_hours() == "0.00 h"
  expect fraction(1, 201).as_hours() == "<0.01 h"
  expect fraction(1, 200).as_hours() == "0.01 h"
  expect fraction(28, 1).times(fraction(900, 3600)).as_hours() == "7.00 h"
}
