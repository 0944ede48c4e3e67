import big { Integer }

const largest = Int.max_value()

test "a fraction is kept in lowest terms" {
  expect Fraction(6, 4) is Fraction { numerator: 3, denominator: 2, .. }
  expect Fraction(0, 9) == zero
  expect "{Fraction(6, 4)} and {Fraction(8, 2)}" == "3/2 and 4"
}

test "arithmetic is exact" {
  expect Fraction(1, 10).plus(Fraction(2, 10)) == Fraction(3, 10)
  expect Fraction(1, 2).minus(Fraction(1, 3)) == Fraction(1, 6)
  expect Fraction(2, 3).times(Fraction(9, 4)) == Fraction(3, 2)
  expect Fraction(2, 3).over(Fraction(4, 9)) == Fraction(3, 2)
}

test "fractions that a float would confuse are told apart" {
  expect Fraction(largest - 2, largest - 1).is_below(Fraction(largest - 1, largest))
  expect not one.is_below(one)
}

test "only an answer that doesn't fit overflows" {
  expect Fraction(largest, 2).plus(Fraction(largest, 2)) == Fraction(largest, 1)
  expect Fraction(largest - 1, largest).plus(Fraction(1, largest)) == one
  expect Fraction(largest, 1).plus(one) fails Overflow {}
  expect Fraction(1, largest).times(Fraction(1, 2)) fails Overflow {}
}

fn product(a: Int, b: Int) -> Integer { Integer.from_int(a).mul_int(b) }

// Reduces a ratio of any size, and returns none if it doesn't fit.
fn fitted(numerator: Integer, denominator: Integer) -> Fraction? {
  var common = copy denominator, rest = copy numerator
  while common.div_rem_floor(rest) is some(division) { (common, rest) = (rest, division.remainder) }

  Fraction(
    try (try numerator.div_rem_floor(common)).quotient.to_int(),
    try (try denominator.div_rem_floor(common)).quotient.to_int(),
  )
}

test "arithmetic agrees with integers of any size" (
  a: Numerator,
  b: Denominator,
  c: Numerator,
  d: Denominator,
) {
  (x, y) = (Fraction(a, b), Fraction(c, d))
  expect (some(x.plus(y)) catch _ { none })
    == fitted(product(a, d).add(product(c, b)), product(b, d))
  expect (some(x.times(y)) catch _ { none }) == fitted(product(a, c), product(b, d))
  if c > 0 {
    expect (some(x.over(y)) catch _ { none }) == fitted(product(a, d), product(b, c))
  }

  difference = product(a, d).sub(product(c, b))
  expect x.is_below(y) == difference.negative
  if not difference.negative {
    expect (some(x.minus(y)) catch _ { none }) == fitted(difference, product(b, d))
  }
}
