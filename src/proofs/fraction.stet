// Why a count of grains can stand in for a fraction, and so can its rank.

part of fraction

spec fn factorial(n: Int) -> Int {
  opaque

  claim result >= 1

  if n <= 0 { 1 } else { n * factorial(n - 1) }
}

proof fn divides_factorial(divisor: Int, n: Int) {
  require 1 <= divisor <= n
  decreases n
  claim factorial(n) % divisor == 0

  if divisor < n { divides_factorial(divisor, n - 1) }
}

proof fn divides_unit(denominator: Denominator) {
  claim unit() % denominator == 0 and unit() / denominator >= 1

  divides_factorial(denominator, Int.max_value())
}

pub proof fn grains_are_exact(a: Fraction) {
  claim a.grains() * a.denominator == a.numerator * unit()

  divides_unit(a.denominator)
}

proof fn grains_keep_order(a: Fraction, b: Fraction) {
  claim (a.grains() < b.grains()) == (a.numerator * b.denominator < b.numerator * a.denominator)

  // Multiplied by both denominators, each count is its cross product times the unit.
  grains_are_exact(a)
  grains_are_exact(b)
  multiply_both_sides(a.grains() * a.denominator, a.numerator * unit(), b.denominator)
  multiply_both_sides(b.grains() * b.denominator, b.numerator * unit(), a.denominator)
  scaling_keeps_order(a.grains(), b.grains(), a.denominator * b.denominator)
  scaling_keeps_order(a.numerator * b.denominator, b.numerator * a.denominator, unit())
}

proof fn cancel(a: Int, b: Int, factor: Int) {
  require factor >= 1, a * factor == b * factor
  claim a == b
}

proof fn grains_of_sum(sum: Fraction, a: Fraction, b: Fraction) {
  require sum.is_sum(a, b)
  claim sum.grains() == a.grains() + b.grains()

  // Bring each count to the product of the three denominators, and then cancel that.
  (s, p, q) = (sum.denominator, a.denominator, b.denominator)
  grains_are_exact(sum)
  grains_are_exact(a)
  grains_are_exact(b)
  multiply_both_sides(sum.grains() * s, sum.numerator * unit(), p * q)
  multiply_both_sides(a.grains() * p, a.numerator * unit(), s * q)
  multiply_both_sides(b.grains() * q, b.numerator * unit(), s * p)
  multiply_both_sides(sum.numerator * p * q, (a.numerator * q + b.numerator * p) * s, unit())
  cancel(sum.grains(), a.grains() + b.grains(), s * p * q)
}

// So a sum or a difference only overflows if no fraction has that many grains.
pub proof fn goes_by_grains(a: Fraction, b: Fraction) {
  claim every sum: Fraction {
    if sum.grains() == a.grains() + b.grains() { sum.is_sum(a, b) }
  } by {
    sum_of_grains(sum, a, b)
  }

  claim every difference: Fraction {
    if difference.grains() == a.grains() - b.grains() { difference.is_difference(a, b) }
  } by {
    // A difference is a sum read backward.
    sum_of_grains(a, difference, b)
  }
}

proof fn sum_of_grains(sum: Fraction, a: Fraction, b: Fraction) {
  require sum.grains() == a.grains() + b.grains()
  claim sum.is_sum(a, b)

  // This is the argument of `grains_of_sum`, run backward.
  (s, p, q) = (sum.denominator, a.denominator, b.denominator)
  grains_are_exact(sum)
  grains_are_exact(a)
  grains_are_exact(b)
  multiply_both_sides(sum.grains() * s, sum.numerator * unit(), p * q)
  multiply_both_sides(a.grains() * p, a.numerator * unit(), s * q)
  multiply_both_sides(b.grains() * q, b.numerator * unit(), s * p)
  multiply_both_sides(sum.grains(), a.grains() + b.grains(), s * p * q)
  cancel(sum.numerator * p * q, (a.numerator * q + b.numerator * p) * s, unit())
}

proof fn grains_of_product(product: Fraction, a: Fraction, b: Fraction) {
  require product.equals_ratio(a.numerator * b.numerator, a.denominator * b.denominator)
  claim product.grains() * unit() == a.grains() * b.grains()

  // This goes as it does for a sum.
  (s, p, q) = (product.denominator, a.denominator, b.denominator)
  grains_are_exact(product)
  grains_are_exact(a)
  grains_are_exact(b)
  multiply_both_sides(product.grains() * s, product.numerator * unit(), p * q * unit())
  multiply_both_sides(a.grains() * p, a.numerator * unit(), b.grains() * q * s)
  multiply_both_sides(b.grains() * q, b.numerator * unit(), a.numerator * unit() * s)
  multiply_both_sides(product.numerator * p * q, a.numerator * b.numerator * s, unit() * unit())
  cancel(product.grains() * unit(), a.grains() * b.grains(), s * p * q)
}

spec fn divides_both(divisor: Int, a: Int, b: Int) -> Bool {
  divisor >= 1 and a % divisor == 0 and b % divisor == 0
}

// Returns (x, y) such that a * x + b * y is the greatest common divisor.
spec fn bezout(a: Int, b: Int) -> (Int, Int) {
  opaque

  require a >= 1, b >= 0
  decreases b
  claim divides_both(a * result.0 + b * result.1, a, b)

  if b == 0 { return (1, 0) }
  (x, y) = bezout(b, a % b)
  prove a * y + b * (x - a / b * y) == b * x + a % b * y
  (y, x - a / b * y)
}

spec fn greatest_divisor(a: Int, b: Int) -> Int {
  opaque

  require a >= 1, b >= 0
  claim divides_both(result, a, b)

  (x, y) = bezout(a, b)
  a * x + b * y
}

proof fn euclid_step(a: Int, b: Int) {
  require a >= 1, b >= 0
  claim greatest_divisor(a, b) == if b == 0 { a } else { greatest_divisor(b, a % b) }
}

proof fn divides_greatest(divisor: Int, a: Int, b: Int) {
  require a >= 1, b >= 0, divides_both(divisor, a, b)
  claim divisor <= greatest_divisor(a, b)

  // It divides both terms of the sum that makes the greatest divisor.
  (x, y) = bezout(a, b)
  multiply_both_sides(a, a / divisor * divisor, x)
  multiply_both_sides(b, b / divisor * divisor, y)
  prove greatest_divisor(a, b) == divisor * (a / divisor * x + b / divisor * y)
}

proof fn gcd_is_greatest(numerator: Numerator, denominator: Denominator) {
  claim numerator.gcd(denominator) == greatest_divisor(denominator, numerator)

  divides_greatest(numerator.gcd(denominator), denominator, numerator)
}

// Dividing a ratio by its greatest divisor leaves it in lowest terms, and no Fraction of that value
// has smaller parts.
proof fn reduces_fully(numerator: Int, denominator: Int) {
  require numerator >= 0, denominator >= 1

  spec common = greatest_divisor(denominator, numerator)
  spec top = numerator / common
  spec bottom = denominator / common
  claim bottom >= 1 and greatest_divisor(bottom, top) == 1
  claim every a: Fraction {
    if a.equals_ratio(numerator, denominator) { top <= a.numerator and bottom <= a.denominator }
  } by {
    cancel(a.numerator * bottom, top * a.denominator, common)
    has_least_parts(top, bottom, a.numerator, a.denominator)
  }

  // If both parts still had a divisor, `common` times that would be a greater one.
  rest = greatest_divisor(bottom, top)
  prove denominator == rest * common * (bottom / rest) and numerator == rest * common * (top / rest)
  divides_greatest(rest * common, denominator, numerator)
}

proof fn has_least_parts(top: Int, bottom: Int, numerator: Int, denominator: Int) {
  require top >= 0, bottom >= 1, greatest_divisor(bottom, top) == 1
  require denominator >= 1, top * denominator == numerator * bottom
  claim bottom <= denominator and top <= numerator

  // Bezout's identity, times the other denominator, shows that `bottom` divides that.
  (x, y) = bezout(bottom, top)
  multiply_both_sides(bottom * x + top * y, 1, denominator)
  multiply_both_sides(top * denominator, numerator * bottom, y)
  prove denominator == bottom * (denominator * x + numerator * y)
  prove bottom <= denominator
}

// So two events that are due at the same time are never taken for two times.
pub proof fn equal_values_are_equal(a: Fraction, b: Fraction) {
  claim (a.grains() == b.grains()) == (a == b)

  grains_keep_order(a, b)
  grains_keep_order(b, a)
  if a.grains() == b.grains() {
    // Both are in lowest terms, so neither has smaller parts than the other.
    gcd_is_greatest(a.numerator, a.denominator)
    gcd_is_greatest(b.numerator, b.denominator)
    has_least_parts(a.numerator, a.denominator, b.numerator, b.denominator)
    has_least_parts(b.numerator, b.denominator, a.numerator, a.denominator)
  }
}

pub proof fn only_one_has_its_value(a: Fraction) {
  claim every b: Fraction {
    if b.grains() == a.grains() { b == a }
  } by {
    equal_values_are_equal(a, b)
  }
}

// The reduced ratio meets Fraction's `where`, if it fits.
proof fn is_in_lowest_terms(numerator: Int, denominator: Int) {
  require numerator >= 0, denominator >= 1

  spec common = greatest_divisor(denominator, numerator)
  spec top = numerator / common
  spec bottom = denominator / common
  claim if top <= Int.max_value() and bottom <= Int.max_value() { top.gcd(bottom) == 1 }

  reduces_fully(numerator, denominator)
  if top <= Int.max_value() and bottom <= Int.max_value() { gcd_is_greatest(top, bottom) }
}

// A rank's digits, read as one whole number.
spec fn Rank.number(self) -> Int { (@whole * base + @first) * base + @second }

// That number is the fraction times 2^126, rounded down.
proof fn rank_rounds_down(a: Fraction) {
  claim 0 <= a.rank.first < base and 0 <= a.rank.second < base
  claim 0 <= a.numerator * base * base - a.rank.number() * a.denominator < a.denominator
}

proof fn ranks_keep_order(a: Fraction, b: Fraction) {
  claim if a.numerator * b.denominator < b.numerator * a.denominator { a.rank < b.rank }

  // Rounding takes less than 2^-126 from each, which is too little to close the gap between them.
  rank_rounds_down(a)
  rank_rounds_down(b)
  if a.numerator * b.denominator < b.numerator * a.denominator {
    // The cross products differ by at least 1, and the denominators' product is below 2^126.
    (p, q) = (a.denominator, b.denominator)
    scaling_keeps_order(a.rank.number() * p, a.numerator * base * base, q)
    scaling_keeps_order(b.numerator * base * base, (b.rank.number() + 1) * q, p)
    prove p * q < base * base
    scaling_keeps_order(a.rank.number(), b.rank.number(), p * q)
    prove a.rank.number() < b.rank.number()
  }
}
