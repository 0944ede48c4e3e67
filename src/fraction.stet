// Exact times and amounts. Each operation works in 128 bits, so it only overflows if its answer
// doesn't fit in lowest terms.

part proofs/fraction

pub type Numerator = Int where it >= 0
pub type Denominator = Int where it >= 1

// A number that's never negative. It's always in lowest terms, and comparisons go by its value.
// Make one with `Fraction.new`, and don't change its fields.
pub data Fraction {
  // This has to come first, since comparisons take the fields in turn.
  rank: Rank,
  numerator: Numerator,
  denominator: Denominator,
}
  where numerator.gcd(denominator) == 1, "a fraction has to be in lowest terms",
    rank == rank_of(numerator, denominator), "a fraction's rank has to match its value"

// A fraction's whole part, and its first two digits after the point in base 2^63. No two fractions
// are within 2^-126 of each other, so that's enough to put them in order. No arithmetic uses it.
pub data Rank { whole: Int, first: Int, second: Int }

const base: i128 = 1 << 63

// This compares the fields in turn, just as the crate's `<`, `cmp`, `min`, `max` and `sort` do.
Fraction is Ordered
Rank is Ordered

pub proof fn is_ordered_by_value(a: Fraction, b: Fraction) {
  claim (a < b) == (a.numerator * b.denominator < b.numerator * a.denominator)

  ranks_keep_order(a, b)
  ranks_keep_order(b, a)
  grains_keep_order(a, b)
  grains_keep_order(b, a)
  equal_values_are_equal(a, b)
}

pub type Positive = Fraction where it.numerator > 0, "has to be more than zero"

// The exact answer needs a numerator or a denominator above 2^63 - 1.
pub data Overflow {}

pub const zero = Fraction(0, 1)
pub const one = Fraction(1, 1)

pub Fraction is Shown {
  fn text(self) -> Text {
    if @denominator == 1 { "{@numerator}" } else { "{@numerator}/{@denominator}" }
  }
}

pub Overflow is Shown {
  fn text(self) -> Text { "a fraction is too large to hold exactly" }
}

// Returns numerator / denominator, in lowest terms.
export fn Fraction.new(numerator: Numerator, denominator: Denominator) -> Fraction {
  claim never panics
  claim result.equals_ratio(numerator, denominator)

  proof gcd_is_greatest(numerator, denominator)
  proof is_in_lowest_terms(numerator, denominator)
  common = numerator.gcd(denominator)
  ranked(numerator / common, denominator / common)
}

fn ranked(numerator: Numerator, denominator: Denominator) -> Fraction {
  proved require numerator.gcd(denominator) == 1

  Fraction { rank: rank_of(numerator, denominator), numerator, denominator }
}

// Long division.
fn rank_of(numerator: Numerator, denominator: Denominator) -> Rank {
  rest = i128(numerator % denominator) * base
  Rank {
    whole: numerator / denominator,
    first: Int(rest / denominator),
    second: Int(rest % denominator * base / denominator),
  }
}

pub fn Fraction.is_zero(self) -> Bool { @numerator == 0 }

// Returns whether this is less than `other`.
export fn Fraction.is_below(self, other: Fraction) -> Bool {
  claim result == (@grains() < other.grains())

  proof grains_keep_order(self, other)
  i128(@numerator) * other.denominator < i128(other.numerator) * @denominator
}

export fn Fraction.plus(self, other: Fraction) -> Fraction fails Overflow {
  claim if succeeds { result.is_sum(self, other) }
  claim if fails {
    every sum: Fraction { not sum.is_sum(self, other) }
  }

  claim if succeeds and not other.is_zero() { @is_below(result) }
  claim if succeeds { result.grains() == @grains() + other.grains() } by {
    grains_of_sum(result, self, other)
  }

  reduce(
    i128(@numerator) * other.denominator + i128(other.numerator) * @denominator,
    i128(@denominator) * other.denominator,
  )
}

export fn Fraction.minus(self, other: Fraction) -> Fraction fails Overflow {
  require not @is_below(other), "a fraction can't be negative"
  claim if succeeds { result.is_difference(self, other) }
  claim if fails {
    every difference: Fraction { not difference.is_difference(self, other) }
  }

  claim if succeeds { result.grains() == @grains() - other.grains() } by {
    grains_of_sum(self, result, other)
  }

  reduce(
    i128(@numerator) * other.denominator - i128(other.numerator) * @denominator,
    i128(@denominator) * other.denominator,
  )
}

pub fn Fraction.times(self, other: Fraction) -> Fraction fails Overflow {
  claim if succeeds {
    result.equals_ratio(@numerator * other.numerator, @denominator * other.denominator)
  }

  claim if fails {
    is_too_large(@numerator * other.numerator, @denominator * other.denominator)
  }

  claim if succeeds { result.grains() * unit() == @grains() * other.grains() } by {
    grains_of_product(result, self, other)
  }

  reduce(i128(@numerator) * other.numerator, i128(@denominator) * other.denominator)
}

pub fn Fraction.over(self, other: Positive) -> Fraction fails Overflow {
  claim if succeeds {
    result.equals_ratio(@numerator * other.denominator, @denominator * other.numerator)
  }

  claim if fails {
    is_too_large(@numerator * other.denominator, @denominator * other.numerator)
  }

  claim if succeeds { result.grains() * other.grains() == @grains() * unit() } by {
    grains_of_product(self, result, other)
  }

  reduce(i128(@numerator) * other.denominator, i128(@denominator) * other.numerator)
}

fn reduce(numerator: i128, denominator: i128) -> Fraction fails Overflow {
  require numerator >= 0, denominator >= 1
  claim if succeeds { result.equals_ratio(numerator, denominator) }
  claim if fails { is_too_large(numerator, denominator) }
  claim never panics

  proof reduces_fully(numerator, denominator)
  proof is_in_lowest_terms(numerator, denominator)
  common = wide_gcd(denominator, numerator)
  ranked(
    Int.of(numerator / common) else fail Overflow {},
    Int.of(denominator / common) else fail Overflow {},
  )
}

// Euclid's algorithm, which std only has for 64 bits.
fn wide_gcd(a: i128, b: i128) -> i128 {
  require a >= 1, b >= 0
  claim result >= 1 and a % result == 0 and b % result == 0
  claim result == greatest_divisor(a, b)

  var divisor = a, rest = b
  while rest > 0 {
    invariant divisor >= 1
      and rest >= 0
      and greatest_divisor(divisor, rest) == greatest_divisor(a, b)
    decreases rest

    proof euclid_step(divisor, rest)
    (divisor, rest) = (rest, divisor % rest)
  }

  divisor
}

pub spec fn Fraction.equals_ratio(self, numerator: Int, denominator: Int) -> Bool {
  @numerator * denominator == numerator * @denominator
}

// No Fraction has this value.
spec fn is_too_large(numerator: Int, denominator: Int) -> Bool {
  every value: Fraction { not value.equals_ratio(numerator, denominator) }
}

// Some Fraction has this many grains.
pub spec fn fits(grains: Int) -> Bool {
  any value: Fraction { value.grains() == grains }
}

pub spec fn Fraction.is_sum(self, a: Fraction, b: Fraction) -> Bool {
  @equals_ratio(
    a.numerator * b.denominator + b.numerator * a.denominator,
    a.denominator * b.denominator,
  )
}

pub spec fn Fraction.is_difference(self, a: Fraction, b: Fraction) -> Bool {
  @equals_ratio(
    a.numerator * b.denominator - b.numerator * a.denominator,
    a.denominator * b.denominator,
  )
}

// Claims count times and amounts in grains, which are so fine that every Fraction is a whole number
// of them. This is how many make 1. It's (2^63 - 1)!, and nothing ever works it out.
pub spec fn unit() -> Int {
  opaque

  claim result >= 1

  factorial(Int.max_value())
}

pub spec fn Fraction.grains(self) -> Int {
  opaque

  claim result >= 0 and (result == 0) == (@numerator == 0)
  claim if @denominator == 1 { result == @numerator * unit() }

  proof divides_unit(@denominator)

  @numerator * (unit() / @denominator)
}
