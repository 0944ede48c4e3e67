// Exact times and amounts. Each operation works in 128 bits, so it only overflows if its answer
// doesn't fit in lowest terms.

part proofs/fraction

pub type Numerator = Int where it >= 0
pub type Denominator = Int where it >= 1

// A number that's never negative. It's always in lowest terms, so `==` compares values.
// Order fractions with `is_below`, since Rust's `<` just compares their fields in turn.
pub data Fraction { numerator: Numerator, denominator: Denominator }
  where numerator.gcd(denominator) == 1, "a fraction has to be in lowest terms"

// This compares the fields in turn, just as the crate's `<`, `cmp`, `min`, `max` and `sort` do.
Fraction is Ordered

pub proof fn is_ordered_by_value(a: Fraction, b: Fraction) {
  claim (a < b) == (a.numerator * b.denominator < b.numerator * a.denominator)
}

pub type Positive = Fraction where it.numerator > 0, "has to be more than zero"

// The exact answer needs a numerator or a denominator above 2^63 - 1.
pub data Overflow {}

pub const zero = Fraction { numerator: 0, denominator: 1 }
pub const one = Fraction { numerator: 1, denominator: 1 }

pub Fraction is Shown {
  fn text(self) -> Text {
    if @denominator == 1 { "{@numerator}" } else { "{@numerator}/{@denominator}" }
  }
}

pub Overflow is Shown {
  fn text(self) -> Text { "a fraction is too large to hold exactly" }
}

// Returns numerator / denominator, in lowest terms.
export fn Fraction.new(numerator: Numerator, denominator: Denominator) -> Fraction {
  claim never panics
  claim result.equals_ratio(numerator, denominator)

  proof gcd_is_greatest(numerator, denominator)
  proof is_in_lowest_terms(numerator, denominator)
  common = numerator.gcd(denominator)
  Fraction { numerator: numerator / common, denominator: denominator / common }
}

pub fn Fraction.is_zero(self) -> Bool { @numerator == 0 }

// Returns whether this is less than `other`.
export fn Fraction.is_below(self, other: Fraction) -> Bool {
  claim result == (@grains() < other.grains())

  proof grains_keep_order(self, other)
  i128(@numerator) * other.denominator < i128(other.numerator) * @denominator
}

export fn Fraction.plus(self, other: Fraction) -> Fraction fails Overflow {
  claim if succeeds { result.is_sum(self, other) }
  claim if fails {
    every sum: Fraction { not sum.is_sum(self, other) }
  }

  claim if succeeds and not other.is_zero() { @is_below(result) }
  claim if succeeds { result.grains() == @grains() + other.grains() } by {
    grains_of_sum(result, self, other)
  }

  reduce(
    i128(@numerator) * other.denominator + i128(other.numerator) * @denominator,
    i128(@denominator) * other.denominator,
  )
}

export fn Fraction.minus(self, other: Fraction) -> Fraction fails Overflow {
  require not @is_below(other), "a fraction can't be negative"
  claim if succeeds { result.is_difference(self, other) }
  claim if fails {
    every difference: Fraction { not difference.is_difference(self, other) }
  }

  claim if succeeds { result.grains() == @grains() - other.grains() } by {
    grains_of_sum(self, result, other)
  }

  reduce(
    i128(@numerator) * other.denominator - i128(other.numerator) * @denominator,
    i128(@denominator) * other.denominator,
  )
}

pub fn Fraction.times(self, other: Fraction) -> Fraction fails Overflow {
  claim if succeeds {
    result.equals_ratio(@numerator * other.numerator, @denominator * other.denominator)
  }

  claim if fails {
    is_too_large(@numerator * other.numerator, @denominator * other.denominator)
  }

  claim if succeeds { result.grains() * unit() == @grains() * other.grains() } by {
    grains_of_product(result, self, other)
  }

  reduce(i128(@numerator) * other.numerator, i128(@denominator) * other.denominator)
}

pub fn Fraction.over(self, other: Positive) -> Fraction fails Overflow {
  claim if succeeds {
    result.equals_ratio(@numerator * other.denominator, @denominator * other.numerator)
  }

  claim if fails {
    is_too_large(@numerator * other.denominator, @denominator * other.numerator)
  }

  claim if succeeds { result.grains() * other.grains() == @grains() * unit() } by {
    grains_of_product(self, result, other)
  }

  reduce(i128(@numerator) * other.denominator, i128(@denominator) * other.numerator)
}

fn reduce(numerator: i128, denominator: i128) -> Fraction fails Overflow {
  require numerator >= 0, denominator >= 1
  claim if succeeds { result.equals_ratio(numerator, denominator) }
  claim if fails { is_too_large(numerator, denominator) }
  claim never panics

  proof reduces_fully(numerator, denominator)
  proof is_in_lowest_terms(numerator, denominator)
  common = wide_gcd(denominator, numerator)
  Fraction {
    numerator: Int.of(numerator / common) else fail Overflow {},
    denominator: Int.of(denominator / common) else fail Overflow {},
  }
}

// Euclid's algorithm, which std only has for 64 bits.
fn wide_gcd(a: i128, b: i128) -> i128 {
  require a >= 1, b >= 0
  claim result >= 1 and a % result == 0 and b % result == 0
  claim result == greatest_divisor(a, b)

  var divisor = a, rest = b
  while rest > 0 {
    invariant divisor >= 1
      and rest >= 0
      and greatest_divisor(divisor, rest) == greatest_divisor(a, b)
    decreases rest

    proof euclid_step(divisor, rest)
    (divisor, rest) = (rest, divisor % rest)
  }

  divisor
}

pub spec fn Fraction.equals_ratio(self, numerator: Int, denominator: Int) -> Bool {
  @numerator * denominator == numerator * @denominator
}

// No Fraction has this value.
spec fn is_too_large(numerator: Int, denominator: Int) -> Bool {
  every value: Fraction { not value.equals_ratio(numerator, denominator) }
}

pub spec fn Fraction.is_sum(self, a: Fraction, b: Fraction) -> Bool {
  @equals_ratio(
    a.numerator * b.denominator + b.numerator * a.denominator,
    a.denominator * b.denominator,
  )
}

pub spec fn Fraction.is_difference(self, a: Fraction, b: Fraction) -> Bool {
  @equals_ratio(
    a.numerator * b.denominator - b.numerator * a.denominator,
    a.denominator * b.denominator,
  )
}

// Claims count times and amounts in grains, which are so fine that every Fraction is a whole number
// of them. This is how many make 1. It's (2^63 - 1)!, and nothing ever works it out.
pub spec fn unit() -> Int {
  opaque

  claim result >= 1

  factorial(Int.max_value())
}

pub spec fn Fraction.grains(self) -> Int {
  opaque

  claim result >= 0 and (result == 0) == (@numerator == 0)
  claim if @denominator == 1 { result == @numerator * unit() }

  proof divides_unit(@denominator)

  @numerator * (unit() / @denominator)
}
