// Signed fractions of any size, which share no arithmetic with the library's.

import big { Integer }
import /src/fraction { Fraction }

// It's always in lowest terms, with a denominator above zero.
pub type Ratio { numerator: Integer, denominator: Integer }

pub fn exact(value: Fraction) -> Ratio {
  Ratio {
    numerator: Integer.from_int(value.numerator),
    denominator: Integer.from_int(value.denominator),
  }
}

pub fn exactly(number: Int) -> Ratio {
  Ratio { numerator: Integer.from_int(number), denominator: Integer.from_int(1) }
}

fn reduced(numerator: Integer, denominator: Integer) -> Ratio {
  require denominator.sign() > 0

  common = numerator.magnitude.gcd(denominator.magnitude).to_integer()
  Ratio { numerator: quotient(numerator, common), denominator: quotient(denominator, common) }
}

fn quotient(a: Integer, b: Integer) -> Integer {
  (a.div_rem_floor(b) else panic("division by zero")).quotient
}

pub fn Ratio.sign(self) -> Int { @numerator.sign() }

pub fn Ratio.abs(self) -> Ratio { Ratio { ..self, numerator: @numerator.abs() } }

pub fn Ratio.is_below(self, other: Ratio) -> Bool {
  @numerator.mul(other.denominator).compare(other.numerator.mul(@denominator)) < 0
}

pub fn Ratio.plus(self, other: Ratio) -> Ratio {
  reduced(
    @numerator.mul(other.denominator).add(other.numerator.mul(@denominator)),
    @denominator.mul(other.denominator),
  )
}

pub fn Ratio.minus(self, other: Ratio) -> Ratio {
  @plus(Ratio { ..other, numerator: other.numerator.neg() })
}

pub fn Ratio.times(self, other: Ratio) -> Ratio {
  reduced(@numerator.mul(other.numerator), @denominator.mul(other.denominator))
}

pub fn Ratio.over(self, other: Ratio) -> Ratio {
  reduced(@numerator.mul(other.denominator), @denominator.mul(other.numerator))
}

// Returns none if it's negative, or too large for a Fraction.
pub fn Ratio.fitted(self) -> Fraction? {
  if @sign() < 0 { return none }
  Fraction(try @numerator.to_int(), try @denominator.to_int())
}
