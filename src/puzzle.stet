// What the columnist sets, and what a reader sends in.

import ./fraction { Fraction, Positive }
import ./house_rules { HouseRules }
import ./plan { PropId, Step }
import ./props { Prop }

pub data Puzzle { props: List<Prop>, goals: List<Goal> = [], rules: HouseRules = HouseRules {} }

// An amount that has to be measured exactly. Equal goals of water, or of length, ask for that many
// portions at once.
pub type Goal = time(Positive, Preparation) | water(Positive) | length(Stub)

// What's to be left of a candle, as a share of its whole length.
pub type Stub = Fraction
  where 0 < it.numerator < it.denominator, "a goal of length has to be between 0 and 1"

// Whether the time that's measured may begin after time 0.
pub type Preparation = allowed | forbidden

// It has an answer for each goal, in order. Spare answers are ignored.
pub data Letter { steps: List<Step>, answers: List<Answer> = [] }

// Steps count from 0.
pub type Answer =
  // The time from the first of these steps to the second.
  | time(Size, Size)
  // What there is, just after this step's actions, in this jug.
  | water(Size, PropId)
  // The share that's left, just after this step's actions, of this candle's length.
  | length(Size, PropId)

pub fn Goal.amount(self) -> Fraction {
  match self {
    :time(amount, _) | :water(amount) => amount
    :length(share) => share
  }
}
