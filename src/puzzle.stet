// What the columnist sets, and what a reader sends in.

import ./fraction { Fraction, Positive }
import ./house_rules { HouseRules }
import ./plan { PropId, Step }
import ./props { Prop }

pub data Puzzle { props: List<Prop>, goals: List<Goal> = [], rules: HouseRules = HouseRules {} }

// An amount that has to be measured exactly.
pub type Goal = time(Positive, Preparation) | water(Positive)

// Whether the time that's measured may begin after time 0.
pub type Preparation = allowed | forbidden

// It has an answer for each goal, in order. Spare answers are ignored.
pub data Letter { steps: List<Step>, answers: List<Answer> = [] }

// Steps count from 0.
pub type Answer =
  // The time from the first of these steps to the second.
  | time(Size, Size)
  // What there is, just after this step's actions, in this jug.
  | water(Size, PropId)

pub fn Goal.amount(self) -> Fraction {
  match self {
    :time(amount, _) | :water(amount) => amount
  }
}
