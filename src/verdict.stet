// What the columnist is told about a letter.

import ./fraction { Fraction, zero }
import ./plan { PropId }
import ./refusal { Guess, Mistake, Reason }
import ./timeline { Timeline }

pub type Verdict =
  // The first thing that's wrong, and the timeline of the steps before that one.
  | refused(Objection, Timeline)
  // Every step stands, but these goals aren't met.
  | missed(List<Miss>, Timeline, Tally)
  | solved(Timeline, Tally)

// Steps and actions count from 0. There's no action if it's the step's cue or time that's wrong.
pub data Objection { step: Size, action: Size?, fault: Fault }

pub type Fault =
  | guess(Guess)
  | mistake(Mistake)
  // A time or an amount is too large to hold exactly, so the step couldn't be judged.
  | overflow
  | house_rule(HouseRule)

// A house rule that was broken, with any limit that it sets.
pub type HouseRule =
  | no_draining
  | no_laying_down
  | no_snuffing
  | deadline(Fraction)
  | max_flips(Size)
  | max_matches(Size)
  | max_tap_water(Fraction)

// A goal that isn't met, counting from 0.
pub data Miss { goal: Size, measure: Measure, has_forbidden_preparation: Bool }

// What an answer measured, or why it has no measure that counts.
pub type Measure =
  | amount(Fraction)
  | no_answer
  // It's an answer for another kind of goal.
  | wrong_kind
  | no_such_step(Size)
  | no_such_jug(PropId)
  | no_such_candle(PropId)
  // This candle burns unevenly and is partly burned, so its length isn't known.
  | uneven_candle(PropId)
  // It names a later step before an earlier one.
  | backward
  // The time between its steps is too large to hold exactly.
  | overflow
  // It has the right amount after this step, but an equal goal was met after another.
  | another_step(Size)
  // This prop has the right amount, but has already met an equal goal.
  | already_counted(PropId)

// What a letter used.
pub data Tally {
  // The time of its last step, or 0 if it has none.
  time: Fraction = zero,
  flips: Size = 0,
  matches: Size = 0,
  tap_water: Fraction = zero,
}

pub Verdict is Shown {
  fn text(self) -> Text {
    match self {
      :refused(objection, _) => "refused: {objection}"
      :missed(misses, _, tally) => "missed ({tally}): {misses.map(miss => miss.text()).join("; ")}"
      :solved(_, tally) => "solved ({tally})"
    }
  }
}

pub Objection is Shown {
  fn text(self) -> Text {
    part_of = if @action is some(at) { "action {at} of " } else { "" }
    match @fault {
      :guess(guess) => Reason.guess(guess).said_of(@step, part_of)
      :mistake(mistake) => Reason.mistake(mistake).said_of(@step, part_of)
      :overflow => Reason.overflow.said_of(@step, part_of)
      :house_rule(rule) => "{part_of}step {@step} breaks a house rule: {rule}"
    }
  }
}

pub HouseRule is Shown {
  fn text(self) -> Text {
    match self {
      :no_draining => "no draining"
      :no_laying_down => "no laying a glass down"
      :no_snuffing => "no snuffing"
      :deadline(time) => "no step after time {time}"
      :max_flips(limit) => "at most {limit.with_noun("flip", "flips")}"
      :max_matches(limit) => "at most {limit.with_noun("match", "matches")}"
      :max_tap_water(limit) => "at most {limit} from the tap"
    }
  }
}

pub Miss is Shown {
  fn text(self) -> Text {
    preparation = if @has_forbidden_preparation { ", after forbidden preparation" } else { "" }
    "goal {@goal} {@measure}{preparation}"
  }
}

pub Measure is Shown {
  fn text(self) -> Text {
    match self {
      :amount(amount) => "measured {amount}"
      :no_answer => "has no answer"
      :wrong_kind => "has the wrong kind of answer"
      :no_such_step(step) => "names step {step}, which the letter doesn't have"
      :no_such_jug(prop) => "names prop {prop}, but there's no such jug"
      :no_such_candle(prop) => "names prop {prop}, but there's no such candle"
      :uneven_candle(prop) => "names prop {prop}, which burns unevenly, so its length isn't known"
      :backward => "names a later step before an earlier one"
      :overflow => "measured a time that's too large to hold exactly"
      :another_step(step) => "names step {step}, but an equal goal was met at another step"
      :already_counted(prop) => "names prop {prop}, which is already counted toward an equal goal"
    }
  }
}

pub Tally is Shown {
  fn text(self) -> Text {
    flips = @flips.with_noun("flip", "flips")
    matches = @matches.with_noun("match", "matches")
    "time {@time}, {flips}, {matches}, {@tap_water} from the tap"
  }
}
