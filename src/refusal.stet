// Why a plan is turned down.

import ./fraction { Fraction }
import ./plan { PropId }

// The step could be done, but nobody in the room could tell when to do it, or when to stop.
pub type Guess =
  // The step falls at this time, and nothing can be seen to happen then.
  | nothing_to_see(Fraction)
  // The cue goes by the length of an uneven candle.
  | uneven_candle(PropId)
  // The cue is a mark that the prop doesn't have.
  | no_such_mark(PropId, Fraction)
  // A pour stops with no jug empty, full or at a mark.
  | unmarked_level

// The step can't be done at all.
pub type Mistake =
  | no_such_prop(PropId)
  // The cue has gone by, or would never come.
  | never_comes
  // The action is for another kind of prop.
  | wrong_kind(PropId)
  // The candle has burned away, so it can't be lit.
  | spent_candle(PropId)
  // A jug can't be poured into itself.
  | same_jug(PropId)
  // A pour would have to run backward, spill over, or use more water than there is.
  | out_of_reach

pub type Reason =
  | guess(Guess)
  | mistake(Mistake)
  // A time or an amount is too large to hold exactly, so the step couldn't be judged.
  | overflow

// The first step that can't be accepted, counting from 0.
pub data Refusal { step: Size, reason: Reason }

pub Guess is Shown {
  fn text(self) -> Text {
    match self {
      :nothing_to_see(time) => "nothing can be seen to happen at time {time}"
      :uneven_candle(prop) => "prop {prop} burns unevenly, so its length doesn't tell the time"
      :no_such_mark(prop, mark) => "prop {prop} has no mark at {mark}"
      :unmarked_level => "nothing shows where to stop pouring"
    }
  }
}

pub Mistake is Shown {
  fn text(self) -> Text {
    match self {
      :no_such_prop(prop) => "there's no prop {prop}"
      :never_comes => "its cue has gone by, or never comes"
      :wrong_kind(prop) => "prop {prop} is the wrong kind for that action"
      :spent_candle(prop) => "prop {prop} has burned away"
      :same_jug(prop) => "prop {prop} can't be poured into itself"
      :out_of_reach => "the pour can't reach that level"
    }
  }
}

pub Refusal is Shown {
  fn text(self) -> Text { @reason.said_of(@step) }
}

// Returns a sentence about a step, or about a part of it such as "action 0 of ". It's inline so
// that an empty part costs nothing.
pub inline fn Reason.said_of(self, step: Size, part_of: Str = "") -> Text {
  match self {
    :guess(guess) => "{part_of}step {step} relies on guessing: {guess}"
    :mistake(mistake) => "{part_of}step {step} can't be done: {mistake}"
    :overflow => "{part_of}step {step} needs a fraction that's too large to hold exactly"
  }
}
