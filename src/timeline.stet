// What happened when a plan was played out.

import ./fraction { Fraction }
import ./plan { Action, Event }

// All that happened at one time.
pub data Entry {
  time: Fraction,
  // What was seen, in the order of the props. It's only empty at the start.
  events: List<Event>,
  // What was then done, in order.
  actions: List<Action>,
  // What each prop had left after that: a glass's time still to run, a jug's water, or a share of
  // an even candle's length. It's none for an uneven candle.
  left: List<Fraction?>,
}

pub data Timeline {
  // The start, and each time that something was seen, up to the last step.
  entries: List<Entry>,
  // The time of each step.
  step_times: List<Fraction>,
}
