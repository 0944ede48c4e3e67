// How a timeline's entries are ordered, and which steps and actions belong to each.

import ../fraction { Fraction }
import ../plan { Action, Step }
import ../props { Prop }
import ../timeline { Entry }

// The entries start at 0, no two share a time, and something is seen at each but the first.
pub spec fn is_orderly(entries: [Entry]) -> Bool {
  entries.size > 0 and entries[0].time.is_zero() and every i in 1..entries.size {
    entries[i - 1].time.is_below(entries[i].time) and entries[i].events.size > 0
  }
}

// Returns the time of the step before this one, or else the start.
pub spec fn time_before(step_times: [Fraction], index: Int) -> Int {
  if 1 <= index <= step_times.size { step_times[index - 1].grains() } else { 0 }
}

// `later` has the same times and events as `entries`, and any more come after them.
pub spec fn carries_on(entries: [Entry], later: [Entry]) -> Bool {
  0 < entries.size <= later.size
    and (every i, entry in entries {
      later[i].time == entry.time and later[i].events == entry.events
    })
    and every i in entries.size..later.size {
      later[i].time.grains() > entries[entries.size - 1].time.grains()
    }
}

// Returns the actions of those steps that fall at `time`, in order.
pub spec fn actions_at(time: Int, steps: [Step], step_times: [Fraction]) -> [Action] {
  opaque

  claim if every other in step_times { other.grains() != time } { result.size == 0 }

  if steps.size == 0 or step_times.size != steps.size { return [] }
  last = steps.size - 1
  earlier = actions_at(time, steps[..last], step_times[..last])
  if step_times[last].grains() == time { earlier + steps[last].actions } else { earlier }
}

pub spec fn has_their_actions(entries: [Entry], steps: [Step], step_times: [Fraction]) -> Bool {
  every entry in entries {
    entry.actions == actions_at(entry.time.grains(), steps, step_times)
  }
}

// `later` has `actions` at the end of its last entry, and no others that `entries` doesn't have.
pub spec fn adds_actions(actions: [Action], entries: [Entry], later: [Entry]) -> Bool {
  every i, entry in later {
    entry.actions
      == (if i < entries.size { entries[i].actions } else { [] })
        + (if i == later.size - 1 { actions } else { [] })
  }
}

pub spec fn hides_uneven_candles(left: [Fraction?], props: [Prop]) -> Bool {
  left.size == props.size
    and every id, prop in props { (left[id] is none) == prop.burns_unevenly() }
}
