// What happened when a plan was played out.

import ./fraction { Fraction }
import ./plan { Action, Cue, Event, PropId, Step }

// All that happened at one time.
pub data Entry {
  time: Fraction,
  // What was seen, in the order of the props. It's only empty at the start.
  events: List<Event>,
  // What was then done, in order.
  actions: List<Action>,
  // What each prop had left after that: a glass's time still to run, a jug's water, or a share of
  // an even candle's length. It's none for an uneven candle.
  left: List<Fraction?>,
}

pub data Timeline {
  // The start, and each time that something was seen, up to the last step.
  entries: List<Entry>,
  // The time of each step.
  step_times: List<Fraction>,
}

// The entries start at 0, no two share a time, and something is seen at each but the first.
pub spec fn is_orderly(entries: [Entry]) -> Bool {
  entries.size > 0 and entries[0].time.is_zero() and every i in 1..entries.size {
    entries[i - 1].time.is_below(entries[i].time) and entries[i].events.size > 0
  }
}

// Returns the event that a cue waits for. Having nothing left is running out.
pub spec fn awaited_event(cue: Cue) -> Event? {
  if cue is :left(id, amount) and amount.numerator == 0 { return Event.runs_out(id) }
  if cue is :on(event) { event } else { none }
}

// The cue waits for nothing to be left of a jug, which one of the actions drains or pours from.
pub spec fn follows_pour(cue: Cue, actions: [Action]) -> Bool {
  cue is :left(id, amount) and amount.numerator == 0 and takes_from(actions, id)
}

pub spec fn takes_from(actions: [Action], jug: PropId) -> Bool {
  any action in actions {
    action is :drain(id) | :drain_to(id, _) | :pour(id, _, _) and id == jug
  }
}

// `time` is when the cue says, after a step at `previous`. For an event, that's a time when it's
// seen, and it isn't seen in between.
pub spec fn falls_on(cue: Cue, previous: Int, time: Int, entries: [Entry]) -> Bool {
  opaque

  if time < previous { return false }
  if awaited_event(cue) is some(event) {
    return (any entry in entries { entry.time.grains() == time and entry.events.has(event) })
      and every entry in entries {
        if previous < entry.time.grains() < time { not entry.events.has(event) }
      }
  }

  match cue {
    :now => time == previous
    :at(stated) => time == stated.grains()
    :after(wait) => time == previous + wait.grains()
    else => true
  }
}

// The step is taken at once, and follows a pour by an earlier step at the same time.
pub spec fn is_cued_by_pour(index: Int, steps: [Step], step_times: [Fraction]) -> Bool {
  opaque

  if step_times.size != steps.size or not (0 <= index < steps.size) { return false }
  time = step_times[index].grains()
  time == time_before(step_times, index)
    and follows_pour(steps[index].cue, actions_at(time, steps[..index], step_times[..index]))
}

pub spec fn all_fall_on_cue(steps: [Step], step_times: [Fraction], entries: [Entry]) -> Bool {
  step_times.size == steps.size and every i, step in steps {
    is_cued_by_pour(i, steps, step_times)
      or falls_on(step.cue, time_before(step_times, i), step_times[i].grains(), entries)
  }
}

// No two steps at the same time wait for the same event, unless a pour cues the later one.
pub spec fn share_no_event(steps: [Step], step_times: [Fraction]) -> Bool {
  opaque

  step_times.size == steps.size and every i, step in steps {
    if awaited_event(step.cue) is some(event) and not is_cued_by_pour(i, steps, step_times) {
      not is_awaited_at(step_times[i].grains(), event, steps[..i], step_times[..i])
    }
  }
}

// One of the steps that fall at `time` waits for the event.
pub spec fn is_awaited_at(time: Int, event: Event, steps: [Step], step_times: [Fraction]) -> Bool {
  step_times.size == steps.size and any i, step in steps {
    step_times[i].grains() == time and awaited_event(step.cue) == event
  }
}

// Returns the time of the step before this one, or else the start.
pub spec fn time_before(step_times: [Fraction], index: Int) -> Int {
  if 1 <= index <= step_times.size { step_times[index - 1].grains() } else { 0 }
}

// `later` has the same times and events as `entries`, and any more come after them.
pub spec fn carries_on(entries: [Entry], later: [Entry]) -> Bool {
  0 < entries.size <= later.size
    and (every i, entry in entries {
      later[i].time == entry.time and later[i].events == entry.events
    })
    and every i in entries.size..later.size {
      later[i].time.grains() > entries[entries.size - 1].time.grains()
    }
}

// Returns the actions of those steps that fall at `time`, in order.
pub spec fn actions_at(time: Int, steps: [Step], step_times: [Fraction]) -> [Action] {
  opaque

  claim if every other in step_times { other.grains() != time } { result.size == 0 }

  if steps.size == 0 or step_times.size != steps.size { return [] }
  last = steps.size - 1
  earlier = actions_at(time, steps[..last], step_times[..last])
  if step_times[last].grains() == time { earlier + steps[last].actions } else { earlier }
}

pub spec fn has_their_actions(entries: [Entry], steps: [Step], step_times: [Fraction]) -> Bool {
  every entry in entries {
    entry.actions == actions_at(entry.time.grains(), steps, step_times)
  }
}

// `later` has `actions` at the end of its last entry, and no others that `entries` doesn't have.
pub spec fn adds_actions(actions: [Action], entries: [Entry], later: [Entry]) -> Bool {
  every i, entry in later {
    entry.actions
      == (if i < entries.size { entries[i].actions } else { [] })
        + (if i == later.size - 1 { actions } else { [] })
  }
}
