// What it means for a step to be taken on its cue. Only claims use this, and it calls none of the
// code that it judges. A plan has to meet three conditions:
// - Each step has the time that its cue gives: `all_have_cue_times`.
// - Each step finds the props as its cue says: `scenes_show_all_cues`.
// - An event cues one step at most: `share_no_event`.
// The first and the last make an exception for a step that `is_cued_by_pour`.

import ./entries { actions_at, time_before }
import ./physics { amount_in, is_coming, is_moving }
import ./scenes { Scene }
import ../fraction { Fraction }
import ../plan { Action, Cue, Event, PropId, Step }
import ../props { Prop, PropState }
import ../timeline { Entry }

// Returns the event that a cue waits for. Having nothing left is running out.
pub spec fn awaited_event(cue: Cue) -> Event? {
  if cue is :left(id, amount) and amount.numerator == 0 { return Event.runs_out(id) }
  if cue is :on(event) { event } else { none }
}

// That a candle is gone altogether can be seen, however it burned.
pub spec fn reads_uneven_candle(cue: Cue, props: [Prop]) -> Bool {
  match cue {
    :on(:reaches_mark(id, _)) => id < props.size and props[id].burns_unevenly()
    :left(id, length) => id < props.size and props[id].burns_unevenly() and length.numerator > 0
    else => false
  }
}

pub spec fn all_have_cue_times(steps: [Step], step_times: [Fraction], entries: [Entry]) -> Bool {
  step_times.size == steps.size and every i, step in steps {
    is_cued_by_pour(i, steps, step_times)
      or is_cue_time(step.cue, time_before(step_times, i), step_times[i].grains(), entries)
  }
}

// `time` is when the cue says, after a step at `previous`. For an event, that's a time when it's
// seen, and it isn't seen in between.
pub spec fn is_cue_time(cue: Cue, previous: Int, time: Int, entries: [Entry]) -> Bool {
  opaque

  if time < previous { return false }
  if awaited_event(cue) is some(event) {
    return (any entry in entries { entry.time.grains() == time and entry.events.has(event) })
      and every entry in entries {
        if previous < entry.time.grains() < time { not entry.events.has(event) }
      }
  }

  match cue {
    :now => time == previous
    :at(stated) => time == stated.grains()
    :after(wait) => time == previous + wait.grains()
    else => true
  }
}

// Each step finds the props as its cue says, after the actions of the steps before it.
pub spec fn scenes_show_all_cues(
  steps: [Step],
  step_times: [Fraction],
  entries: [Entry],
  scenes: [Scene],
) -> Bool {
  step_times.size == steps.size and every i, step in steps {
    scenes_show_cue(
      step.cue,
      time_before(step_times, i),
      step_times[i].grains(),
      actions_at(step_times[i].grains(), steps[..i], step_times[..i]).size,
      entries,
      scenes,
    )
  }
}

// At `time`, after `done` of that entry's actions, the props show the cue.
pub spec fn scenes_show_cue(
  cue: Cue,
  previous: Int,
  time: Int,
  done: Int,
  entries: [Entry],
  scenes: [Scene],
) -> Bool {
  opaque

  any i, scene in scenes {
    i < entries.size
      and entries[i].time.grains() == time
      and 0 <= done < scene.layouts.size
      and props_show_cue(cue, time > previous, scene.layouts[done])
  }
}

// A prop has just the amount that's waited for, even if that's nothing. If the step had to wait and
// some is left, the prop is still moving, so it can't have had that amount any sooner. An event
// that was already seen only counts if it isn't coming again. Either way, its prop shows it.
pub spec fn props_show_cue(cue: Cue, has_waited: Bool, props: [PropState]) -> Bool {
  if cue is :left(id, amount) {
    if id >= props.size or amount_in(props[id]) != amount.grains() { return false }
    if has_waited and amount.grains() > 0 and not is_moving(props[id]) { return false }
  }

  event = awaited_event(cue) else return true
  event.prop() < props.size
    and is_shown(event, props[event.prop()])
    and (has_waited or not is_coming(event, props[event.prop()]))
}

// A prop that has run out is empty, and a jug that has reached a mark is at it.
pub spec fn is_shown(event: Event, prop: PropState) -> Bool {
  :reaches_mark(_, mark) = event else return amount_in(prop) == 0
  prop is not :jug(_) or amount_in(prop) == mark.grains()
}

// No two steps at the same time wait for the same event, unless a pour cues the later one.
pub spec fn share_no_event(steps: [Step], step_times: [Fraction]) -> Bool {
  opaque

  step_times.size == steps.size and every i, step in steps {
    if awaited_event(step.cue) is some(event) and not is_cued_by_pour(i, steps, step_times) {
      not is_awaited_at(step_times[i].grains(), event, steps[..i], step_times[..i])
    }
  }
}

// One of the steps that fall at `time` waits for the event.
pub spec fn is_awaited_at(time: Int, event: Event, steps: [Step], step_times: [Fraction]) -> Bool {
  step_times.size == steps.size and any i, step in steps {
    step_times[i].grains() == time and awaited_event(step.cue) == event
  }
}

// The step is taken at once, since an earlier step at the same time has drained or poured from the
// jug that it waits to see empty.
pub spec fn is_cued_by_pour(index: Int, steps: [Step], step_times: [Fraction]) -> Bool {
  opaque

  if step_times.size != steps.size or not (0 <= index < steps.size) { return false }
  time = step_times[index].grains()
  earlier_actions = actions_at(time, steps[..index], step_times[..index])
  time == time_before(step_times, index)
    and takes_from_awaited_jug(earlier_actions, steps[index].cue)
}

// The cue waits for nothing to be left of a jug, which one of the actions drains or pours from.
pub spec fn takes_from_awaited_jug(actions: [Action], cue: Cue) -> Bool {
  cue is :left(id, amount) and amount.numerator == 0 and takes_from(actions, id)
}

pub spec fn takes_from(actions: [Action], jug: PropId) -> Bool {
  any action in actions {
    action is :drain(id) | :drain_to(id, _) | :pour(id, _, _) and id == jug
  }
}
