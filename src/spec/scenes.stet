// What it means for a timeline to be true. A timeline doesn't give all of the props' state, so the
// claim is that there are scenes behind it, which follow from each other by the rules.

import ./effects { has_effect }
import ./physics { amount_in, is_coming, is_moving, time_passes }
import ../fraction { Fraction, unit }
import ../plan { Action, Cue, Event, Step }
import ../props { Prop, PropState }
import ../timeline { Entry, actions_at, awaited_event, time_before }

// The props at the time of one entry: as they're found, and then after each of its actions.
pub spec data Scene { layouts: List<List<PropState>> }

pub spec fn Scene.first(self) -> [PropState] {
  if @layouts.size == 0 { [] } else { @layouts[0] }
}

pub spec fn Scene.last(self) -> [PropState] {
  if @layouts.size == 0 { [] } else { @layouts[@layouts.size - 1] }
}

// The props start as they were given. At each entry they change only by its actions, and from one
// entry to the next only by time passing, in which just the next entry's events happen.
pub spec fn is_true_account(entries: [Entry], scenes: [Scene], props: [Prop]) -> Bool {
  opaque

  0 < entries.size
    and scenes.size == entries.size
    and entries[0].events.size == 0
    and is_as_given(scenes[0].first(), props)
    and (every i in 0..entries.size { is_acted_out(entries[i], scenes[i]) })
    and every i in 1..entries.size {
      time_passes(
        entries[i].time.grains() - entries[i - 1].time.grains(),
        scenes[i - 1].last(),
        scenes[i].first(),
        entries[i].events,
      )
    }
}

pub spec fn is_as_given(states: [PropState], props: [Prop]) -> Bool {
  states.size == props.size and every id, prop in props { starts_as(prop, states[id]) }
}

pub spec fn starts_as(prop: Prop, state: PropState) -> Bool {
  match prop {
    :glass(given) => state is :glass(glass)
      and glass.is_upright
      and glass.above.grains() == 0
      and glass.below == given.duration
    :candle(given) => state is :candle(candle)
      and candle.duration == given.duration
      and candle.burn == given.burn
      and candle.wax.grains() == unit()
      and not candle.top.is_lit
      and not candle.bottom.is_lit
    :jug(given) => state is :jug(jug) and jug == given
  }
}

pub spec fn is_acted_out(entry: Entry, scene: Scene) -> Bool {
  opaque

  has_effects(entry.actions, scene) and gives_amounts(entry, scene.last())
}

pub spec fn has_effects(actions: [Action], scene: Scene) -> Bool {
  scene.layouts.size == actions.size + 1
    and every i, action in actions { has_effect(action, scene.layouts[i], scene.layouts[i + 1]) }
}

// Each amount that the entry gives is right.
pub spec fn gives_amounts(entry: Entry, props: [PropState]) -> Bool {
  entry.left.size == props.size and every id, prop in props {
    if entry.left[id] is some(amount) { amount.grains() == amount_in(prop) }
  }
}

// Each step finds the props as its cue says, after the actions of the steps before it.
pub spec fn all_find_their_cues(
  steps: [Step],
  step_times: [Fraction],
  entries: [Entry],
  scenes: [Scene],
) -> Bool {
  step_times.size == steps.size and every i, step in steps {
    finds_cue(
      step.cue,
      time_before(step_times, i),
      step_times[i].grains(),
      actions_at(step_times[i].grains(), steps[..i], step_times[..i]).size,
      entries,
      scenes,
    )
  }
}

// At `time`, after `done` of that entry's actions, the props suit the cue.
pub spec fn finds_cue(
  cue: Cue,
  previous: Int,
  time: Int,
  done: Int,
  entries: [Entry],
  scenes: [Scene],
) -> Bool {
  opaque

  any i, scene in scenes {
    i < entries.size
      and entries[i].time.grains() == time
      and 0 <= done < scene.layouts.size
      and suits(cue, time > previous, scene.layouts[done])
  }
}

// A prop has just the amount that's waited for, even if that's nothing. If the step had to wait and
// some is left, the prop is still moving, so it can't have had that amount any sooner. An event
// that was already seen only counts if it isn't coming again. Either way, its prop shows it.
pub spec fn suits(cue: Cue, has_waited: Bool, props: [PropState]) -> Bool {
  if cue is :left(id, amount) {
    if id >= props.size or amount_in(props[id]) != amount.grains() { return false }
    if has_waited and amount.grains() > 0 and not is_moving(props[id]) { return false }
  }

  event = awaited_event(cue) else return true
  event.prop() < props.size
    and is_shown(event, props[event.prop()])
    and (has_waited or not is_coming(event, props[event.prop()]))
}

// A prop that has run out is empty, and a jug that has reached a mark is at it.
pub spec fn is_shown(event: Event, prop: PropState) -> Bool {
  :reaches_mark(_, mark) = event else return amount_in(prop) == 0
  prop is not :jug(_) or amount_in(prop) == mark.grains()
}

pub spec fn adds_layouts(scenes: [Scene], later: [Scene]) -> Bool {
  scenes.size <= later.size
    and every i, scene in scenes { scene.layouts.is_prefix_of(later[i].layouts) }
}
