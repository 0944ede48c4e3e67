// What it means for a timeline to be true. A timeline doesn't give all of the props' state, so the
// claim is that there are scenes behind it, which follow from each other by the rules.

import ./effects { has_effect }
import ./physics { amount_in, time_passes }
import ../fraction { unit }
import ../plan { Action }
import ../props { Prop, PropState }
import ../timeline { Entry }

// The props at the time of one entry: as they're found, and then after each of its actions.
pub spec data Scene { layouts: List<List<PropState>> }

pub spec fn Scene.first(self) -> [PropState] {
  if @layouts.size == 0 { [] } else { @layouts[0] }
}

pub spec fn Scene.last(self) -> [PropState] {
  if @layouts.size == 0 { [] } else { @layouts[@layouts.size - 1] }
}

// The props start as they were given. At each entry they change only by its actions, and from one
// entry to the next only by time passing, in which just the next entry's events happen.
pub spec fn is_true_account(entries: [Entry], scenes: [Scene], props: [Prop]) -> Bool {
  opaque

  0 < entries.size
    and scenes.size == entries.size
    and entries[0].events.size == 0
    and is_as_given(scenes[0].first(), props)
    and (every i in 0..entries.size { is_acted_out(entries[i], scenes[i]) })
    and every i in 1..entries.size {
      time_passes(
        entries[i].time.grains() - entries[i - 1].time.grains(),
        scenes[i - 1].last(),
        scenes[i].first(),
        entries[i].events,
      )
    }
}

pub spec fn is_as_given(states: [PropState], props: [Prop]) -> Bool {
  states.size == props.size and every id, prop in props { starts_as(prop, states[id]) }
}

pub spec fn starts_as(prop: Prop, state: PropState) -> Bool {
  match prop {
    :glass(given) => state is :glass(glass)
      and glass.is_upright
      and glass.above.grains() == 0
      and glass.below == given.duration
    :candle(given) => state is :candle(candle)
      and candle.duration == given.duration
      and candle.burn == given.burn
      and candle.wax.grains() == unit()
      and not candle.top.is_lit
      and not candle.bottom.is_lit
    :jug(given) => state is :jug(jug) and jug == given
  }
}

pub spec fn is_acted_out(entry: Entry, scene: Scene) -> Bool {
  opaque

  has_effects(entry.actions, scene) and gives_amounts(entry, scene.last())
}

pub spec fn has_effects(actions: [Action], scene: Scene) -> Bool {
  scene.layouts.size == actions.size + 1
    and every i, action in actions { has_effect(action, scene.layouts[i], scene.layouts[i + 1]) }
}

// Each amount that the entry gives is right.
pub spec fn gives_amounts(entry: Entry, props: [PropState]) -> Bool {
  entry.left.size == props.size and every id, prop in props {
    if entry.left[id] is some(amount) { amount.grains() == amount_in(prop) }
  }
}

pub spec fn adds_layouts(scenes: [Scene], later: [Scene]) -> Bool {
  scenes.size <= later.size
    and every i, scene in scenes { scene.layouts.is_prefix_of(later[i].layouts) }
}
