// What props do when they're left alone, and what can be seen of it. Only claims use this, and it
// calls none of the props' own code. Times and amounts are in grains, as fraction.stet explains.

part proofs/physics

import ./effects { is_same_jug }
import ../candle { CandleState, EndState }
import ../forecast { Forecast }
import ../fraction { Fraction, Positive, equal_values_are_equal, unit }
import ../glass { GlassState }
import ../jug { Jug }
import ../plan { Event, PropId }
import ../props { PropState }

// In `elapsed`, the prop goes from `before` to `after` at its own steady rate. No amount is below
// zero, so that time can't go past the moment when it runs out.
pub spec fn runs_for(elapsed: Int, before: PropState, after: PropState) -> Bool {
  opaque

  match before {
    :glass(was) => after is :glass(glass) and glass_runs_for(elapsed, was, glass)
    :candle(was) => after is :candle(candle) and candle_burns_for(elapsed, was, candle)
    :jug(was) => after is :jug(jug) and jug_drips_for(elapsed, was, jug)
  }
}

// What leaves the upper bulb lands in the lower one.
pub spec fn glass_runs_for(elapsed: Int, was: GlassState, glass: GlassState) -> Bool {
  fallen = if was.is_upright and was.above.grains() > 0 { elapsed } else { 0 }
  glass.is_upright == was.is_upright
    and glass.above.grains() == was.above.grains() - fallen
    and glass.below.grains() == was.below.grains() + fallen
}

pub spec fn jug_drips_for(elapsed: Int, was: Jug, jug: Jug) -> Bool {
  lost = was.water.grains() - jug.water.grains()
  is_dripping = was.water.grains() > 0 and was.leak.grains() > 0
  is_same_jug(was, jug)
    and if is_dripping { lost * unit() == was.leak.grains() * elapsed } else { lost == 0 }
}

// The wax that's left is what neither flame has taken, as CandleState claims.
pub spec fn candle_burns_for(elapsed: Int, was: CandleState, candle: CandleState) -> Bool {
  candle.duration == was.duration
    and candle.burn == was.burn
    and end_burns_for(elapsed, was.top, candle.top, candle)
    and end_burns_for(elapsed, was.bottom, candle.bottom, candle)
}

spec fn end_burns_for(elapsed: Int, was: EndState, end: EndState, candle: CandleState) -> Bool {
  taken = end.burned.grains() - was.burned.grains()
  end.is_lit == (was.is_lit and candle.wax.grains() > 0)
    and if was.is_lit { taken * candle.duration.grains() == elapsed * unit() } else { taken == 0 }
}

// The sand that's still to fall, the share of the wax that's left, or the water.
pub spec fn amount_in(prop: PropState) -> Int {
  match prop {
    :glass(glass) => glass.above.grains()
    :candle(candle) => candle.wax.grains()
    :jug(jug) => jug.water.grains()
  }
}

// The mark is under water, or has wax on both sides.
pub spec fn covers(prop: PropState, mark: Fraction) -> Bool {
  match prop {
    :glass(_) => false
    :candle(candle) => candle.burn is :even(marks)
      and (any listed in marks { listed == mark })
      and from_top(candle, mark) > 0
      and from_bottom(candle, mark) > 0
    :jug(jug) => jug.marks.has(mark) and mark.grains() < jug.water.grains()
  }
}

// How much wax there is between each end and a mark.
pub spec fn from_top(candle: CandleState, mark: Fraction) -> Int {
  mark.grains() - candle.top.burned.grains()
}

pub spec fn from_bottom(candle: CandleState, mark: Fraction) -> Int {
  unit() - mark.grains() - candle.bottom.burned.grains()
}

spec fn has_two_flames(prop: PropState) -> Bool {
  prop is :candle(candle) and candle.top.is_lit and candle.bottom.is_lit
}

// The event happens at some point, as its prop goes from `before` to `after`.
pub spec fn happens(event: Event, before: PropState, after: PropState) -> Bool {
  opaque

  runs_out = amount_in(before) > 0 and amount_in(after) == 0
  match event {
    :runs_out(_) => runs_out
    :flames_meet(_) => runs_out and has_two_flames(before)
    :reaches_mark(_, mark) => covers(before, mark) and not covers(after, mark)
  }
}

// The prop hasn't gone beyond the event. For running out, `runs_for` already says that.
pub spec fn has_just_happened(event: Event, prop: PropState) -> Bool {
  opaque

  :reaches_mark(_, mark) = event else return true
  match prop {
    :glass(_) => false
    :candle(candle) => min(from_top(candle, mark), from_bottom(candle, mark)) == 0
    :jug(jug) => jug.water.grains() == mark.grains()
  }
}

pub spec fn is_moving(prop: PropState) -> Bool {
  amount_in(prop) > 0 and match prop {
    :glass(glass) => glass.is_upright
    :candle(candle) => candle.top.is_lit or candle.bottom.is_lit
    :jug(jug) => jug.leak.grains() > 0
  }
}

// The prop is moving, and takes `wait` to lose `amount`.
pub spec fn loses(prop: PropState, amount: Int, wait: Int) -> Bool {
  is_moving(prop) and match prop {
    :glass(_) => amount == wait
    :candle(candle) => amount * candle.duration.grains()
      == (if has_two_flames(prop) { 2 * wait } else { wait }) * unit()
    :jug(jug) => amount * unit() == jug.leak.grains() * wait
  }
}

// The event will happen, if nobody touches the prop.
pub spec fn is_coming(event: Event, prop: PropState) -> Bool {
  opaque

  is_moving(prop) and match event {
    :runs_out(_) => true
    :flames_meet(_) => has_two_flames(prop)
    :reaches_mark(_, mark) => covers(prop, mark)
  }
}

// It will happen after exactly `wait`.
pub spec fn is_due(event: Event, prop: PropState, wait: Int) -> Bool {
  opaque

  if not is_coming(event, prop) { return false }
  :reaches_mark(_, mark) = event else return loses(prop, amount_in(prop), wait)
  :candle(candle) = prop else return loses(prop, amount_in(prop) - mark.grains(), wait)
  from_nearest_flame(candle, mark) * candle.duration.grains() == wait * unit()
}

pub spec fn from_nearest_flame(candle: CandleState, mark: Fraction) -> Int {
  if not candle.bottom.is_lit { return from_top(candle, mark) }
  if not candle.top.is_lit { return from_bottom(candle, mark) }
  min(from_top(candle, mark), from_bottom(candle, mark))
}

// The forecasts have every event that's coming to prop `id`, with its true wait, and nothing else.
pub spec fn foretells(forecasts: [Forecast], id: PropId, prop: PropState) -> Bool {
  (every forecast in forecasts {
    forecast.event.prop() == id and is_due(forecast.event, prop, forecast.wait.grains())
  })
    and every event: Event {
      if event.prop() == id and is_coming(event, prop) {
        any forecast in forecasts { forecast.event == event }
      }
    }
}

// The room goes from `before` to `after` in `elapsed`. `events` are just those that happen on the
// way, and they all happen at the very end.
pub spec fn time_passes(
  elapsed: Int,
  before: [PropState],
  after: [PropState],
  events: [Event],
) -> Bool {
  opaque

  after.size == before.size
    and (every id in 0..before.size { runs_for(elapsed, before[id], after[id]) })
    and every event: Event { is_reported_truly(event, before, after, events) }
}

pub spec fn is_reported_truly(
  event: Event,
  before: [PropState],
  after: [PropState],
  events: [Event],
) -> Bool {
  id = event.prop()
  if id < before.size and id < after.size and happens(event, before[id], after[id]) {
    events.has(event) and has_just_happened(event, after[id])
  } else {
    not events.has(event)
  }
}

// The prop doesn't run out before `elapsed` is over.
pub spec fn lasts_for(elapsed: Int, prop: PropState) -> Bool {
  not is_moving(prop) or match prop {
    :glass(glass) => elapsed <= glass.above.grains()
    :candle(candle) => (if has_two_flames(prop) { 2 * elapsed } else { elapsed }) * unit()
      <= candle.wax.grains() * candle.duration.grains()
    :jug(jug) => jug.leak.grains() * elapsed <= jug.water.grains() * unit()
  }
}

// A wait of any length, for a claim to range over.
pub spec data Wait { grains: Int }

// Something can be seen after exactly `wait`, if nobody touches the props.
pub spec fn has_event_after(wait: Int, props: [PropState]) -> Bool {
  any event: Event {
    event.prop() < props.size and is_due(event, props[event.prop()], wait)
  }
}
