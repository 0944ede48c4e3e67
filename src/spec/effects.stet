// What each action is meant to do. Only claims use this, and it calls none of the code that it
// judges.

import ../candle { CandleState }
import ../fraction { Fraction }
import ../glass { GlassState }
import ../jug { Jug }
import ../plan { Action, End, PropId, Until }
import ../props { PropState }

// The action can be done without guessing, and turns `before` into `after`. It leaves alone every
// prop that it doesn't name.
pub spec fn has_effect(action: Action, before: [PropState], after: [PropState]) -> Bool {
  opaque

  (id, other) = props_named(action)
  if after.size != before.size or id >= before.size or other >= before.size { return false }

  (every i in 0..before.size { i == id or i == other or after[i] == before[i] }) and match action {
    :pour(_, _, until) =>
      id != other and is_poured(until, before[id], after[id], before[other], after[other])
    else => is_handled(action, before[id], after[id])
  }
}

// An action on one prop names it twice.
spec fn props_named(action: Action) -> (PropId, PropId) {
  match action {
    :flip(id) | :lay_down(id) | :stand_up(id) | :light(id, _) | :snuff(id, _) => (id, id)
    :fill(id) | :fill_to(id, _) | :drain(id) | :drain_to(id, _) => (id, id)
    :pour(from, into, _) => (from, into)
  }
}

spec fn is_handled(action: Action, before: PropState, after: PropState) -> Bool {
  match before {
    :glass(was) => after is :glass(glass) and is_turned(action, was, glass)
    :candle(was) => after is :candle(candle) and is_lit_or_snuffed(action, was, candle)
    :jug(was) =>
      after is :jug(jug) and is_same_jug(was, jug) and is_filled_or_drained(action, was, jug)
  }
}

spec fn is_turned(action: Action, was: GlassState, glass: GlassState) -> Bool {
  is_unmoved = glass.above == was.above and glass.below == was.below
  match action {
    :flip(_) => glass.is_upright and glass.above == was.below and glass.below == was.above
    :lay_down(_) => is_unmoved and not glass.is_upright
    :stand_up(_) => is_unmoved and glass.is_upright
    else => false
  }
}

spec fn is_lit_or_snuffed(action: Action, was: CandleState, candle: CandleState) -> Bool {
  candle.duration == was.duration
    and candle.burn == was.burn
    and candle.wax == was.wax
    and candle.top.burned == was.top.burned
    and candle.bottom.burned == was.bottom.burned
    and match action {
      :light(_, end) => was.wax.grains() > 0 and has_flame_set(end, true, was, candle)
      :snuff(_, end) => has_flame_set(end, false, was, candle)
      else => false
    }
}

spec fn has_flame_set(end: End, is_lit: Bool, was: CandleState, candle: CandleState) -> Bool {
  match end {
    :top => candle.top.is_lit == is_lit and candle.bottom.is_lit == was.bottom.is_lit
    :bottom => candle.bottom.is_lit == is_lit and candle.top.is_lit == was.top.is_lit
  }
}

// Only its water may differ.
pub spec fn is_same_jug(was: Jug, jug: Jug) -> Bool {
  jug.capacity == was.capacity and jug.leak == was.leak and jug.marks == was.marks
}

spec fn is_filled_or_drained(action: Action, was: Jug, jug: Jug) -> Bool {
  gained = jug.water.grains() - was.water.grains()
  stops_in_sight(was, jug.water) and match action {
    :fill(_) => jug.water == jug.capacity
    :fill_to(_, level) => jug.water == level and gained >= 0
    :drain(_) => jug.water.grains() == 0
    :drain_to(_, level) => jug.water == level and gained <= 0
    else => false
  }
}

spec fn is_poured(
  until: Until,
  source_before: PropState,
  source_after: PropState,
  target_before: PropState,
  target_after: PropState,
) -> Bool {
  source_before is :jug(old_source)
    and source_after is :jug(source)
    and target_before is :jug(old_target)
    and target_after is :jug(target)
    and is_pour(until, old_source, source, old_target, target)
}

// What one jug loses, the other gains, and it stops where it was told to, at a level in sight.
pub spec fn is_pour(
  until: Until,
  old_source: Jug,
  source: Jug,
  old_target: Jug,
  target: Jug,
) -> Bool {
  moved = old_source.water.grains() - source.water.grains()
  is_same_jug(old_source, source)
    and is_same_jug(old_target, target)
    and moved >= 0
    and target.water.grains() == old_target.water.grains() + moved
    and (stops_in_sight(old_source, source.water) or stops_in_sight(old_target, target.water))
    and match until {
      :empty_or_full =>
        source.water.grains() == 0 or target.water.grains() == target.capacity.grains()
      :source_at(level) => source.water.grains() == level.grains()
      :target_at(level) => target.water.grains() == level.grains()
      :moved(amount) => moved == amount.grains()
    }
}

pub spec fn stops_in_sight(before: Jug, level: Fraction) -> Bool {
  level == before.water or level.numerator == 0 or (before.marks + [before.capacity]).has(level)
}

// The sand in both bulbs of a glass.
pub spec fn sand_in(prop: PropState) -> Int {
  if prop is :glass(glass) { glass.above.grains() + glass.below.grains() } else { 0 }
}

pub spec fn water_in(prop: PropState) -> Int {
  if prop is :jug(jug) { jug.water.grains() } else { 0 }
}
