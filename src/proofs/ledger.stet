// Why an action's deed, which is worked out beforehand, says what the action really did.

part of ledger

import ../spec/effects { has_effect, water_in }
import ../spec/fair_play { is_dark, needs_match, tap_water_of }

spec fn is_burning(wick: Wick, props: [PropState]) -> Bool {
  wick.candle < props.size
    and props[wick.candle] is :candle(candle)
    and if wick.end is :top { candle.top.is_lit } else { candle.bottom.is_lit }
}

spec fn are_flames_of(flames: Set<Wick>, props: [PropState]) -> Bool {
  every wick: Wick { flames.has(wick) == is_burning(wick, props) }
}

proof fn is_dark_without_flames(flames: Set<Wick>, props: [PropState]) {
  require are_flames_of(flames, props), props.size <= Size.largest()
  claim flames.is_empty() == is_dark(props)

  prove every id in 0..props.size {
    flames.has(Wick { candle: id, end: :top }) == is_burning(Wick { candle: id, end: :top }, props)
      and flames.has(Wick { candle: id, end: :bottom })
        == is_burning(Wick { candle: id, end: :bottom }, props)
  }
}

pub spec fn describes(deed: Deed, move: Move) -> Bool {
  opaque

  has_changed = move.before != move.after
  added = if deed is :filling(rise) { rise.to.grains() - rise.from.grains() } else { 0 }
  move.before.size <= Size.largest()
    and (deed is :flipping) == (move.action is :flip(_))
    and (deed is :laying_down) == (has_changed and move.action is :lay_down(_))
    and (deed is :snuffing(_)) == (has_changed and move.action is :snuff(_, _))
    and (deed is :draining) == (has_changed and move.action is :drain(_) | :drain_to(_, _))
    and needs_match(move) == (deed is :lighting(_) and is_dark(move.before))
    and tap_water_of(move) == added
    and every wick: Wick {
      is_burning(wick, move.after)
        == (deed == :lighting(wick) or (is_burning(wick, move.before) and deed != :snuffing(wick)))
    }
}

pub proof fn deed_is_true(time: Fraction, action: Action, before: [PropState], after: [PropState]) {
  spec id = action.prop()
  spec deed = deed_of(action, before)

  require has_effect(action, before, after), before.size <= Size.largest()

  claim describes(deed, Move { time, action, before, after })

  prove every wick: Wick {
    is_burning(wick, after)
      == (deed == :lighting(wick) or (is_burning(wick, before) and deed != :snuffing(wick)))
  }

  if action is not :pour(_, _, _) {
    prove after == before.with_item_at(id, after[id])
    prove (before == after) == (before[id] == after[id])
    prove after.sum(water_in) - before.sum(water_in) == water_in(after[id]) - water_in(before[id])
    if before[id] is :jug(was) and after[id] is :jug(jug) {
      equal_values_are_equal(was.water, jug.water)
    }
  }
}
