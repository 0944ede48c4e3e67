// What props do when they're left alone, and what can be seen of it. Only claims use this, and it
// calls none of the code that it judges. Times and amounts are in grains.

import ./candle { CandleState, EndState }
import ./effects { is_same_jug }
import ./fraction { unit }
import ./glass { GlassState }
import ./jug { Jug }
import ./props { PropState }

// In `elapsed`, the prop goes from `before` to `after` at its own steady rate. No amount is below
// zero, so that time can't go past the moment when it runs out.
pub spec fn runs_for(elapsed: Int, before: PropState, after: PropState) -> Bool {
  opaque

  match before {
    :glass(was) => after is :glass(glass) and glass_runs_for(elapsed, was, glass)
    :candle(was) => after is :candle(candle) and candle_burns_for(elapsed, was, candle)
    :jug(was) => after is :jug(jug) and jug_drips_for(elapsed, was, jug)
  }
}

// What leaves the upper bulb lands in the lower one.
pub spec fn glass_runs_for(elapsed: Int, was: GlassState, glass: GlassState) -> Bool {
  fallen = if was.is_upright and was.above.grains() > 0 { elapsed } else { 0 }
  glass.is_upright == was.is_upright
    and glass.above.grains() == was.above.grains() - fallen
    and glass.below.grains() == was.below.grains() + fallen
}

pub spec fn jug_drips_for(elapsed: Int, was: Jug, jug: Jug) -> Bool {
  lost = was.water.grains() - jug.water.grains()
  is_dripping = was.water.grains() > 0 and was.leak.grains() > 0
  is_same_jug(was, jug)
    and if is_dripping { lost * unit() == was.leak.grains() * elapsed } else { lost == 0 }
}

// The wax that's left is what neither flame has taken, as CandleState claims.
pub spec fn candle_burns_for(elapsed: Int, was: CandleState, candle: CandleState) -> Bool {
  candle.duration == was.duration
    and candle.burn == was.burn
    and end_burns_for(elapsed, was.top, candle.top, candle)
    and end_burns_for(elapsed, was.bottom, candle.bottom, candle)
}

spec fn end_burns_for(elapsed: Int, was: EndState, end: EndState, candle: CandleState) -> Bool {
  taken = end.burned.grains() - was.burned.grains()
  end.is_lit == (was.is_lit and candle.wax.grains() > 0)
    and if was.is_lit { taken * candle.duration.grains() == elapsed * unit() } else { taken == 0 }
}

// The sand that's still to fall, the share of the wax that's left, or the water.
pub spec fn amount_in(prop: PropState) -> Int {
  match prop {
    :glass(glass) => glass.above.grains()
    :candle(candle) => candle.wax.grains()
    :jug(jug) => jug.water.grains()
  }
}
