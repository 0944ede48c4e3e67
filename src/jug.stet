// Jugs, which may leak and may have marks.

import ./forecast { Forecast }
import ./fraction { Fraction, Positive, zero }
import ./plan { PropId }
import ./spec/physics { foretells, is_due, jug_drips_for, lasts_for, loses }

pub data Jug {
  capacity: Positive,
  // How much is in it.
  water: Fraction = zero,
  // How much it loses in each unit of time, until it's dry.
  leak: Fraction = zero,
  // The amounts that are marked on its side, in any order.
  marks: List<Fraction> = [],
}
  where not capacity.is_below(water), "a jug can't hold more than its capacity",
    marks.all(mark => not capacity.is_below(mark)), "a jug's mark can't be above its brim"

pub fn Jug.forecasts(self, id: PropId) -> List<Forecast> {
  claim if succeeds { foretells(result, id, :jug(self)) }

  if not @is_dripping() { return [] }

  var forecasts = List<Forecast>()
  for at, mark in @marks {
    invariant every forecast in forecasts {
      forecast.event.prop() == id and is_due(forecast.event, :jug(self), forecast.wait.grains())
    }

    invariant every earlier in @marks[..at] {
      if earlier.grains() < @water.grains() {
        any forecast in forecasts { forecast.event == :reaches_mark(id, earlier) }
      }
    }

    if mark.is_below(@water) {
      forecasts.push(Forecast { event: :reaches_mark(id, mark), wait: @time_to_fall_to(mark) })
    }
  }

  forecasts.push(Forecast { event: :runs_out(id), wait: @time_to_fall_to(zero) })
  forecasts
}

// Returns how long it takes to get down to this much water, or none if it isn't dripping.
pub fn Jug.time_until_left(self, water: Fraction) -> Fraction? {
  require water.is_below(@water)

  if @is_dripping() { @time_to_fall_to(water) } else { none }
}

pub fn Jug.advance(edit self, elapsed: Fraction) {
  proved require lasts_for(elapsed.grains(), :jug(self))
  claim if succeeds { jug_drips_for(elapsed.grains(), old self, self) }

  if @is_dripping() { @water = @water.minus(@leak.times(elapsed)) }
}

fn Jug.is_dripping(self) -> Bool { not @leak.is_zero() and not @water.is_zero() }

fn Jug.time_to_fall_to(self, level: Fraction) -> Fraction {
  require @is_dripping(), level.is_below(@water)
  claim if succeeds {
    loses(:jug(self), @water.grains() - level.grains(), result.grains())
  }

  @water.minus(level).over(@leak)
}
