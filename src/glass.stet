// Sandglasses. Sand is measured by the time that it takes to fall.

import ./forecast { Forecast }
import ./fraction { Fraction, Positive, zero }
import ./plan { PropId }
import ./spec/physics { foretells, glass_runs_for, lasts_for }

// A sandglass, which starts upright with all its sand at the bottom.
pub data Glass { duration: Positive }

pub type GlassState {
  pub readonly above: Fraction,
  pub readonly below: Fraction,
  pub readonly is_upright: Bool,
}

pub fn GlassState.new(glass: Glass) -> GlassState {
  GlassState { above: zero, below: glass.duration, is_upright: true }
}

pub fn GlassState.flip(edit self) {
  claim @above == old @below and @below == old @above

  swap(edit @above, edit @below)
  @is_upright = true
}

pub fn GlassState.lay_down(edit self) { @is_upright = false }

pub fn GlassState.stand_up(edit self) { @is_upright = true }

pub fn GlassState.forecasts(self, id: PropId) -> List<Forecast> {
  claim foretells(result, id, :glass(self))

  if @is_running() { [Forecast { event: :runs_out(id), wait: @above }] } else { [] }
}

// Returns how long it takes to get down to this much sand, or none if it isn't running.
pub fn GlassState.time_until_left(self, sand: Fraction) -> Fraction? {
  require sand.is_below(@above)

  if @is_running() { @above.minus(sand) } else { none }
}

pub fn GlassState.advance(edit self, elapsed: Fraction) {
  proved require lasts_for(elapsed.grains(), :glass(self))
  claim if succeeds { glass_runs_for(elapsed.grains(), old self, self) }

  if not @is_running() { return }
  @above = @above.minus(elapsed)
  @below = @below.plus(elapsed)
}

fn GlassState.is_running(self) -> Bool { @is_upright and not @above.is_zero() }
