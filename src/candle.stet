// Candles, which can burn from both ends. Wax is measured as a share of the candle's burning time,
// which is known however it burns. Only on an even candle is that also a share of its length.

import ./forecast { Forecast }
import ./fraction { Fraction, Overflow, Positive, fits, goes_by_grains, one, unit, zero }
import ./plan { End, PropId }
import ./spec/physics {
  candle_burns_for, foretells, from_bottom, from_nearest_flame, from_top, is_due, lasts_for, loses,
}

// A place on a candle, as a share of its whole length, from the top.
pub type CandleMark = Fraction
  where 0 < it.numerator < it.denominator, "a candle's mark has to be between 0 and 1"

pub type Burn =
  // Its length says nothing about time.
  | uneven
  // Equal lengths take equal times. It has these marks, in any order.
  | even(List<CandleMark>)

// A candle, which starts whole and unlit. `duration` is how long it lasts with one flame.
pub data Candle { duration: Positive, burn: Burn }

pub data EndState { burned: Fraction = zero, is_lit: Bool = false }

pub type CandleState {
  pub readonly duration: Positive,
  pub readonly burn: Burn,
  pub readonly wax: Fraction,
  pub readonly top: EndState,
  pub readonly bottom: EndState,
}
  // No wax is lost or made, and a spent candle has no flame.
  claim @top.burned.grains() + @wax.grains() + @bottom.burned.grains() == unit()
  claim @wax.grains() > 0 or (not @top.is_lit and not @bottom.is_lit)

pub fn CandleState.new(candle: Candle) -> CandleState {
  Candle { duration, burn } = candle
  CandleState { duration, burn, wax: one, top: EndState {}, bottom: EndState {} }
}

pub fn CandleState.is_whole(self) -> Bool { @wax == one }

pub fn CandleState.is_spent(self) -> Bool { @wax.is_zero() }

pub fn CandleState.is_lit(self, end: End) -> Bool { @state_of(end).is_lit }

pub fn CandleState.is_uneven(self) -> Bool { @burn is :uneven }

// Returns the share of its length that's left, which isn't known of an uneven candle.
pub fn CandleState.length(self) -> Fraction? {
  if @is_uneven() { none } else { @wax }
}

pub fn CandleState.has_mark(self, mark: Fraction) -> Bool {
  @burn is :even(marks) and marks.any(other => other == mark)
}

pub fn CandleState.light(edit self, end: End) {
  require not @is_spent()

  @state_of(end).is_lit = true
}

pub fn CandleState.snuff(edit self, end: End) { @state_of(end).is_lit = false }

pub fn CandleState.forecasts(self, id: PropId) -> List<Forecast> {
  claim if succeeds { foretells(result, id, :candle(self)) }

  if @flames() == 0 { return [] }

  var forecasts = List<Forecast>()
  if @burn is :even(marks) {
    for at, mark in marks {
      invariant every forecast in forecasts {
        forecast.event.prop() == id
          and is_due(forecast.event, :candle(self), forecast.wait.grains())
      }

      invariant every earlier in marks[..at] {
        if from_top(self, earlier) > 0 and from_bottom(self, earlier) > 0 {
          any forecast in forecasts { forecast.event == :reaches_mark(id, earlier) }
        }
      }

      wait = @time_to_reach(mark) else continue
      forecasts.push(Forecast { event: :reaches_mark(id, mark), wait })
    }
  }

  wait = @time_to_burn(@wax)
  if @flames() == 2 { forecasts.push(Forecast { event: :flames_meet(id), wait }) }
  forecasts.push(Forecast { event: :runs_out(id), wait })
  forecasts
}

// Returns how long it takes to get down to this much wax, or none if it isn't lit.
pub fn CandleState.time_until_left(self, wax: Fraction) -> Fraction? {
  require wax.is_below(@wax)

  if @flames() > 0 { @time_to_burn(@wax.minus(wax)) } else { none }
}

pub fn CandleState.advance(edit self, elapsed: Fraction) {
  proved require lasts_for(elapsed.grains(), :candle(self))
  claim if succeeds { candle_burns_for(elapsed.grains(), old self, self) }

  if @flames() == 0 { return }

  share = elapsed.over(@duration)
  prove @flames() * share.grains() * @duration.grains() <= @wax.grains() * @duration.grains()
  wax = @wax.minus(if @flames() == 2 { share.plus(share) } else { share })
  (top, bottom) = (@top.after_burning(share, wax), @bottom.after_burning(share, wax))
  (@top, @wax, @bottom) = (top, wax, bottom)
}

// A flame goes out when there's no wax left.
fn EndState.after_burning(self, share: Fraction, wax_left: Fraction) -> EndState {
  if not @is_lit { return self }
  EndState { burned: @burned.plus(share), is_lit: not wax_left.is_zero() }
}

// Returns how long the nearest flame takes to reach a mark, or none if the mark has burned away.
fn CandleState.time_to_reach(self, mark: CandleMark) -> Fraction? {
  require @flames() > 0
  claim if succeeds {
    (result is not none) == (from_top(self, mark) > 0 and from_bottom(self, mark) > 0)
  }

  claim if succeeds and result is some(wait) {
    from_nearest_flame(self, mark) * @duration.grains() == wait.grains() * unit()
  }

  height = one.minus(mark)
  if not @top.burned.is_below(mark) or not @bottom.burned.is_below(height) { return none }

  // The distance from an unlit end isn't worked out, since it could overflow for nothing.
  if not @bottom.is_lit { return @duration.times(mark.minus(@top.burned)) }
  if not @top.is_lit { return @duration.times(height.minus(@bottom.burned)) }

  // Nor need the farther flame's distance fit. The nearer one has at most half the wax to cross.
  half = @wax.over(Fraction(2, 1))
  prove 2 * half.grains() == @wax.grains()
  distance = gap_within(half, @top.burned, mark)
    else gap_within(half, @bottom.burned, height)
    else fail Overflow {}
  prove distance.grains() == from_nearest_flame(self, mark)
  @duration.times(distance)
}

// Returns the gap from `low` up to `high`, if it fits and is no more than `limit`.
fn gap_within(limit: Fraction, low: Fraction, high: Fraction) -> Fraction? {
  spec grains = high.grains() - low.grains()

  require low.is_below(high)
  claim (result is not none) == (fits(grains) and grains <= limit.grains())
  claim if result is some(found) { found.grains() == grains }

  proof goes_by_grains(high, low)
  gap = high.minus(low) catch _ { return none }
  if limit.is_below(gap) { none } else { gap }
}

fn CandleState.time_to_burn(self, wax: Fraction) -> Fraction {
  require @flames() > 0
  claim if succeeds { loses(:candle(self), wax.grains(), result.grains()) }

  wax.over(Fraction(@flames(), 1)).times(@duration)
}

fn CandleState.flames(self) -> Int { End.all.count(end => @state_of(end).is_lit) }

fn CandleState.state_of(self, end: End) -> edit EndState {
  match end {
    :top => @top
    :bottom => @bottom
  }
}
