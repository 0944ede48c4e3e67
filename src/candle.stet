// Candles, which can burn from both ends. Wax is measured by the time that one flame takes to burn
// it, which is known however unevenly it burns.

import ./forecast { Forecast }
import ./fraction { Fraction, Positive, zero }
import ./plan { End, PropId }

// A candle, which starts whole and unlit. `duration` is how long it lasts with one flame.
pub data Candle { duration: Positive }

// `burned` is how long this end has been alight in all.
type EndState { burned: Fraction = zero, is_lit: Bool = false }

pub type CandleState { wax: Fraction, top: EndState, bottom: EndState }

pub fn CandleState.new(candle: Candle) -> CandleState {
  CandleState { wax: candle.duration, top: EndState {}, bottom: EndState {} }
}

pub fn CandleState.is_spent(self) -> Bool { @wax.is_zero() }

pub fn CandleState.light(edit self, end: End) {
  require not @is_spent()

  @state_of(end).is_lit = true
}

pub fn CandleState.snuff(edit self, end: End) { @state_of(end).is_lit = false }

pub fn CandleState.forecasts(self, id: PropId) -> List<Forecast> {
  flames = End.all.count(end => @state_of(end).is_lit)
  if flames == 0 { return [] }

  var forecasts = List<Forecast>()
  wait = @wax.over(Fraction(flames, 1))
  if flames == 2 { forecasts.push(Forecast { event: :flames_meet(id), wait }) }
  forecasts.push(Forecast { event: :runs_out(id), wait })
  forecasts
}

pub fn CandleState.advance(edit self, elapsed: Fraction) {
  for end in End.all {
    if not @state_of(end).is_lit { continue }
    @state_of(end).burned = @state_of(end).burned.plus(elapsed)
    @wax = @wax.minus(elapsed)
  }

  if @is_spent() { (@top.is_lit, @bottom.is_lit) = (false, false) }
}

fn CandleState.state_of(self, end: End) -> edit EndState {
  match end {
    :top => @top
    :bottom => @bottom
  }
}
