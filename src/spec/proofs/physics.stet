// Why the forecasts come true.

part of physics

// Each forecast is of a prop in the room, with its true wait, and no coming event is left out.
pub spec fn foretells_all(forecasts: [Forecast], props: [PropState]) -> Bool {
  (every forecast in forecasts {
    forecast.event.prop() < props.size
      and is_due(forecast.event, props[forecast.event.prop()], forecast.wait.grains())
  })
    and every event: Event {
      if event.prop() < props.size and is_coming(event, props[event.prop()]) {
        any forecast in forecasts { forecast.event == event }
      }
    }
}

pub proof fn happens_when_due(
  event: Event,
  before: PropState,
  after: PropState,
  elapsed: Int,
  wait: Int,
) {
  require is_due(event, before, wait), runs_for(elapsed, before, after), 0 < elapsed <= wait
  claim happens(event, before, after) == (elapsed == wait)
  claim if elapsed == wait { has_just_happened(event, after) }
  claim if elapsed < wait { is_due(event, after, wait - elapsed) }

  // A candle's mark is reached by one flame. Any other event is the loss of some amount.
  if event is :reaches_mark(_, mark) {
    if before is :candle(was) and after is :candle(candle) {
      flame_nears_mark(was, candle, mark, elapsed, wait)
    } else {
      keeps_losing(before, after, amount_in(before) - mark.grains(), elapsed, wait)
    }
  } else {
    keeps_losing(before, after, amount_in(before), elapsed, wait)
  }
}

// What's still to lose takes the rest of the wait.
pub proof fn keeps_losing(
  before: PropState,
  after: PropState,
  amount: Int,
  elapsed: Int,
  wait: Int,
) {
  require loses(before, amount, wait), runs_for(elapsed, before, after), 0 < elapsed <= wait
  require amount <= amount_in(before)

  spec rest = amount - (amount_in(before) - amount_in(after))
  claim if elapsed == wait { rest == 0 } else { rest > 0 and loses(after, rest, wait - elapsed) }

  // The rest of the amount is in proportion to the rest of the wait, so they end together.
  if before is :candle(was) and after is :candle(candle) {
    flames = if has_two_flames(before) { 2 } else { 1 }
    taken = candle.top.burned.grains()
      - was.top.burned.grains()
      + (candle.bottom.burned.grains() - was.bottom.burned.grains())
    multiply_both_sides(rest, amount - taken, was.duration.grains())
    prove taken * was.duration.grains() == flames * elapsed * unit()
    prove rest * was.duration.grains() == flames * (wait - elapsed) * unit()
    has_same_sign(rest, was.duration.grains(), flames * (wait - elapsed), unit())
  } else if before is :jug(was) {
    prove rest * unit() == (wait - elapsed) * was.leak.grains()
    has_same_sign(rest, unit(), wait - elapsed, was.leak.grains())
  }
}

proof fn has_same_sign(a: Int, factor: Int, b: Int, other_factor: Int) {
  require factor > 0, other_factor > 0, a * factor == b * other_factor
  claim (a > 0) == (b > 0) and (a == 0) == (b == 0)
}

proof fn flame_nears_mark(
  was: CandleState,
  candle: CandleState,
  mark: Fraction,
  elapsed: Int,
  wait: Int,
) {
  require was.top.is_lit or was.bottom.is_lit, from_top(was, mark) > 0, from_bottom(was, mark) > 0
  require from_nearest_flame(was, mark) * was.duration.grains() == wait * unit()
  require candle_burns_for(elapsed, was, candle), 0 < elapsed <= wait

  spec gap = min(from_top(candle, mark), from_bottom(candle, mark))
  claim if elapsed == wait { gap == 0 } else { gap > 0 }
  claim if elapsed < wait {
    from_nearest_flame(candle, mark) * candle.duration.grains() == (wait - elapsed) * unit()
  }

  duration = was.duration.grains()
  (top_taken, bottom_taken) = (
    from_top(was, mark) - from_top(candle, mark),
    from_bottom(was, mark) - from_bottom(candle, mark),
  )
  if was.top.is_lit and was.bottom.is_lit {
    has_same_sign(top_taken - bottom_taken, duration, 0, 1)
  }

  taken = if was.top.is_lit { top_taken } else { bottom_taken }
  rest = from_nearest_flame(was, mark) - taken
  prove rest * duration == (wait - elapsed) * unit()
  has_same_sign(rest, duration, wait - elapsed, unit())
}

// If the room runs until the soonest forecast, the events that tie with it are all that happen.
pub proof fn soonest_come_true(
  forecasts: [Forecast],
  wait: Positive,
  before: [PropState],
  after: [PropState],
  events: [Event],
) {
  require foretells_all(forecasts, before), after.size == before.size
  require every id in 0..before.size { runs_for(wait.grains(), before[id], after[id]) }
  require every forecast in forecasts { forecast.wait.grains() >= wait.grains() }
  require every forecast in forecasts {
    if forecast.wait == wait { events.has(forecast.event) }
  }

  require every event in events { forecasts.has(Forecast { event, wait }) }
  claim time_passes(wait.grains(), before, after, events)

  elapsed = wait.grains()
  prove every event: Event { is_reported_truly(event, before, after, events) } by {
    id = event.prop()
    if events.has(event) {
      prove forecasts.has(Forecast { event, wait })
      happens_when_due(event, before[id], after[id], elapsed, elapsed)
    } else if id < before.size and happens(event, before[id], after[id]) {
      if forecasts.first_where(forecast => forecast.event == event) is some(forecast) {
        happens_when_due(event, before[id], after[id], elapsed, forecast.wait.grains())
        equal_values_are_equal(forecast.wait, wait)
      }
    }
  }
}

pub proof fn all_last_until_soonest(forecasts: [Forecast], wait: Positive, props: [PropState]) {
  require foretells_all(forecasts, props)
  require every forecast in forecasts { forecast.wait.grains() >= wait.grains() }
  claim every id: PropId {
    if id < props.size { lasts_for(wait.grains(), props[id]) }
  } by {
    if is_moving(props[id]) {
      prove is_coming(:runs_out(id), props[id])
      if forecasts.first_where(forecast => forecast.event == :runs_out(id)) is some(forecast) {
        prove loses(props[id], amount_in(props[id]), forecast.wait.grains())
      }
    }
  }
}

pub proof fn is_due_once(event: Event, prop: PropState, wait: Int, other: Int) {
  require is_due(event, prop, wait), is_due(event, prop, other)
  claim wait == other
}

// An event that's due is among the forecasts, with that wait.
pub proof fn is_foretold(forecasts: [Forecast], props: [PropState], wait: Int) {
  require foretells_all(forecasts, props)
  claim if has_event_after(wait, props) {
    any forecast in forecasts { forecast.wait.grains() == wait }
  }

  prove every event: Event {
    if event.prop() < props.size and is_due(event, props[event.prop()], wait) {
      any forecast in forecasts { forecast.wait.grains() == wait }
    }
  } by {
    if forecasts.first_where(forecast => forecast.event == event) is some(forecast) {
      is_due_once(event, props[event.prop()], wait, forecast.wait.grains())
    }
  }
}

pub proof fn is_still_due(wait: Int, elapsed: Int, before: [PropState], after: [PropState]) {
  require after.size == before.size, elapsed > 0
  require every id in 0..before.size { runs_for(elapsed, before[id], after[id]) }
  claim if elapsed < wait and has_event_after(wait, before) {
    has_event_after(wait - elapsed, after)
  }

  prove every event: Event {
    if elapsed < wait and event.prop() < before.size and is_due(event, before[event.prop()], wait) {
      is_due(event, after[event.prop()], wait - elapsed)
    }
  } by {
    happens_when_due(event, before[event.prop()], after[event.prop()], elapsed, wait)
  }
}
