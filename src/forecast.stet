// The events that are on their way, and which of them come first.

import ./fraction { Positive }
import ./plan { Event }

// An event that will happen after `wait`, if nobody touches its prop.
pub data Forecast { event: Event, wait: Positive }

pub fn shortest_wait(forecasts: [Forecast]) -> Positive? {
  claim (result is none) == forecasts.is_empty()
  claim if result is some(wait) {
    any forecast in forecasts { forecast.wait == wait }
  }

  // No event is passed over.
  claim if result is some(wait) {
    every forecast in forecasts { not forecast.wait.is_below(wait) }
  }

  var shortest = (try forecasts.first()).wait
  for at, forecast in forecasts {
    invariant every earlier in forecasts[..at] { not earlier.wait.is_below(shortest) }

    if forecast.wait.is_below(shortest) { shortest = forecast.wait }
  }

  shortest
}

pub fn events_due(forecasts: [Forecast], wait: Positive) -> List<Event> {
  claim every forecast in forecasts {
    if forecast.wait == wait { result.has(forecast.event) }
  }

  claim every event in result { forecasts.has(Forecast { event, wait }) }

  // A mark that's listed twice is still one event.
  due = forecasts.filter(forecast => forecast.wait == wait)
  Set.of(due.map(forecast => forecast.event)).keys()
}
