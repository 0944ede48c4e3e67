// When a cue counts. This works out its time, and `Room.wait_for` then moves the room on to that.
//
// A step waits for the next time that its event happens. If there won't be one, an event that has
// just happened may still do (`can_cue_now`). A wait for nothing to be left is a wait for the prop
// to run out, unless it's an empty jug that was just drained or poured from (`is_poured_out`).

part of room

// Returns when the cue comes, whether or not anyone could tell that it had. Returns none if it
// has gone by, or never comes.
fn Room.time_of(self, cue: Cue) -> Fraction? {
  claim if succeeds and result is some(due) {
    due.grains() >= @now().grains() and @is_waiting_for(cue, due.grains() - @now().grains())
  }

  claim if succeeds and result is some(due) and due.grains() == @now().grains() {
    props_show_cue(cue, false, @props)
      and if awaited_event(cue) is some(event) {
        not @awaited.has(event) or takes_from_awaited_jug(@present().actions, cue)
      }
  }

  claim if not fails Overflow(_) {
    every wait: Wait {
      if @comes_after(cue, wait.grains) {
        succeeds and result is some(due) and due.grains() == @now().grains() + wait.grains
      }
    }
  }

  claim if @shows_amount(cue) { succeeds and result == @now() } by {
    only_one_has_its_value(@now())
  }

  match cue {
    :now => @now()
    :on(event) => @now().plus(try @time_until_event(event))
    :at(time) => if time.is_below(@now()) { none } else { time }
    :after(wait) => @now().plus(wait)
    :left(id, amount) if not amount.is_zero() => @now().plus(try @time_until_left(id, amount))
    :left(id, _) if @is_poured_out(id) => @now()
    :left(id, _) => @now().plus(try @time_until_event(:runs_out(id)))
  }
}

// Returns how long it is until the event can cue a step, or none if it never can.
fn Room.time_until_event(self, event: Event) -> Fraction? {
  claim if not fails Overflow(_) and event.prop() < @props.size {
    every wait: Wait {
      if is_due(event, @props[event.prop()], wait.grains) {
        succeeds and result is some(found) and found.grains() == wait.grains
      }
    }
  }

  prop = prop_at(@props, event.prop())
  if event is :reaches_mark(id, mark) {
    if prop.is_uneven_candle() { fail Guess.uneven_candle(id) }
    if not prop.has_mark(mark) { fail Guess.no_such_mark(id, mark) }
  }

  forecasts = prop.forecasts(event.prop())
  if forecasts.first_where(forecast => forecast.event == event) is some(next) {
    prove every wait: Wait {
      if is_due(event, prop, wait.grains) { wait.grains == next.wait.grains() }
    } by {
      is_due_once(event, prop, wait.grains, next.wait.grains())
    }

    return next.wait
  }

  if @can_cue_now(event, prop) { zero } else { none }
}

// Events that fall together each get to cue a step, so one that has just happened still counts.
// But if a step has already waited for it, or an action has undone it, the reader is waiting for
// it to happen again.
fn Room.can_cue_now(self, event: Event, prop: PropState) -> Bool {
  @present().events.has(event) and not @awaited.has(event) and still_shows(prop, event)
}

// Returns whether an event that has just happened can still be seen, after any actions since.
// No action moves a candle's ends, so it stays at a mark that it has reached.
fn still_shows(prop: PropState, event: Event) -> Bool {
  match event {
    :runs_out(_) | :flames_meet(_) => prop.is_empty()
    :reaches_mark(_, mark) => if prop is :jug(jug) { jug.water == mark } else { true }
  }
}

// Emptying a jug is no event, but whoever has just drained it or poured from it can see that it's
// empty. So this holds for any number of steps.
fn Room.is_poured_out(self, id: PropId) -> Bool {
  @props.get(id) is some(prop) and prop.is_empty() and @poured_from.has(id)
}

// Returns how long it is until a prop has just this much left, or none if it never will. It's
// inline since the call alone costs such a step 3%.
inline fn Room.time_until_left(self, id: PropId, amount: Positive) -> Fraction? {
  claim if succeeds and result is some(wait) { @is_waiting_for(:left(id, amount), wait.grains()) }
  claim if @shows_amount(:left(id, amount)) { succeeds and result == zero }
  claim if not fails Overflow(_) {
    every wait: Wait {
      if @comes_after(:left(id, amount), wait.grains) {
        succeeds and result is some(found) and found.grains() == wait.grains
      }
    }
  }

  prop = prop_at(@props, id)
  left = prop.left() else fail Guess.uneven_candle(id)
  if left.is_below(amount) { return none }
  proof equal_values_are_equal(left, amount)
  if left == amount { zero } else { prop.time_until_left(amount) }
}
