// Why waiting from one event to the next arrives at the cue.

part of room

import ../spec/physics { amount_in, happens_when_due, is_reported_truly, keeps_losing, loses }

// The cue is still to come, and comes after exactly `wait`.
spec fn Room.comes_after(self, cue: Cue, wait: Int) -> Bool {
  opaque

  wait > 0 and @is_waiting_for(cue, wait) and not reads_uneven_candle(cue, @setup) and match cue {
    :now => false
    :at(time) => time.grains() == @now().grains() + wait
    :after(stated) => stated.grains() == wait
    :on(_) | :left(_, _) => true
  }
}

// If the cue goes by a prop, it comes after exactly `wait`.
spec fn Room.is_waiting_for(self, cue: Cue, wait: Int) -> Bool {
  opaque

  if awaited_event(cue) is some(event) {
    id = event.prop()
    is_seen = id < @props.size
      and if wait == 0 {
        @present().events.has(event) or takes_from_awaited_jug(@present().actions, cue)
      } else {
        is_due(event, @props[id], wait)
      }

    if not is_seen { return false }
  }

  :left(id, amount) = cue else return true
  if id >= @props.size { return false }
  excess = amount_in(@props[id]) - amount.grains()
  if wait == 0 { excess == 0 } else { loses(@props[id], excess, wait) }
}

proof fn draws_nearer(cue: Cue, earlier: Room, room: Room, due: Int) {
  spec elapsed = room.now().grains() - earlier.now().grains()
  spec wait = due - earlier.now().grains()

  require earlier.is_waiting_for(cue, wait), 0 < elapsed <= wait
  require time_passes(elapsed, earlier.props, room.props, room.present().events)

  claim room.is_waiting_for(cue, due - room.now().grains())
  claim if elapsed == wait { props_show_cue(cue, true, room.props) }
  claim if awaited_event(cue) is some(event) and elapsed < wait {
    not room.present().events.has(event)
  }

  if awaited_event(cue) is some(event) {
    happens_when_due(event, earlier.props[event.prop()], room.props[event.prop()], elapsed, wait)
    prove is_reported_truly(event, earlier.props, room.props, room.present().events)
  }

  if cue is :left(id, amount) {
    excess = amount_in(earlier.props[id]) - amount.grains()
    keeps_losing(earlier.props[id], room.props[id], excess, elapsed, wait)
  }
}
