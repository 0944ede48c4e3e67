// The props and their history. The room's only clock is the time of its last entry, and only an
// event adds an entry, so there's no way to act between events.

part cues, proofs/cues

import ./forecast { Forecast, events_due, shortest_wait }
import ./fraction {
  Fraction, Overflow, Positive, equal_values_are_equal, only_one_has_its_value, zero,
}
import ./plan { Action, Cue, Event, PropId }
import ./props { Prop, PropState, apply, prop_at }
import ./refusal { Guess, Mistake }
import ./spec/cues {
  awaited_event, is_cue_time, props_show_cue, reads_uneven_candle, takes_from,
  takes_from_awaited_jug,
}
import ./spec/effects { has_effect }
import ./spec/entries { adds_actions, carries_on, hides_uneven_candles, is_orderly }
import ./spec/physics {
  Wait, all_last_until_soonest, foretells_all, has_event_after, is_due, is_due_once, is_foretold,
  is_still_due, lasts_for, runs_for, soonest_come_true, time_passes,
}
import ./spec/scenes { Scene, adds_layouts, is_true_account }
import ./timeline { Entry }

// `setup` is the props as they were given. It and `scenes` are there for the claims to refer to.
pub type Room {
  pub readonly setup: List<Prop>,
  pub readonly props: List<PropState>,
  pub readonly entries: List<Entry>,
  // The events that steps have waited for at the present time, which can't cue another.
  pub readonly awaited: Set<Event> = Set(),
  // The jugs that have been drained or poured from at the present time. The last entry's actions
  // tell that too, but searching them at each step would make many steps at one time quadratic.
  poured_from: Set<PropId> = Set(),
  pub readonly scenes: ProofOnly<List<Scene>>,
}
  claim is_orderly(@entries)
  claim every i in 0..@entries.size - 1 {
    @entries[i].time.grains() < @entries[@entries.size - 1].time.grains()
  }
  claim @props.size == @setup.size
    and every id, prop in @props { prop.is_uneven_candle() == @setup[id].burns_unevenly() }
  claim every entry in @entries { hides_uneven_candles(entry.left, @setup) }
  claim every id: PropId {
    @poured_from.has(id) == takes_from(@entries[@entries.size - 1].actions, id)
  }
  claim every method { @setup == old @setup }

// This isn't a claim on the type, since a step that's refused can leave the room halfway changed.
pub spec fn Room.is_true(self) -> Bool {
  is_true_account(@entries, @scenes, @setup)
    and @scenes.size == @entries.size
    and @scenes[@scenes.size - 1].last() == @props
}

// The room has moved on to the time that the cue gives, or else a pour has cued the step at once.
pub spec fn arrives_on_cue(cue: Cue, before: Room, after: Room) -> Bool {
  (previous, time) = (before.now().grains(), after.now().grains())
  is_cue_time(cue, previous, time, after.entries)
    or (time == previous and takes_from_awaited_jug(before.present().actions, cue))
}

// A step at this time has now waited for the cue's event. None had before, unless a pour cued this.
pub spec fn uses_up_event(cue: Cue, before: Room, after: Room) -> Bool {
  is_at_once = after.now().grains() == before.now().grains()
  every event: Event {
    was_awaited = is_at_once and before.awaited.has(event)
    if awaited_event(cue) == event {
      after.awaited.has(event)
        and (not was_awaited or takes_from_awaited_jug(before.present().actions, cue))
    } else {
      after.awaited.has(event) == was_awaited
    }
  }
}

// A prop has just the amount that the cue waits for. If that's nothing, it has just been drained or
// poured from, or else it has just run out, and no step has waited for that yet.
spec fn Room.shows_amount(self, cue: Cue) -> Bool {
  :left(id, amount) = cue else return false
  id < @props.size
    and amount_in(@props[id]) == amount.grains()
    and not reads_uneven_candle(cue, @setup)
    and (amount.numerator > 0
      or takes_from_awaited_jug(@present().actions, cue)
      or (@present().events.has(:runs_out(id)) and not @awaited.has(:runs_out(id))))
}

pub fn Room.new(props: [Prop]) -> Room {
  claim result.is_true() and result.awaited.is_empty()

  states = props.map(prop => PropState(prop))
  start = Entry { time: zero, events: [], actions: [], left: amounts_left(states) }
  Room {
    setup: props,
    props: states,
    entries: [start],
    scenes: proof_only([Scene { layouts: [states] }]),
  }
}

pub fn Room.now(self) -> Fraction { @present().time }

pub fn Room.act(edit self, action: Action) {
  claim @entries.size == (old @entries).size and carries_on(old @entries, @entries)
  claim if succeeds { has_effect(action, old @props, @props) }
  claim if succeeds { adds_actions([action], old @entries, @entries) }
  claim if succeeds and (old self).is_true() { @is_true() and adds_layouts(old @scenes, @scenes) }

  apply(edit @props, action)

  edit present = @entries[@entries.size - 1]
  present.actions.push(action)
  present.left[action.prop()] = @props[action.prop()].left()
  if action.source() is some(jug) {
    present.left[jug] = @props[jug].left()
    @poured_from.add(jug)
  }

  spec earlier = @scenes.last() else Scene { layouts: [] }
  spec scene = Scene { layouts: earlier.layouts + [@props] }
  @scenes = proof_only(@scenes[..max(@scenes.size - 1, 0)] + [scene])
}

// Lets time pass, from one event to the next, until the cue comes. If that's when nothing can be
// seen, it's a guess. The claims' comments name the rules in NOTES.md that they're for.
pub fn Room.wait_for(edit self, cue: Cue) {
  // The timeline is whole: waiting only adds later entries, which are true and have no actions.
  claim (old @entries).is_prefix_of(@entries)
  claim carries_on(old @entries, @entries) and adds_actions([], old @entries, @entries)
  claim if succeeds and (old self).is_true() { @is_true() and adds_layouts(old @scenes, @scenes) }

  // Nothing comes from nowhere: a wait that takes no time changes no prop.
  claim if succeeds and @now() == (old self).now() { @props == old @props }

  // Nobody acts on a guess: the cue gives the time of the last entry, which is when the step acts.
  claim if succeeds { arrives_on_cue(cue, old self, self) }

  // An uneven candle's length tells nothing.
  claim if succeeds { not reads_uneven_candle(cue, @setup) }

  // An event cues one step at most, and only while its prop shows it.
  claim if succeeds { uses_up_event(cue, old self, self) }
  claim if succeeds {
    props_show_cue(cue, @now().grains() > (old self).now().grains(), @props)
  }

  // A sound plan is accepted: `now` is never refused, and nor is an amount that's there to be seen.
  // A cue that's still to come is never called a guess or a mistake, if an event falls on it.
  claim if cue is :now { succeeds }
  claim if (old self).shows_amount(cue) { succeeds and @now() == (old self).now() }
  claim if fails Guess(_) or fails Mistake(_) {
    every wait: Wait {
      not ((old self).comes_after(cue, wait.grains) and has_event_after(wait.grains, old @props))
    }
  }

  due = @time_of(cue) else fail Mistake.never_comes
  spec began = @now().grains()
  while @now().is_below(due) {
    invariant began <= @now().grains() <= due.grains() and carries_on(old @entries, @entries)
    invariant if @now().grains() == began {
      @props == old @props and identical(@awaited, old @awaited)
    } else {
      @awaited.is_empty() and @present().actions.size == 0
    }

    invariant @is_waiting_for(cue, due.grains() - @now().grains())
    invariant if began < @now().grains() and @now().grains() == due.grains() {
      props_show_cue(cue, true, @props)
    }

    invariant if awaited_event(cue) is some(event) {
      every entry in @entries {
        if began < entry.time.grains() < due.grains() { not entry.events.has(event) }
      }
    }

    invariant if @now().grains() < due.grains()
        and has_event_after(due.grains() - began, old @props) {
      has_event_after(due.grains() - @now().grains(), @props)
    }

    decreases due.grains() - @now().grains()

    spec earlier = self
    @advance_toward(due)
    proof draws_nearer(cue, earlier, self, due.grains())
  }

  if cue.event() is some(event) { @awaited.add(event) }
}

fn Room.present(self) -> read Entry { @entries[@entries.size - 1] }

// Moves on to the next events, unless that would pass `due`.
fn Room.advance_toward(edit self, due: Fraction) {
  claim if succeeds { @entries == old @entries + [@present()] } else { @entries == old @entries }
  claim if succeeds { @present().actions.size == 0 and @awaited.is_empty() }
  claim if succeeds { (old self).now().grains() < @now().grains() <= due.grains() }
  claim if succeeds {
    time_passes(@now().grains() - (old self).now().grains(), old @props, @props, @present().events)
  }

  claim if succeeds and (old self).is_true() { @is_true() and adds_layouts(old @scenes, @scenes) }

  claim if has_event_after(due.grains() - (old self).now().grains(), old @props) {
    not fails Guess(_)
      and if succeeds and @now().grains() < due.grains() {
        has_event_after(due.grains() - @now().grains(), @props)
      }
  }

  forecasts = all_forecasts(@props)
  proof is_foretold(forecasts, @props, due.grains() - @now().grains())
  wait = shortest_wait(forecasts) else fail Guess.nothing_to_see(due)
  time = @now().plus(wait)
  if due.is_below(time) { fail Guess.nothing_to_see(due) }

  proof all_last_until_soonest(forecasts, wait, @props)
  advance_all(edit @props, wait)
  events = events_due(forecasts, wait)
  proof soonest_come_true(forecasts, wait, old @props, @props, events)
  proof is_still_due(due.grains() - (old self).now().grains(), wait.grains(), old @props, @props)
  @entries.push(Entry { time, events, actions: [], left: amounts_left(@props) })
  @awaited.clear()
  @poured_from.clear()
  @scenes = proof_only(@scenes + [Scene { layouts: [@props] }])
}

fn all_forecasts(props: [PropState]) -> List<Forecast> {
  claim if succeeds { foretells_all(result, props) }

  var forecasts = List<Forecast>()
  for id, prop in props {
    // The forecasts so far are just those of the earlier props.
    invariant foretells_all(forecasts, props[..id])

    forecasts.append(prop.forecasts(id))
  }

  forecasts
}

fn advance_all(edit props: [PropState], elapsed: Fraction) {
  proved require every prop in props { lasts_for(elapsed.grains(), prop) }
  claim every id, prop in props {
    prop.is_uneven_candle() == (old props)[id].is_uneven_candle()
  }

  claim if succeeds {
    every id, prop in props { runs_for(elapsed.grains(), (old props)[id], prop) }
  }

  for edit prop in props { prop.advance(elapsed) }
}

fn amounts_left(props: [PropState]) -> List<Fraction?> { props.map(prop => prop.left()) }
