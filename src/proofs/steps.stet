// Why what's claimed of the steps so far still holds after one more.

part of hourglass

import /src/plan { Cue, Event }
import /src/spec/cues { falls_on, finds_cue, is_awaited_at, is_cued_by_pour, suits }
import /src/spec/entries { actions_at, adds_actions, carries_on }
import /src/spec/scenes { adds_layouts, is_acted_out }
import /src/timeline { Entry }

// What `play` claims, of the steps that have been taken.
spec fn is_played(steps: [Step], step_times: [Fraction], room: Room) -> Bool {
  opaque

  step_times.size == steps.size
    and room.is_true()
    and time_before(step_times, steps.size) == room.now().grains()
    and (every time in step_times { time.grains() <= room.now().grains() })
    and has_their_actions(room.entries, steps, step_times)
    and all_fall_on_cue(steps, step_times, room.entries)
    and all_find_their_cues(steps, step_times, room.entries, room.scenes)
    and share_no_event(steps, step_times)
    and knows_awaited(steps, step_times, room)
}

// The room has just those events that the steps at its time have waited for.
spec fn knows_awaited(steps: [Step], step_times: [Fraction], room: Room) -> Bool {
  opaque

  every event: Event {
    room.awaited.has(event) == is_awaited_at(room.now().grains(), event, steps, step_times)
  }
}

// What `take_step` does to the room.
spec fn is_taken(step: Step, before: Room, after: Room) -> Bool {
  after.is_true()
    and carries_on(before.entries, after.entries)
    and adds_actions(step.actions, before.entries, after.entries)
    and (goes_by_pour(step.cue, before, after)
      or falls_on(step.cue, before.now().grains(), after.now().grains(), after.entries))
    and adds_layouts(before.scenes, after.scenes)
    and uses_up(step.cue, before, after)
    and finds_cue(
      step.cue,
      before.now().grains(),
      after.now().grains(),
      after.entries[after.entries.size - 1].actions.size - step.actions.size,
      after.entries,
      after.scenes,
    )
}

// What held when the cue came still holds after the step's actions.
proof fn takes_step(step: Step, before: Room, arrived: Room, after: Room) {
  spec previous = before.now().grains()
  spec time = arrived.now().grains()
  spec last = arrived.entries.size - 1
  spec done = arrived.entries[last].actions.size

  require carries_on(arrived.entries, after.entries), after.entries.size == arrived.entries.size

  claim if falls_on(step.cue, previous, time, arrived.entries) {
    falls_on(step.cue, previous, time, after.entries)
  }

  claim if arrived.is_true()
      and adds_layouts(arrived.scenes, after.scenes)
      and suits(step.cue, time > previous, arrived.scenes[last].last()) {
    finds_cue(step.cue, previous, time, done, after.entries, after.scenes)
  }

  if arrived.is_true() and adds_layouts(arrived.scenes, after.scenes) {
    prove is_acted_out(arrived.entries[last], arrived.scenes[last])
  }
}

proof fn one_more_step(steps: [Step], times: [Fraction], step: Step, before: Room, after: Room) {
  require is_played(steps, times, before), is_taken(step, before, after)
  claim is_played(steps + [step], times + [after.now()], after)

  same_pours(steps, times, step, before, after)
  one_more_wait(steps, times, step, before, after)
  (all_steps, all_times) = (steps + [step], times + [after.now()])
  prove all_steps[..steps.size] == steps and all_times[..steps.size] == times
  prove every i, entry in after.entries {
    entry.actions == actions_at(entry.time.grains(), all_steps, all_times)
  } by {
    prove actions_at(entry.time.grains(), steps, times)
      == if i < before.entries.size { before.entries[i].actions } else { [] }
  }

  prove every i, earlier in steps {
    is_cued_by_pour(i, steps, times)
      or falls_on(earlier.cue, time_before(all_times, i), all_times[i].grains(), after.entries)
  } by {
    still_falls_on(
      earlier.cue,
      time_before(times, i),
      times[i].grains(),
      before.entries,
      after.entries,
    )
  }

  prove every i, earlier in steps {
    finds_cue(
      earlier.cue,
      time_before(all_times, i),
      all_times[i].grains(),
      actions_at(all_times[i].grains(), all_steps[..i], all_times[..i]).size,
      after.entries,
      after.scenes,
    )
  } by {
    done = actions_at(times[i].grains(), steps[..i], times[..i]).size
    still_finds_cue(earlier.cue, time_before(times, i), times[i].grains(), done, before, after)
  }
}

// The room and the plan agree on whether a pour cues the new step, and earlier steps don't change.
proof fn same_pours(steps: [Step], times: [Fraction], step: Step, before: Room, after: Room) {
  spec all_steps = steps + [step]
  spec all_times = times + [after.now()]

  require is_played(steps, times, before)

  claim is_cued_by_pour(steps.size, all_steps, all_times) == goes_by_pour(step.cue, before, after)
  claim every i in 0..steps.size {
    is_cued_by_pour(i, all_steps, all_times) == is_cued_by_pour(i, steps, times)
  }

  prove all_steps[..steps.size] == steps and all_times[..steps.size] == times
}

proof fn one_more_wait(steps: [Step], times: [Fraction], step: Step, before: Room, after: Room) {
  require is_played(steps, times, before), before.now().grains() <= after.now().grains()
  require uses_up(step.cue, before, after)
  claim share_no_event(steps + [step], times + [after.now()])
  claim knows_awaited(steps + [step], times + [after.now()], after)

  same_pours(steps, times, step, before, after)
  (all_steps, all_times) = (steps + [step], times + [after.now()])
  prove all_steps[..steps.size] == steps and all_times[..steps.size] == times
}

proof fn still_falls_on(cue: Cue, previous: Int, time: Int, entries: [Entry], later: [Entry]) {
  require carries_on(entries, later), time <= entries[entries.size - 1].time.grains()
  require falls_on(cue, previous, time, entries)
  claim falls_on(cue, previous, time, later)
}

proof fn still_finds_cue(cue: Cue, previous: Int, time: Int, done: Int, before: Room, after: Room) {
  require carries_on(before.entries, after.entries), adds_layouts(before.scenes, after.scenes)
  require finds_cue(cue, previous, time, done, before.entries, before.scenes)
  claim finds_cue(cue, previous, time, done, after.entries, after.scenes)
}
