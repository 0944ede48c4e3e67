// Why what's claimed of the steps so far still holds after one more.

part of hourglass

import /src/timeline { actions_at, adds_actions, carries_on, falls_on }

// What `play` claims, of the steps that have been taken.
spec fn is_played(steps: [Step], step_times: [Fraction], room: Room) -> Bool {
  opaque

  step_times.size == steps.size
    and room.is_true()
    and time_before(step_times, steps.size) == room.now().grains()
    and (every time in step_times { time.grains() <= room.now().grains() })
    and has_their_actions(room.entries, steps, step_times)
    and all_fall_on_cue(steps, step_times, room.entries)
}

// What `take_step` does to the room.
spec fn is_taken(step: Step, before: Room, after: Room) -> Bool {
  after.is_true()
    and carries_on(before.entries, after.entries)
    and adds_actions(step.actions, before.entries, after.entries)
    and falls_on(step.cue, before.now().grains(), after.now().grains(), after.entries)
}

proof fn one_more_step(steps: [Step], times: [Fraction], step: Step, before: Room, after: Room) {
  require is_played(steps, times, before), is_taken(step, before, after)
  claim is_played(steps + [step], times + [after.now()], after)

  (all_steps, all_times) = (steps + [step], times + [after.now()])
  prove all_steps[..steps.size] == steps and all_times[..steps.size] == times
  prove every i, entry in after.entries {
    entry.actions == actions_at(entry.time.grains(), all_steps, all_times)
  } by {
    prove actions_at(entry.time.grains(), steps, times)
      == if i < before.entries.size { before.entries[i].actions } else { [] }
    prove (entry.time.grains() == after.now().grains()) == (i == after.entries.size - 1)
  }

  prove every i, earlier in steps {
    falls_on(earlier.cue, time_before(all_times, i), all_times[i].grains(), after.entries)
  } by {
    still_falls_on(
      earlier.cue,
      time_before(times, i),
      times[i].grains(),
      before.entries,
      after.entries,
    )
  }
}
