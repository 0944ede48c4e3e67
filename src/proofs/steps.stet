// Why what's claimed of the steps so far still holds after one more.

part of hourglass

import /src/plan { Cue, Event }
import /src/spec/cues {
  is_awaited_at, is_cue_time, is_cued_by_pour, props_show_cue, scenes_show_cue,
  takes_from_awaited_jug,
}
import /src/spec/entries { actions_at, adds_actions, carries_on }
import /src/spec/scenes { adds_layouts, is_acted_out }
import /src/timeline { Entry }

// What `play` claims, of the steps that have been taken.
spec fn is_played(steps: [Step], step_times: [Fraction], room: Room) -> Bool {
  opaque

  step_times.size == steps.size
    and room.is_true()
    and time_before(step_times, steps.size) == room.now().grains()
    and (every time in step_times { time.grains() <= room.now().grains() })
    and has_their_actions(room.entries, steps, step_times)
    and all_have_cue_times(steps, step_times, room.entries)
    and scenes_show_all_cues(steps, step_times, room.entries, room.scenes)
    and share_no_event(steps, step_times)
    and knows_awaited(steps, step_times, room)
}

// The room has just those events that the steps at its time have waited for.
spec fn knows_awaited(steps: [Step], step_times: [Fraction], room: Room) -> Bool {
  opaque

  every event: Event {
    room.awaited.has(event) == is_awaited_at(room.now().grains(), event, steps, step_times)
  }
}

// What `take_step` does to the room.
spec fn is_taken(step: Step, before: Room, after: Room) -> Bool {
  after.is_true()
    and carries_on(before.entries, after.entries)
    and adds_actions(step.actions, before.entries, after.entries)
    and arrives_on_cue(step.cue, before, after)
    and adds_layouts(before.scenes, after.scenes)
    and uses_up_event(step.cue, before, after)
    and scenes_show_cue(
      step.cue,
      before.now().grains(),
      after.now().grains(),
      after.entries[after.entries.size - 1].actions.size - step.actions.size,
      after.entries,
      after.scenes,
    )
}

// What held when the cue came still holds after the step's actions.
proof fn takes_step(step: Step, before: Room, arrived: Room, after: Room) {
  spec previous = before.now().grains()
  spec time = arrived.now().grains()
  spec last = arrived.entries.size - 1
  spec done = arrived.entries[last].actions.size

  require carries_on(arrived.entries, after.entries), after.entries.size == arrived.entries.size

  claim if is_cue_time(step.cue, previous, time, arrived.entries) {
    is_cue_time(step.cue, previous, time, after.entries)
  }

  claim if arrived.is_true()
      and adds_layouts(arrived.scenes, after.scenes)
      and props_show_cue(step.cue, time > previous, arrived.scenes[last].last()) {
    scenes_show_cue(step.cue, previous, time, done, after.entries, after.scenes)
  }

  if arrived.is_true() and adds_layouts(arrived.scenes, after.scenes) {
    prove is_acted_out(arrived.entries[last], arrived.scenes[last])
  }
}

proof fn one_more_step(steps: [Step], times: [Fraction], step: Step, before: Room, after: Room) {
  require is_played(steps, times, before), is_taken(step, before, after)
  claim is_played(steps + [step], times + [after.now()], after)

  same_pours(steps, times, step, before, after)
  one_more_wait(steps, times, step, before, after)
  (all_steps, all_times) = (steps + [step], times + [after.now()])
  prove all_steps[..steps.size] == steps and all_times[..steps.size] == times
  prove every i, entry in after.entries {
    entry.actions == actions_at(entry.time.grains(), all_steps, all_times)
  } by {
    prove actions_at(entry.time.grains(), steps, times)
      == if i < before.entries.size { before.entries[i].actions } else { [] }
  }

  prove every i, earlier in steps {
    is_cued_by_pour(i, steps, times)
      or is_cue_time(earlier.cue, time_before(all_times, i), all_times[i].grains(), after.entries)
  } by {
    is_still_cue_time(
      earlier.cue,
      time_before(times, i),
      times[i].grains(),
      before.entries,
      after.entries,
    )
  }

  prove every i, earlier in steps {
    scenes_show_cue(
      earlier.cue,
      time_before(all_times, i),
      all_times[i].grains(),
      actions_at(all_times[i].grains(), all_steps[..i], all_times[..i]).size,
      after.entries,
      after.scenes,
    )
  } by {
    done = actions_at(times[i].grains(), steps[..i], times[..i]).size
    scenes_still_show_cue(
      earlier.cue,
      time_before(times, i),
      times[i].grains(),
      done,
      before,
      after,
    )
  }
}

// The room and the plan agree on whether a pour cues the new step, and earlier steps don't change.
proof fn same_pours(steps: [Step], times: [Fraction], step: Step, before: Room, after: Room) {
  spec all_steps = steps + [step]
  spec all_times = times + [after.now()]

  require is_played(steps, times, before)

  claim is_cued_by_pour(steps.size, all_steps, all_times)
    == (after.now().grains() == before.now().grains()
      and takes_from_awaited_jug(before.entries[before.entries.size - 1].actions, step.cue))
  claim every i in 0..steps.size {
    is_cued_by_pour(i, all_steps, all_times) == is_cued_by_pour(i, steps, times)
  }

  prove all_steps[..steps.size] == steps and all_times[..steps.size] == times
}

proof fn one_more_wait(steps: [Step], times: [Fraction], step: Step, before: Room, after: Room) {
  require is_played(steps, times, before), before.now().grains() <= after.now().grains()
  require uses_up_event(step.cue, before, after)
  claim share_no_event(steps + [step], times + [after.now()])
  claim knows_awaited(steps + [step], times + [after.now()], after)

  same_pours(steps, times, step, before, after)
  (all_steps, all_times) = (steps + [step], times + [after.now()])
  prove all_steps[..steps.size] == steps and all_times[..steps.size] == times
}

proof fn is_still_cue_time(cue: Cue, previous: Int, time: Int, entries: [Entry], later: [Entry]) {
  require carries_on(entries, later), time <= entries[entries.size - 1].time.grains()
  require is_cue_time(cue, previous, time, entries)
  claim is_cue_time(cue, previous, time, later)
}

proof fn scenes_still_show_cue(
  cue: Cue,
  previous: Int,
  time: Int,
  done: Int,
  before: Room,
  after: Room,
) {
  require carries_on(before.entries, after.entries), adds_layouts(before.scenes, after.scenes)
  require scenes_show_cue(cue, previous, time, done, before.entries, before.scenes)
  claim scenes_show_cue(cue, previous, time, done, after.entries, after.scenes)
}
