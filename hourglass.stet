// Plays out timing puzzles with sandglasses, candles and leaky jugs, in exact fractions.

part src/proofs/steps

import ./src/fraction { Fraction, Overflow }
import ./src/ledger { Ledger }
import ./src/misses { find_misses }
import ./src/plan { Step }
import ./src/props { Prop }
import ./src/puzzle { Letter, Puzzle }
import ./src/readings { Readings }
import ./src/referee { judge_step }
import ./src/refusal { Guess, Mistake, Reason, Refusal }
import ./src/room { Room, arrives_on_cue, uses_up_event }
import ./src/spec/cues {
  all_have_cue_times, reads_uneven_candle, scenes_show_all_cues, share_no_event,
}
import ./src/spec/entries { has_their_actions, hides_uneven_candles, is_orderly, time_before }
import ./src/spec/fair_play { counts, earlier_steps_stand, stands }
import ./src/spec/meeting_goals { counts_nothing_twice, is_met, lists_misses }
import ./src/spec/replay {
  begins_with_its_actions, begins_with_its_steps, keeps_uneven_candles, one_more_action,
  one_more_turn, replay, replay_actions, replay_step,
}
import ./src/spec/scenes { Scene, is_true_account }
import ./src/timeline { Timeline }
import ./src/verdict { Verdict }

// Plays the steps in order, and returns all that happens up to the last one. Fails at the first
// step that relies on guessing, can't be done, or overflows.
export fn play(props: [Prop], steps: [Step]) -> Timeline fails Refusal {
  claim never panics
  claim terminates
  claim if succeeds { is_orderly(result.entries) }

  // It has every event, at its true time, and nothing else. Each amount in it is right, and a
  // step that waits for an amount is taken as soon as that much is left. One that waits for a prop
  // to run out finds it empty, and one that waits for a jug's mark finds the jug at it.
  claim if succeeds {
    any scenes: List<Scene> {
      is_true_account(result.entries, scenes, props)
        and scenes_show_all_cues(steps, result.step_times, result.entries, scenes)
    }
  }

  // Every step is taken, and each at the start or when something is seen.
  claim if succeeds { result.step_times.size == steps.size }
  claim if succeeds {
    every time in result.step_times {
      any entry in result.entries { entry.time == time }
    }
  }

  // Each step falls on its own cue, and the timeline ends with the last one.
  claim if succeeds { all_have_cue_times(steps, result.step_times, result.entries) }
  claim if succeeds {
    result.entries[result.entries.size - 1].time.grains()
      == time_before(result.step_times, steps.size)
  }

  // An event that happens once cues one step at most. A jug that's poured out may cue any number.
  claim if succeeds { share_no_event(steps, result.step_times) }

  // Each entry has the actions of the steps at its time, in order, and no others.
  claim if succeeds { has_their_actions(result.entries, steps, result.step_times) }

  // No step that's accepted goes by an uneven candle's length, and no entry gives it.
  claim if succeeds {
    every step in steps { not reads_uneven_candle(step.cue, props) }
  }

  claim if succeeds {
    every entry in result.entries { hides_uneven_candles(entry.left, props) }
  }

  // `judge` claims the same, so the two can't disagree.
  claim succeeds == (replay(props, steps) is not none)
  claim if succeeds {
    replay(props, steps) is some(run) and run.has_timeline(result)
  }

  var room = Room(props), step_times = List<Fraction>()
  for index, step in steps {
    invariant is_played(steps[..index], step_times, room)
    invariant replay(props, steps[..index]) is some(run)
      and identical(run.room, room)
      and step_times == run.stops.map(stop => stop.time)

    spec before = room
    proof one_more_turn(props, steps, index)
    take_step(edit room, step) catch failure {
      proof begins_with_its_steps(props, steps, index + 1)
      reason: Reason = match failure {
        Guess(guess) => :guess(guess)
        Mistake(mistake) => :mistake(mistake)
        Overflow(_) => :overflow
      }

      fail Refusal { step: index, reason }
    }

    proof one_more_step(steps[..index], step_times, step, before, room)
    step_times.push(room.now())
  }

  Timeline { entries: room.entries, step_times }
}

fn take_step(edit room: Room, step: Step) {
  claim if succeeds and (old room).is_true() { is_taken(step, old room, room) }
  claim succeeds == (replay_step(old room, step) is not none)
  claim if succeeds {
    replay_step(old room, step) is some(turn) and identical(turn.room, room)
  }

  room.wait_for(step.cue)
  spec arrived = room
  for at, action in step.actions {
    invariant replay_actions(arrived, step.actions[..at]) is some(turn)
      and identical(turn.room, room)

    proof one_more_action(arrived, step.actions, at)
    proof begins_with_its_actions(arrived, step.actions, at + 1)
    room.act(action)
  }

  proof takes_step(step, old room, arrived, room)
}

// Plays a letter's steps as `play` does, and says whether they solve the puzzle.
export fn judge(puzzle: Puzzle, letter: Letter) -> Verdict {
  spec props = puzzle.props
  spec steps = letter.steps

  claim never panics
  claim terminates

  // It's refused just if a step is unsound, breaks a house rule or overflows, and at the first one.
  claim (result is :refused(_, _)) == not stands(props, puzzle.rules, steps)
  claim if result is :refused(objection, _) {
    objection.step < steps.size
      and stands(props, puzzle.rules, steps[..objection.step])
      and not stands(props, puzzle.rules, steps[..objection.step + 1])
  }

  // It's solved just if it isn't refused and it meets every goal. Otherwise it lists the misses.
  claim (result is :solved(_, _))
    == (stands(props, puzzle.rules, steps)
      and replay(props, steps) is some(run)
      and every index in 0..puzzle.goals.size {
        is_met(index, puzzle.goals, letter.answers, run.stops)
      })

  claim if result is :missed(misses, _, _) {
    replay(props, steps) is some(run)
      and lists_misses(misses, puzzle.goals.size, puzzle.goals, letter.answers, run.stops)
  }

  // No water or stub of candle is counted twice toward equal goals.
  claim if result is :solved(_, _) { counts_nothing_twice([], puzzle.goals, letter.answers) }
  claim if result is :missed(misses, _, _) {
    counts_nothing_twice(misses, puzzle.goals, letter.answers)
  }

  // Nobody solves a puzzle by the length of an uneven candle.
  claim if result is :solved(_, _) {
    every index in 0..puzzle.goals.size {
      if letter.answers.get(index) is some(:length(_, id)) {
        id < props.size and not props[id].burns_unevenly()
      }
    }
  } by {
    keeps_uneven_candles(props, steps)
  }

  // A puzzle never makes an unsound step acceptable, or changes a timeline.
  claim if play(props, steps) fails _ { result is :refused(_, _) }
  claim if result is :missed(_, timeline, _) | :solved(timeline, _) {
    if play(props, steps) returns played { timeline == played }
  }

  claim if result is :refused(objection, timeline) {
    timeline == play(props, steps[..objection.step])
  }

  // The tally is exactly what the letter used.
  claim if result is :missed(_, timeline, tally) | :solved(timeline, tally) {
    tally.time.grains() == time_before(timeline.step_times, steps.size)
      and replay(props, steps) is some(run)
      and counts(tally, run.moves)
  }

  var room = Room(puzzle.props), ledger = Ledger(), readings = Readings(letter.answers)
  for index, step in letter.steps {
    invariant stands(props, puzzle.rules, steps[..index]) and ledger.is_at(room.now(), room.props)
    invariant readings.step_times.size == index and readings.covers_all(letter.answers)
    invariant room.now().grains() == time_before(readings.step_times, index)
    invariant replay(props, steps[..index]) is some(run)
      and identical(run.room, room)
      and ledger.moves == run.moves
      and readings.stops == run.stops

    proof one_more_turn(props, steps, index)
    judge_step(edit room, edit ledger, puzzle.rules, index, step) catch objection {
      prove not stands(props, puzzle.rules, steps[..index + 1])
      proof earlier_steps_stand(props, puzzle.rules, steps, index + 1)

      // The room has gone partway through this step, so the earlier ones are played again.
      timeline = play(puzzle.props, letter.steps[..index]) catch _ {
        panic("the earlier steps were sound")
      }

      return :refused(objection, timeline)
    }

    readings.note(room.now(), room.props)
  }

  prove steps[..steps.size] == steps
  misses = find_misses(puzzle.goals, letter.answers, readings)

  // One miss is enough to show that the letter isn't a solution.
  prove if misses.size > 0 {
    misses[0].goal < puzzle.goals.size
      and not is_met(misses[0].goal, puzzle.goals, letter.answers, readings.stops)
  }

  timeline = Timeline { entries: room.entries, step_times: readings.step_times }
  if misses.is_empty() { return :solved(timeline, ledger.tally) }
  :missed(misses, timeline, ledger.tally)
}
