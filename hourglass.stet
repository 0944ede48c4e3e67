// Plays out timing puzzles with sandglasses, candles and leaky jugs, in exact fractions.

part src/proofs/steps

import ./src/fraction { Fraction, Overflow }
import ./src/goals { Readings }
import ./src/house_rules { HouseRules }
import ./src/ledger { Ledger, deed_of }
import ./src/plan { Action, Cue, Step }
import ./src/props { Prop, hides_uneven_candles, reads_uneven_candle }
import ./src/puzzle { Letter, Puzzle }
import ./src/refusal { Guess, Mistake, Reason, Refusal }
import ./src/replay {
  fails_with_its_actions, fails_with_its_steps, replay, replay_actions, replay_step,
}
import ./src/room { Room, goes_by_pour, uses_up }
import ./src/scenes { Scene, all_find_their_cues, is_true_account }
import ./src/timeline {
  Timeline, all_fall_on_cue, has_their_actions, is_orderly, share_no_event, time_before,
}
import ./src/verdict { Fault, Objection, Verdict }

// Plays the steps in order, and returns all that happens up to the last one. Fails at the first
// step that relies on guessing, can't be done, or overflows.
export fn play(props: [Prop], steps: [Step]) -> Timeline fails Refusal {
  claim never panics
  claim terminates
  claim if succeeds { is_orderly(result.entries) }

  // It has every event, at its true time, and nothing else. Each amount in it is right, and a
  // step that waits for an amount is taken as soon as that much is left.
  claim if succeeds {
    any scenes: List<Scene> {
      is_true_account(result.entries, scenes, props)
        and all_find_their_cues(steps, result.step_times, result.entries, scenes)
    }
  }

  // Every step is taken, and each at the start or when something is seen.
  claim if succeeds { result.step_times.size == steps.size }
  claim if succeeds {
    every time in result.step_times {
      any entry in result.entries { entry.time == time }
    }
  }

  // Each step falls on its own cue, and the timeline ends with the last one.
  claim if succeeds { all_fall_on_cue(steps, result.step_times, result.entries) }
  claim if succeeds {
    result.entries[result.entries.size - 1].time.grains()
      == time_before(result.step_times, steps.size)
  }

  // An event that happens once cues one step at most. A jug that's poured out may cue any number.
  claim if succeeds { share_no_event(steps, result.step_times) }

  // Each entry has the actions of the steps at its time, in order, and no others.
  claim if succeeds { has_their_actions(result.entries, steps, result.step_times) }

  // No step that's accepted goes by an uneven candle's length, and no entry gives it.
  claim if succeeds {
    every step in steps { not reads_uneven_candle(step.cue, props) }
  }

  claim if succeeds {
    every entry in result.entries { hides_uneven_candles(entry.left, props) }
  }

  // `judge` claims the same, so the two can't disagree.
  claim succeeds == (replay(props, steps) is not none)
  claim if succeeds {
    replay(props, steps) is some(run) and run.has_timeline(result)
  }

  var room = Room(props), step_times = List<Fraction>()
  for index, step in steps {
    invariant is_played(steps[..index], step_times, room)
    invariant replay(props, steps[..index]) is some(run)
      and identical(run.room, room)
      and step_times == run.stops.map(stop => stop.time)

    spec before = room
    prove steps[..index + 1][..index] == steps[..index]
    take_step(edit room, step) catch failure {
      proof fails_with_its_steps(props, steps, index + 1)
      reason: Reason = match failure {
        Guess(guess) => :guess(guess)
        Mistake(mistake) => :mistake(mistake)
        Overflow(_) => :overflow
      }

      fail Refusal { step: index, reason }
    }

    proof one_more_step(steps[..index], step_times, step, before, room)
    step_times.push(room.now())
  }

  Timeline { entries: room.entries, step_times }
}

fn take_step(edit room: Room, step: Step) {
  claim if succeeds and (old room).is_true() { is_taken(step, old room, room) }
  claim succeeds == (replay_step(old room, step) is not none)
  claim if succeeds {
    replay_step(old room, step) is some(turn) and identical(turn.room, room)
  }

  room.wait_for(step.cue)
  spec arrived = room
  for at, action in step.actions {
    invariant replay_actions(arrived, step.actions[..at]) is some(turn)
      and identical(turn.room, room)

    prove step.actions[..at + 1][..at] == step.actions[..at]
    proof fails_with_its_actions(arrived, step.actions, at + 1)
    room.act(action)
  }

  proof takes_step(step, old room, arrived, room)
}

// Plays a letter's steps as `play` does, and says whether they solve the puzzle.
export fn judge(puzzle: Puzzle, letter: Letter) -> Verdict {
  var room = Room(puzzle.props), ledger = Ledger(), readings = Readings(letter.answers)
  for index, step in letter.steps {
    judge_step(edit room, edit ledger, puzzle.rules, index, step) catch objection {
      // The room has gone partway through this step, so the earlier ones are played again.
      timeline = play(puzzle.props, letter.steps[..index]) catch _ {
        panic("the earlier steps were sound")
      }

      return :refused(objection, timeline)
    }

    readings.note(room.now(), room.props)
  }

  misses = readings.misses(puzzle.goals, letter.answers)
  timeline = Timeline { entries: room.entries, step_times: readings.step_times }
  if misses.is_empty() { return :solved(timeline, ledger.tally) }
  :missed(misses, timeline, ledger.tally)
}

fn judge_step(edit room: Room, edit ledger: Ledger, rules: HouseRules, index: Size, step: Step)
    fails Objection {
  judge_cue(edit room, edit ledger, rules, step.cue) catch fault {
    fail Objection { step: index, action: none, fault }
  }

  for at, action in step.actions {
    judge_action(edit room, edit ledger, rules, action) catch fault {
      fail Objection { step: index, action: at, fault }
    }
  }
}

fn judge_cue(edit room: Room, edit ledger: Ledger, rules: HouseRules, cue: Cue) fails Fault {
  as_fault(() => room.wait_for(cue))
  ledger.move_to(room.now(), room.props)
  if rules.limit_passed_by(ledger.tally) is some(rule) { fail :house_rule(rule) }
}

fn judge_action(edit room: Room, edit ledger: Ledger, rules: HouseRules, action: Action)
    fails Fault {
  deed = deed_of(action, room.props)
  as_fault(() => {
    room.act(action)
    ledger.charge(deed)
  })

  broken = rules.ban_on(deed) else rules.limit_passed_by(ledger.tally)
  if broken is some(rule) { fail :house_rule(rule) }
}

fn as_fault(work: fn() fails Guess | Mistake | Overflow) fails Fault {
  work() catch failure {
    match failure {
      Guess(guess) => fail :guess(guess)
      Mistake(mistake) => fail :mistake(mistake)
      Overflow(_) => fail :overflow
    }
  }
}
