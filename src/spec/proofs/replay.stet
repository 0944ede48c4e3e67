// How the replay of some steps or actions follows from the replay of those before them.

part of replay

pub proof fn one_more_turn(props: [Prop], steps: [Step], index: Int) {
  require 0 <= index < steps.size
  claim if replay(props, steps[..index]) is some(run) {
    if replay_step(run.room, steps[index]) is some(turn) {
      replay(props, steps[..index + 1]) is some(next)
        and identical(next.room, turn.room)
        and next.moves == run.moves + turn.moves
        and next.stops == run.stops + [Stop { time: turn.room.now(), props: turn.room.props }]
    } else {
      replay(props, steps[..index + 1]) is none
    }
  }
}

pub proof fn one_more_action(start: Room, actions: [Action], at: Int) {
  require 0 <= at < actions.size
  claim if replay_actions(start, actions[..at]) is some(turn) {
    if after_action(turn.room, actions[at]) is some(room) {
      replay_actions(start, actions[..at + 1]) is some(next)
        and identical(next.room, room)
        and next.moves == turn.moves + [move_of(actions[at], turn.room, room)]
    } else {
      replay_actions(start, actions[..at + 1]) is none
    }
  }
}

pub proof fn begins_with_its_steps(props: [Prop], steps: [Step], count: Int) {
  require 0 <= count <= steps.size
  decreases steps.size
  claim if replay(props, steps) is some(whole) {
    replay(props, steps[..count]) is some(run)
      and run.stops.is_prefix_of(whole.stops)
      and run.moves.is_prefix_of(whole.moves)
  }

  if count < steps.size { begins_with_its_steps(props, steps[..steps.size - 1], count) }
}

pub proof fn begins_with_its_actions(start: Room, actions: [Action], count: Int) {
  require 0 <= count <= actions.size
  decreases actions.size
  claim if replay_actions(start, actions) is some(whole) {
    replay_actions(start, actions[..count]) is some(turn) and turn.moves.is_prefix_of(whole.moves)
  }

  if count < actions.size {
    begins_with_its_actions(start, actions[..actions.size - 1], count)
  }
}

// The uneven candles at each stop are just those that were given.
pub proof fn keeps_uneven_candles(props: [Prop], steps: [Step]) {
  decreases steps.size
  claim if replay(props, steps) is some(run) {
    run.room.setup == props and every stop in run.stops {
      stop.props.size == props.size
        and every id, prop in stop.props { prop.is_uneven_candle() == props[id].burns_unevenly() }
    }
  }

  last = steps.last() else return
  keeps_uneven_candles(props, steps[..steps.size - 1])
  if replay(props, steps[..steps.size - 1]) is some(run)
      and after_cue(run.room, last.cue) is some(room) {
    keeps_setup(room, last.actions)
  }
}

proof fn keeps_setup(start: Room, actions: [Action]) {
  decreases actions.size
  claim if replay_actions(start, actions) is some(turn) { turn.room.setup == start.setup }

  if actions.size > 0 { keeps_setup(start, actions[..actions.size - 1]) }
}
