// What a room does with a list of steps, when no puzzle is involved. Only claims use this. `play`
// and `judge` are each proved to follow it, which is how they're known to agree.

import ../fraction { Fraction }
import ../plan { Action, Cue, Step }
import ../props { Prop, PropState }
import ../room { Room }
import ../timeline { Timeline }

// An action, with the props just before it and just after it.
pub spec data Move {
  time: Fraction,
  action: Action,
  before: List<PropState>,
  after: List<PropState>,
}

// A step's time, and the props as it leaves them.
pub spec data Stop { time: Fraction, props: List<PropState> }

pub spec data Run { room: Room, stops: List<Stop>, moves: List<Move> }

// What comes of one step, or of some of its actions.
pub spec data Turn { room: Room, moves: List<Move> }

// Returns none if a step is unsound, or overflows.
pub spec fn replay(props: [Prop], steps: [Step]) -> Run? {
  opaque

  last = steps.last() else return Run { room: try new_room(props), stops: [], moves: [] }
  run = try replay(props, steps[..steps.size - 1])
  Turn { room, moves } = try replay_step(run.room, last)
  stop = Stop { time: room.now(), props: room.props }
  Run { room, stops: run.stops + [stop], moves: run.moves + moves }
}

pub spec fn replay_step(room: Room, step: Step) -> Turn? {
  replay_actions(try after_cue(room, step.cue), step.actions)
}

pub spec fn replay_actions(start: Room, actions: [Action]) -> Turn? {
  opaque

  claim if result is some(turn) { turn.room.now() == start.now() }

  action = actions.last() else return Turn { room: start, moves: [] }
  turn = try replay_actions(start, actions[..actions.size - 1])
  room = try after_action(turn.room, action)
  Turn { room, moves: turn.moves + [move_of(action, turn.room, room)] }
}

pub spec fn move_of(action: Action, before: Room, after: Room) -> Move {
  Move { time: after.now(), action, before: before.props, after: after.props }
}

pub spec fn Run.has_timeline(self, timeline: Timeline) -> Bool {
  timeline.entries == @room.entries and timeline.step_times == @stops.map(stop => stop.time)
}

// A claim can't edit a room, so these give it a new one.
pub fn new_room(props: [Prop]) -> Room? { Room(props) }

pub fn after_cue(room: Room, cue: Cue) -> Room? {
  var next = copy room
  next.wait_for(cue) catch _ { return none }
  next
}

pub fn after_action(room: Room, action: Action) -> Room? {
  claim if result is some(after) { after.now() == room.now() }

  var next = copy room
  next.act(action) catch _ { return none }
  next
}

pub proof fn one_more_turn(props: [Prop], steps: [Step], index: Int) {
  require 0 <= index < steps.size
  claim if replay(props, steps[..index]) is some(run) {
    if replay_step(run.room, steps[index]) is some(turn) {
      replay(props, steps[..index + 1]) is some(next)
        and identical(next.room, turn.room)
        and next.moves == run.moves + turn.moves
        and next.stops == run.stops + [Stop { time: turn.room.now(), props: turn.room.props }]
    } else {
      replay(props, steps[..index + 1]) is none
    }
  }
}

pub proof fn one_more_action(start: Room, actions: [Action], at: Int) {
  require 0 <= at < actions.size
  claim if replay_actions(start, actions[..at]) is some(turn) {
    if after_action(turn.room, actions[at]) is some(room) {
      replay_actions(start, actions[..at + 1]) is some(next)
        and identical(next.room, room)
        and next.moves == turn.moves + [move_of(actions[at], turn.room, room)]
    } else {
      replay_actions(start, actions[..at + 1]) is none
    }
  }
}

pub proof fn begins_with_its_steps(props: [Prop], steps: [Step], count: Int) {
  require 0 <= count <= steps.size
  decreases steps.size
  claim if replay(props, steps) is some(whole) {
    replay(props, steps[..count]) is some(run)
      and run.stops.is_prefix_of(whole.stops)
      and run.moves.is_prefix_of(whole.moves)
  }

  if count < steps.size { begins_with_its_steps(props, steps[..steps.size - 1], count) }
}

pub proof fn begins_with_its_actions(start: Room, actions: [Action], count: Int) {
  require 0 <= count <= actions.size
  decreases actions.size
  claim if replay_actions(start, actions) is some(whole) {
    replay_actions(start, actions[..count]) is some(turn) and turn.moves.is_prefix_of(whole.moves)
  }

  if count < actions.size {
    begins_with_its_actions(start, actions[..actions.size - 1], count)
  }
}

// The uneven candles at each stop are just those that were given.
pub proof fn keeps_uneven_candles(props: [Prop], steps: [Step]) {
  decreases steps.size
  claim if replay(props, steps) is some(run) {
    run.room.setup == props and every stop in run.stops {
      stop.props.size == props.size
        and every id, prop in stop.props { prop.is_uneven_candle() == props[id].burns_unevenly() }
    }
  }

  last = steps.last() else return
  keeps_uneven_candles(props, steps[..steps.size - 1])
  if replay(props, steps[..steps.size - 1]) is some(run)
      and after_cue(run.room, last.cue) is some(room) {
    keeps_setup(room, last.actions)
  }
}

proof fn keeps_setup(start: Room, actions: [Action]) {
  decreases actions.size
  claim if replay_actions(start, actions) is some(turn) { turn.room.setup == start.setup }

  if actions.size > 0 { keeps_setup(start, actions[..actions.size - 1]) }
}
