// What a room does with a list of steps, when no puzzle is involved. Only claims use this. `play`
// and `judge` are each proved to follow it, which is how they're known to agree.

part proofs/replay

import ../fraction { Fraction }
import ../plan { Action, Cue, Step }
import ../props { Prop, PropState }
import ../room { Room }
import ../timeline { Timeline }

// An action, with the props just before it and just after it.
pub spec data Move {
  time: Fraction,
  action: Action,
  before: List<PropState>,
  after: List<PropState>,
}

// A step's time, and the props as it leaves them.
pub spec data Stop { time: Fraction, props: List<PropState> }

pub spec data Run { room: Room, stops: List<Stop>, moves: List<Move> }

// What comes of one step, or of some of its actions.
pub spec data Turn { room: Room, moves: List<Move> }

// Returns none if a step is unsound, or overflows.
pub spec fn replay(props: [Prop], steps: [Step]) -> Run? {
  opaque

  last = steps.last() else return Run { room: try new_room(props), stops: [], moves: [] }
  run = try replay(props, steps[..steps.size - 1])
  Turn { room, moves } = try replay_step(run.room, last)
  stop = Stop { time: room.now(), props: room.props }
  Run { room, stops: run.stops + [stop], moves: run.moves + moves }
}

pub spec fn replay_step(room: Room, step: Step) -> Turn? {
  replay_actions(try after_cue(room, step.cue), step.actions)
}

pub spec fn replay_actions(start: Room, actions: [Action]) -> Turn? {
  opaque

  claim if result is some(turn) { turn.room.now() == start.now() }

  action = actions.last() else return Turn { room: start, moves: [] }
  turn = try replay_actions(start, actions[..actions.size - 1])
  room = try after_action(turn.room, action)
  Turn { room, moves: turn.moves + [move_of(action, turn.room, room)] }
}

pub spec fn move_of(action: Action, before: Room, after: Room) -> Move {
  Move { time: after.now(), action, before: before.props, after: after.props }
}

pub spec fn Run.has_timeline(self, timeline: Timeline) -> Bool {
  timeline.entries == @room.entries and timeline.step_times == @stops.map(stop => stop.time)
}

// A claim can't edit a room, so these give it a new one.
pub fn new_room(props: [Prop]) -> Room? { Room(props) }

pub fn after_cue(room: Room, cue: Cue) -> Room? {
  var next = copy room
  next.wait_for(cue) catch _ { return none }
  next
}

pub fn after_action(room: Room, action: Action) -> Room? {
  claim if result is some(after) { after.now() == room.now() }

  var next = copy room
  next.act(action) catch _ { return none }
  next
}
