// What a reader proposes: a list of steps, each of which waits for a cue and then acts.

import ./fraction { Fraction }

// A prop's position in the puzzle's list of props, from 0.
pub type PropId = Size

pub type End = top | bottom

// Something that a prop does by itself, and that anyone in the room can see.
pub type Event =
  // The last of the prop's sand, wax or water is gone.
  | runs_out(PropId)
  // A candle's two flames meet. It runs out at the same time.
  | flames_meet(PropId)
  // A jug leaks down to this one of its marks, or a flame reaches it on an even candle.
  | reaches_mark(PropId, Fraction)

// When a step happens. A cue that isn't an event has to fall at the start, or at the same time as
// an event.
pub type Cue =
  // At the same time as the step before, or at the start.
  | now
  // The next time that this happens. If it won't, but it has just happened, its prop still shows
  // it, and no step has waited for it yet, that's now.
  | on(Event)
  // This long after the start.
  | at(Fraction)
  // This long after the step before, or after the start.
  | after(Fraction)
  // When a prop has this much left: a glass's time still to run, a jug's water, or a share of a
  // candle's length. For zero, that's now if it's an empty jug that was drained or poured from at
  // this time. Otherwise it's a wait for the prop to run out, and it has to be empty still.
  | left(PropId, Fraction)

// Where a pour from one jug into another stops. One of them has to end empty, full or at a mark.
pub type Until =
  // When the source is empty or the target is full, whichever comes first.
  | empty_or_full
  // When the source holds this much.
  | source_at(Fraction)
  // When the target holds this much.
  | target_at(Fraction)
  // When this much has been poured.
  | moved(Fraction)

// Something that the solver does, which takes no time.
pub type Action =
  // Stands a glass the other way up.
  | flip(PropId)
  // Lays a glass on its side, which stops the sand.
  | lay_down(PropId)
  // Stands a glass the same way up as it was before it was laid down.
  | stand_up(PropId)
  // Lights one end of a candle.
  | light(PropId, End)
  // Puts out one end of a candle.
  | snuff(PropId, End)
  // Fills a jug to the brim, from the tap.
  | fill(PropId)
  // Fills a jug up to one of its marks, from the tap.
  | fill_to(PropId, Fraction)
  // Empties a jug down the drain.
  | drain(PropId)
  // Pours water down the drain, until the jug is at one of its marks.
  | drain_to(PropId, Fraction)
  // Pours from the first jug into the second.
  | pour(PropId, PropId, Until)

// Waits for the cue, and then does the actions in order. A step with no actions just notes the
// time.
pub data Step { cue: Cue, actions: List<Action> }

// Returns the event that this waits for. Waiting for nothing to be left is waiting to run out.
pub fn Cue.event(self) -> Event? {
  match self {
    :on(event) => event
    :left(prop, amount) if amount.is_zero() => Event.runs_out(prop)
    :now | :at(_) | :after(_) | :left(_, _) => none
  }
}

// Returns the prop that this is done to. For a pour, that's the jug that it goes into.
pub fn Action.prop(self) -> PropId {
  match self {
    :flip(id) | :lay_down(id) | :stand_up(id) | :light(id, _) | :snuff(id, _) => id
    :fill(id) | :fill_to(id, _) | :drain(id) | :drain_to(id, _) | :pour(_, id, _) => id
  }
}

// Returns the jug that this drains or pours from.
pub fn Action.source(self) -> PropId? {
  match self {
    :drain(jug) | :drain_to(jug, _) | :pour(jug, _, _) => jug
    :fill(_) | :fill_to(_, _) => none
    :flip(_) | :lay_down(_) | :stand_up(_) | :light(_, _) | :snuff(_, _) => none
  }
}

pub fn Event.prop(self) -> PropId {
  // The claims on events go by this too, so a slip here wouldn't show in them.
  claim self == :runs_out(result)
    or self == :flames_meet(result)
    or (self is :reaches_mark(id, _) and id == result)

  match self {
    :runs_out(prop) | :flames_meet(prop) | :reaches_mark(prop, _) => prop
  }
}

pub Event is Shown {
  fn text(self) -> Text {
    match self {
      :runs_out(prop) => "prop {prop} runs out"
      :flames_meet(prop) => "the flames of prop {prop} meet"
      :reaches_mark(prop, mark) => "prop {prop} reaches its mark at {mark}"
    }
  }
}
