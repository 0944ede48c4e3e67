// What all kinds of prop have in common, and which actions suit each kind.

import ./forecast { Forecast }
import ./fraction { Fraction }
import ./glass { Glass, GlassState }
import ./plan { Action, PropId }
import ./refusal { Mistake }

// A prop as it is at the start.
pub type Prop = | glass(Glass)

pub type PropState = | glass(GlassState)

pub fn PropState.new(prop: Prop) -> PropState {
  match prop {
    :glass(glass) => :glass(GlassState(glass))
  }
}

// Returns all that will happen to the prop if it's left alone.
pub fn PropState.forecasts(self, id: PropId) -> List<Forecast> {
  match self {
    :glass(glass) => glass.forecasts(id)
  }
}

// Lets time pass, which mustn't go beyond the prop's next event.
pub fn PropState.advance(edit self, elapsed: Fraction) {
  match edit self {
    :glass(glass) => glass.advance(elapsed)
  }
}

pub fn apply(edit props: [PropState], action: Action) {
  match action {
    :flip(id) => glass_at(edit props, id).flip()
    :lay_down(id) => glass_at(edit props, id).lay_down()
    :stand_up(id) => glass_at(edit props, id).stand_up()
  }
}

pub fn prop_at(props: [PropState], id: PropId) -> edit PropState fails Mistake {
  props.get(id) else fail Mistake.no_such_prop(id)
}

fn glass_at(props: [PropState], id: PropId) -> edit GlassState fails Mistake {
  match edit prop_at(edit props, id) {
    :glass(glass) => glass
  }
}
