// What all kinds of prop have in common, and which actions suit each kind.

import ./candle { Candle, CandleState }
import ./forecast { Forecast }
import ./fraction { Fraction, zero }
import ./glass { Glass, GlassState }
import ./jug { Jug }
import ./plan { Action, End, PropId }
import ./pouring { drain_to, fill_to, pour }
import ./refusal { Guess, Mistake }
import ./spec/effects { has_effect, sand_in, water_in }
import ./spec/physics { amount_in, foretells, is_moving, lasts_for, loses, runs_for }
import ./spec/scenes { starts_as }

// A prop as it is at the start.
pub type Prop = glass(Glass) | candle(Candle) | jug(Jug)

pub type PropState = glass(GlassState) | candle(CandleState) | jug(Jug)

pub fn PropState.new(prop: Prop) -> PropState {
  claim starts_as(prop, result)

  match prop {
    :glass(glass) => :glass(GlassState(glass))
    :candle(candle) => :candle(CandleState(candle))
    :jug(jug) => :jug(jug)
  }
}

pub fn PropState.is_uneven_candle(self) -> Bool { self is :candle(candle) and candle.is_uneven() }

pub fn PropState.is_lit(self, end: End) -> Bool { self is :candle(candle) and candle.is_lit(end) }

pub fn PropState.has_mark(self, mark: Fraction) -> Bool {
  match self {
    :glass(_) => false
    :candle(candle) => candle.has_mark(mark)
    :jug(jug) => jug.marks.has(mark)
  }
}

// Unlike any other amount, this can be seen of an uneven candle.
pub fn PropState.is_empty(self) -> Bool {
  match self {
    :glass(glass) => glass.above.is_zero()
    :candle(candle) => candle.is_spent()
    :jug(jug) => jug.water.is_zero()
  }
}

// Returns how much sand, length or water is left, or none for an uneven candle.
pub fn PropState.left(self) -> Fraction? {
  claim (result is none) == @is_uneven_candle()
  claim if result is some(amount) { amount.grains() == amount_in(self) }

  match self {
    :glass(glass) => glass.above
    :candle(candle) => candle.length()
    :jug(jug) => jug.water
  }
}

// Returns how long it takes for what's left to go down to `amount`, or none if it's standing still.
pub fn PropState.time_until_left(self, amount: Fraction) -> Fraction? {
  proved require amount.grains() < amount_in(self)
  claim if succeeds and result is some(wait) {
    loses(self, amount_in(self) - amount.grains(), wait.grains())
  }

  claim if succeeds { (result is not none) == is_moving(self) }

  match self {
    :glass(glass) => glass.time_until_left(amount)
    :candle(candle) => candle.time_until_left(amount)
    :jug(jug) => jug.time_until_left(amount)
  }
}

// Returns all that will happen to the prop if it's left alone.
pub fn PropState.forecasts(self, id: PropId) -> List<Forecast> {
  claim if succeeds { foretells(result, id, self) }

  match self {
    :glass(glass) => glass.forecasts(id)
    :candle(candle) => candle.forecasts(id)
    :jug(jug) => jug.forecasts(id)
  }
}

// Lets time pass, which mustn't go beyond the prop's next event.
pub fn PropState.advance(edit self, elapsed: Fraction) {
  proved require lasts_for(elapsed.grains(), self)
  claim @is_uneven_candle() == (old self).is_uneven_candle()
  claim if succeeds { runs_for(elapsed.grains(), old self, self) }

  // A glass keeps its sand while it runs, and no jug fills by itself.
  claim if succeeds {
    sand_in(self) == sand_in(old self) and water_in(self) <= water_in(old self)
  }

  match edit self {
    :glass(glass) => glass.advance(elapsed)
    :candle(candle) => candle.advance(elapsed)
    :jug(jug) => jug.advance(elapsed)
  }
}

pub fn apply(edit props: [PropState], action: Action) {
  claim every id, prop in props {
    prop.is_uneven_candle() == (old props)[id].is_uneven_candle()
  }

  claim if succeeds { has_effect(action, old props, props) }

  // No glass gains or loses sand. Water only comes from the tap, and only goes down the drain.
  claim every id, prop in props { sand_in(prop) == sand_in((old props)[id]) }
  claim if succeeds and props.sum(water_in) > (old props).sum(water_in) {
    action is :fill(_) | :fill_to(_, _)
  }

  claim if succeeds and props.sum(water_in) < (old props).sum(water_in) {
    action is :drain(_) | :drain_to(_, _)
  }

  // An action is only called a guess or a mistake if there's no sound way to do it.
  claim if fails Guess(_) or fails Mistake(_) {
    every after: List<PropState> { not has_effect(action, old props, after) }
  }

  match action {
    :flip(id) => glass_at(edit props, id).flip()
    :lay_down(id) => glass_at(edit props, id).lay_down()
    :stand_up(id) => glass_at(edit props, id).stand_up()
    :light(id, end) => {
      edit candle = candle_at(edit props, id)
      if candle.is_spent() { fail Mistake.spent_candle(id) }
      candle.light(end)
    }
    :snuff(id, end) => candle_at(edit props, id).snuff(end)
    :fill(id) => {
      edit jug = jug_at(edit props, id)
      fill_to(edit jug, jug.capacity)
    }
    :fill_to(id, level) => fill_to(edit jug_at(edit props, id), level)
    :drain(id) => drain_to(edit jug_at(edit props, id), zero)
    :drain_to(id, level) => drain_to(edit jug_at(edit props, id), level)
    :pour(from, into, until) => {
      var source = copy jug_at(props, from), target = copy jug_at(props, into)
      if from == into { fail Mistake.same_jug(from) }
      pour(edit source, edit target, until)
      props[from] = :jug(source)
      props[into] = :jug(target)
    }
  }
}

pub fn prop_at(props: [PropState], id: PropId) -> edit PropState fails Mistake {
  props.get(id) else fail Mistake.no_such_prop(id)
}

fn glass_at(props: [PropState], id: PropId) -> edit GlassState fails Mistake {
  match edit prop_at(edit props, id) {
    :glass(glass) => glass
    else => fail Mistake.wrong_kind(id)
  }
}

fn candle_at(props: [PropState], id: PropId) -> edit CandleState fails Mistake {
  match edit prop_at(edit props, id) {
    :candle(candle) => candle
    else => fail Mistake.wrong_kind(id)
  }
}

fn jug_at(props: [PropState], id: PropId) -> edit Jug fails Mistake {
  match edit prop_at(edit props, id) {
    :jug(jug) => jug
    else => fail Mistake.wrong_kind(id)
  }
}

pub spec fn Prop.burns_unevenly(self) -> Bool { self is :candle(candle) and candle.burn is :uneven }
