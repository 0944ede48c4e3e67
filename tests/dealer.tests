// Deals random props, steps, house rules, goals and answers.

import random { Rng }
import ./exact_model { ExactModel }
import ./helpers { step }
import ./judge_model { JudgeModel }
import ./ratio { exact }
import /src/candle { Candle, CandleMark }
import /src/fraction { Denominator, Fraction, Positive, zero }
import /src/glass { Glass }
import /src/house_rules { HouseRules }
import /src/jug { Jug }
import /src/plan { Action, Cue, End, PropId, Step, Until }
import /src/props { Prop }
import /src/puzzle { Answer, Goal, Preparation, Stub }

// A room takes all its sizes from a short list, so that events often tie.
pub data Dealer { rng: Rng, sizes: List<Positive>, props: List<Prop> = [] }

pub fn small_room(take rng: Rng) -> Dealer {
  sizes: List<Positive> = List.filled_by(5, _ => Fraction(1 + rng.below(6), 1 + rng.below(4)))
  Dealer { rng, sizes }
}

// The sizes are made of only a few numbers, so that huge ones often cancel and the answer fits.
pub fn awkward_room(numbers: [Denominator], take rng: Rng) -> Dealer {
  var dealer = Dealer { rng, sizes: [] }
  for _ in 0..5 {
    dealer.sizes.push(Fraction(dealer.pick(numbers), dealer.pick(numbers)))
  }

  dealer
}

pub fn Dealer.one_in(edit self, chances: Int) -> Bool { @rng.below(chances) == 0 }

pub fn Dealer.count(edit self, below: Int) -> Size { @rng.below(below) }

pub fn Dealer.pick<T: Copy>(edit self, items: [T]) -> T { items[@rng.below(items.size)] }

fn Dealer.some_of<T: Copy>(edit self, items: [T]) -> List<T> {
  if items.is_empty() { [] } else { List.filled_by(@rng.below(4), _ => @pick(items)) }
}

pub fn Dealer.size(edit self) -> Positive { @sizes[@rng.below(@sizes.size)] }

fn Dealer.amounts(self) -> List<Fraction> { [zero] + @sizes.map(size => size) }

pub fn Dealer.prop(edit self) -> Prop {
  size = @size()
  match @rng.below(7) {
    0 | 1 => :glass(Glass { duration: size })
    2 => :candle(Candle { duration: size, burn: :uneven })
    3 => {
      marks = @some_of(@sizes.filter_map(share => CandleMark.of(share)))
      :candle(Candle { duration: size, burn: :even(marks) })
    }
    else => {
      levels = @amounts().filter(level => not size.is_below(level))
      leak = @pick(@amounts())
      :jug(Jug { capacity: size, water: @pick(levels), leak, marks: @some_of(levels) })
    }
  }
}

// Returns any prop, or one that's missing.
fn Dealer.any_id(edit self) -> PropId { @rng.below(@props.size + 2) }

// Nearly always returns a prop that suits, if there is one.
fn Dealer.id_where(edit self, suits: fn(Prop) -> Bool) -> PropId {
  var ids = List<PropId>()
  for id, prop in @props {
    if suits(prop) { ids.push(id) }
  }

  if ids.is_empty() or @rng.below(12) == 0 { @any_id() } else { @pick(ids) }
}

fn Dealer.action(edit self) -> Action {
  glass = @id_where(prop => prop is :glass(_))
  candle = @id_where(prop => prop is :candle(_))
  (jug, target) = (@id_where(prop => prop is :jug(_)), @id_where(prop => prop is :jug(_)))
  (end, level) = (@pick(End.all), @pick(@amounts()))
  match @rng.below(16) {
    0..=2 => :flip(glass)
    3 => :lay_down(glass)
    4 => :stand_up(glass)
    5 | 6 => :light(candle, end)
    7 => :snuff(candle, end)
    8 | 9 => :fill(jug)
    10 => :fill_to(jug, level)
    11 => :drain(jug)
    12 => :drain_to(jug, level)
    13 | 14 => :pour(jug, target, :empty_or_full)
    else => :pour(jug, target, @pick([Until.source_at(level), :target_at(level), :moved(level)]))
  }
}

pub fn Dealer.blind_cue(edit self) -> Cue {
  (id, amount) = (@any_id(), @pick(@amounts()))
  match @rng.below(7) {
    0 => :now
    1 => :at(amount)
    2 => :after(amount)
    3 => :left(id, amount)
    4 => :on(:flames_meet(id))
    5 => :on(:reaches_mark(id, amount))
    else => :on(:runs_out(id))
  }
}

// Peeks at the model's present or one of its next entries, and words that time in any way.
fn Dealer.informed_cue(edit self, model: ExactModel) -> Cue? {
  var later = copy model
  for _ in 0..@rng.below(4) {
    later.leap() catch _ { return none }
  }

  entry = later.present()
  id = @rng.below(max(@props.size, 1))
  match @rng.below(5) {
    0 => Cue.at(entry.time)
    1 => Cue.after(try exact(entry.time).minus(exact(model.present().time)).fitted())
    2 => Cue.left(id, try (try entry.left.get(id)))
    else => Cue.on(try @rng.choice(entry.events))
  }
}

pub fn Dealer.step(edit self, model: ExactModel) -> Step {
  informed = if @rng.below(3) > 0 { @informed_cue(model) } else { none }
  step(informed else @blind_cue(), List.filled_by(@rng.below(4), _ => @action()))
}

pub fn Dealer.rules(edit self) -> HouseRules {
  HouseRules {
    forbids_draining: @one_in(3),
    forbids_laying_down: @one_in(3),
    forbids_snuffing: @one_in(3),
    deadline: if @one_in(4) { @pick(@amounts()) } else { none },
    max_flips: if @one_in(3) { @count(5) } else { none },
    max_matches: if @one_in(3) { @count(3) } else { none },
    max_tap_water: if @one_in(3) { @pick(@amounts()) } else { none },
  }
}

pub fn Dealer.answer(edit self, steps: Int) -> Answer {
  named = @count(steps + 1)
  match @count(3) {
    0 => :time(@count(steps + 1), named)
    1 => :water(named, @any_id())
    else => :length(named, @id_where(prop => prop is :candle(_)))
  }
}

// It's usually the goal that the answer meets, if there is one.
pub fn Dealer.goal(edit self, answer: Answer, model: JudgeModel) -> Goal {
  measured = if model.measure(answer) is :amount(amount) { Positive.of(amount) } else { none }
  wanted = if @one_in(4) { @size() } else { measured else @size() }
  suited_answer = if @one_in(5) { @answer(0) } else { answer }
  match suited_answer {
    :time(_, _) => :time(wanted, @pick(Preparation.all))
    :water(_, _) => :water(wanted)
    :length(_, _) => :length(Stub.of(wanted) else Fraction(1, 2))
  }
}

// Returns an answer of the same kind, usually for the same step, and the same prop or its twin.
pub fn Dealer.answer_like(edit self, answer: Answer, steps: Int) -> Answer {
  (:water(at, prop) | :length(at, prop)) = answer else return answer
  named = if @one_in(3) { @count(steps) } else { at }
  original = copy @props.get(prop)
  id = @id_where(other => some(other) == original)
  if answer is :water(_, _) { :water(named, id) } else { :length(named, id) }
}
