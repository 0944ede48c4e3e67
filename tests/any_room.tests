// Random plans in random rooms: any number of props, of any kinds, in any order.

import random { Rng }
import ./exact_model { ExactModel }
import ./helpers { refusal_of, step, when_out }
import ./ratio { exact }
import /hourglass { play }
import /src/candle { Candle, CandleMark }
import /src/fraction { Denominator, Fraction, Positive, one, zero }
import /src/glass { Glass }
import /src/jug { Jug }
import /src/plan { Action, Cue, End, PropId, Step, Until }
import /src/props { Prop }
import /src/refusal { Reason }

// A room takes all its sizes from a short list, so that events often tie.
pub data Dealer { rng: Rng, sizes: List<Positive>, props: List<Prop> = [] }

pub fn Dealer.pick<T: Copy>(edit self, items: [T]) -> T { items[@rng.below(items.size)] }

fn Dealer.some_of<T: Copy>(edit self, items: [T]) -> List<T> {
  if items.is_empty() { [] } else { List.filled_by(@rng.below(4), _ => @pick(items)) }
}

pub fn Dealer.size(edit self) -> Positive { @sizes[@rng.below(@sizes.size)] }

pub fn Dealer.amounts(self) -> List<Fraction> { [zero] + @sizes.map(size => size) }

pub fn Dealer.prop(edit self) -> Prop {
  size = @size()
  match @rng.below(7) {
    0 | 1 => :glass(Glass { duration: size })
    2 => :candle(Candle { duration: size, burn: :uneven })
    3 => {
      marks = @some_of(@sizes.filter_map(share => CandleMark.of(share)))
      :candle(Candle { duration: size, burn: :even(marks) })
    }
    else => {
      levels = @amounts().filter(level => not size.is_below(level))
      leak = @pick(@amounts())
      :jug(Jug { capacity: size, water: @pick(levels), leak, marks: @some_of(levels) })
    }
  }
}

// Returns any prop, or one that's missing.
pub fn Dealer.any_id(edit self) -> PropId { @rng.below(@props.size + 2) }

// Nearly always returns a prop that suits, if there is one.
pub fn Dealer.id_where(edit self, suits: fn(Prop) -> Bool) -> PropId {
  var ids = List<PropId>()
  for id, prop in @props {
    if suits(prop) { ids.push(id) }
  }

  if ids.is_empty() or @rng.below(12) == 0 { @any_id() } else { @pick(ids) }
}

fn Dealer.action(edit self) -> Action {
  glass = @id_where(prop => prop is :glass(_))
  candle = @id_where(prop => prop is :candle(_))
  (jug, target) = (@id_where(prop => prop is :jug(_)), @id_where(prop => prop is :jug(_)))
  (end, level) = (@pick(End.all), @pick(@amounts()))
  match @rng.below(16) {
    0..=2 => :flip(glass)
    3 => :lay_down(glass)
    4 => :stand_up(glass)
    5 | 6 => :light(candle, end)
    7 => :snuff(candle, end)
    8 | 9 => :fill(jug)
    10 => :fill_to(jug, level)
    11 => :drain(jug)
    12 => :drain_to(jug, level)
    13 | 14 => :pour(jug, target, :empty_or_full)
    else => :pour(jug, target, @pick([Until.source_at(level), :target_at(level), :moved(level)]))
  }
}

fn Dealer.blind_cue(edit self) -> Cue {
  (id, amount) = (@any_id(), @pick(@amounts()))
  match @rng.below(7) {
    0 => :now
    1 => :at(amount)
    2 => :after(amount)
    3 => :left(id, amount)
    4 => :on(:flames_meet(id))
    5 => :on(:reaches_mark(id, amount))
    else => :on(:runs_out(id))
  }
}

// Peeks at the model's present or one of its next entries, and words that time in any way.
fn Dealer.informed_cue(edit self, model: ExactModel) -> Cue? {
  var later = copy model
  for _ in 0..@rng.below(4) {
    later.leap() catch _ { return none }
  }

  entry = later.present()
  id = @rng.below(max(@props.size, 1))
  match @rng.below(5) {
    0 => Cue.at(entry.time)
    1 => Cue.after(try exact(entry.time).minus(exact(model.present().time)).fitted())
    2 => Cue.left(id, try (try entry.left.get(id)))
    else => Cue.on(try @rng.choice(entry.events))
  }
}

pub fn Dealer.step(edit self, model: ExactModel) -> Step {
  informed = if @rng.below(3) > 0 { @informed_cue(model) } else { none }
  step(informed else @blind_cue(), List.filled_by(@rng.below(4), _ => @action()))
}

fn verdict_of(edit model: ExactModel, next: Step) -> Reason? {
  model.take_step(next) catch reason { return reason }
  none
}

fn compare_with_model(take dealer: Dealer) {
  for _ in 0..dealer.rng.below(13) { dealer.props.push(dealer.prop()) }
  compare_a_plan(dealer)
}

// A step that's refused is dropped once the refusals are compared, so that plans grow long.
fn compare_a_plan(take dealer: Dealer, opening: [Step] = []) {
  props = copy dealer.props
  var model = ExactModel(props), plan = List<Step>(), step_times = List<Fraction>()
  for turn in 0..30 {
    next = opening.get(turn) else dealer.step(model)
    var trial = copy model
    verdict = verdict_of(edit trial, next)

    // An overflow is only right if the model has met a fraction that doesn't fit.
    if trial.may_overflow and refusal_of(props, plan + [next]) == (plan.size, :overflow) {
      continue
    }

    if verdict is some(reason) {
      // Whatever comes after a bad step, it's the one that's reported.
      expect refusal_of(props, plan + [next, step(dealer.blind_cue())]) == (plan.size, reason)
      continue
    }

    model = trial
    plan.push(next)
    step_times.push(model.present().time)

    timeline = play(props, plan)
    expect timeline.entries == model.entries
    expect timeline.step_times == step_times
  }
}

pub fn small_room(take rng: Rng) -> Dealer {
  sizes: List<Positive> = List.filled_by(5, _ => Fraction(1 + rng.below(6), 1 + rng.below(4)))
  Dealer { rng, sizes }
}

test "any room of small fractions agrees with the exact model" (seed: u64) {
  compare_with_model(small_room(random.new(seed)))
}

// The sizes are made of only a few numbers, so that huge ones often cancel and the answer fits.
pub fn awkward_room(numbers: [Denominator], take rng: Rng) -> Dealer {
  var dealer = Dealer { rng, sizes: [] }
  for _ in 0..5 {
    dealer.sizes.push(Fraction(dealer.pick(numbers), dealer.pick(numbers)))
  }

  dealer
}

test "any room of awkward fractions agrees with the exact model" (
  numbers: [Denominator; 4],
  seed: u64,
) {
  compare_with_model(awkward_room(numbers, random.new(seed)))
}

test "fractions on the edge of overflow agree with the exact model" (seed: u64) {
  var rng = random.new(seed)
  large: List<Denominator> = List.filled_by(2, _ => max(1, Int(rng.next() >> (1 + rng.below(48)))))
  compare_with_model(awkward_room(large + [1, 2, 3], rng))
}

// In a crowded room, some prop nearly always excuses an overflow. This has just one of each kind,
// with marks that are close to an end, and its plan begins by burning some of the candle.
test "a sparse room only overflows if a listed fraction doesn't fit" (seed: u64) {
  var dealer = Dealer { rng: random.new(seed), sizes: [] }
  for _ in 0..2 {
    // The product of two of these doesn't fit.
    parts = (1 << 32) + dealer.rng.below(1 << 32)
    dealer.sizes += [Fraction(1, parts), Fraction(3, parts), Fraction(parts - 1, parts)]
  }

  mark = dealer.pick(dealer.sizes.filter_map(share => CandleMark.of(share)))
  dealer.props = [
    :glass(Glass { duration: dealer.size() }),
    :candle(Candle { duration: one, burn: :even([mark]) }),
    :jug(Jug { capacity: one, leak: one, marks: [dealer.size()] }),
  ]
  opening = [
    step(:now, [:flip(0), :light(1, dealer.pick(End.all))]),
    when_out(0, [:light(1, dealer.pick(End.all))]),
  ]
  compare_a_plan(dealer, opening)
}
