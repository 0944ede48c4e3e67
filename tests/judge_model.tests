// A plain judge, in fractions that can't overflow. It looks at the whole room before and after each
// action, and remembers all that it has seen.

import ./exact_model { ExactModel, Look }
import ./helpers { step }
import ./letters { Outcome, miss }
import ./ratio { Ratio, exact, exactly }
import /src/fraction { Fraction, zero }
import /src/house_rules { HouseRules }
import /src/plan { Action, Step }
import /src/puzzle { Answer, Goal }
import /src/verdict { Fault, HouseRule, Measure, Miss, Objection, Tally }

pub data JudgeModel {
  room: ExactModel,
  rules: HouseRules,
  // The time of each step, and how it left the props.
  history: List<(Fraction, List<Look>)> = [],
  flips: Size = 0,
  match_times: Set<Fraction> = Set(),
  tap_water: Fraction = zero,
}

pub fn JudgeModel.take_step(edit self, next: Step) fails Objection {
  index = @history.size
  @arrive(next) catch fault { fail Objection { step: index, action: none, fault } }
  for at, action in next.actions {
    @act(action) catch fault { fail Objection { step: index, action: at, fault } }
  }

  @history.push((@now(), @room.looks()))
}

fn JudgeModel.now(self) -> Fraction { @room.present().time }

fn JudgeModel.play(edit self, next: Step) fails Fault {
  @room.take_step(next) catch reason {
    match reason {
      :guess(guess) => fail :guess(guess)
      :mistake(mistake) => fail :mistake(mistake)
      :overflow => fail :overflow
    }
  }
}

fn JudgeModel.arrive(edit self, next: Step) fails Fault {
  @play(step(next.cue))
  if @rules.deadline is some(time) { obey(:deadline(time), is_within(@now(), time)) }
}

fn JudgeModel.act(edit self, action: Action) fails Fault {
  before = @room.looks()
  @play(step(:now, [action]))
  after = @room.looks()
  if before == after and action is not :flip(_) { return }

  match action {
    :flip(_) => {
      @flips += 1
      if @rules.max_flips is some(limit) { obey(:max_flips(limit), @flips <= limit) }
    }
    :light(_, _) => {
      if before.all(look => look.flames == [false, false]) { @match_times.add(@now()) }
      if @rules.max_matches is some(limit) { obey(:max_matches(limit), @match_times.size <= limit) }
    }
    :fill(_) | :fill_to(_, _) => {
      added = all_water(after).minus(all_water(before)).fitted() else fail :overflow
      @tap_water = exact(@tap_water).plus(exact(added)).fitted() else fail :overflow
      if @rules.max_tap_water is some(limit) {
        obey(:max_tap_water(limit), is_within(@tap_water, limit))
      }
    }
    :drain(_) | :drain_to(_, _) => obey(:no_draining, not @rules.forbids_draining)
    :lay_down(_) => obey(:no_laying_down, not @rules.forbids_laying_down)
    :snuff(_, _) => obey(:no_snuffing, not @rules.forbids_snuffing)
    :stand_up(_) | :pour(_, _, _) => {}
  }
}

fn obey(rule: HouseRule, is_kept: Bool) fails Fault {
  if not is_kept { fail :house_rule(rule) }
}

fn is_within(value: Fraction, limit: Fraction) -> Bool { not exact(limit).is_below(exact(value)) }

fn all_water(looks: [Look]) -> Ratio {
  var total = exactly(0)
  for water in looks.filter_map(look => look.water) { total = total.plus(water) }
  total
}

pub fn JudgeModel.measure(self, answer: Answer) -> Measure {
  named: [Size; 2] = match answer {
    :time(first, second) => [first, second]
    :water(at, _) | :length(at, _) => [at, at]
  }

  if named.first_where(at => at >= @history.size) is some(at) { return :no_such_step(at) }
  if not named.is_sorted() { return :backward }

  (start, end) = (@history[named[0]], @history[named[1]])
  amount = match answer {
    :time(_, _) => exact(end.0).minus(exact(start.0))
    :water(_, jug) =>
      (end.1.get(jug) else return :no_such_jug(jug)).water else return :no_such_jug(jug)
    :length(_, candle) => {
      look = end.1.get(candle) else return :no_such_candle(candle)
      burn = look.burn else return :no_such_candle(candle)
      is_partly_burned = look.amount != exactly(0) and look.amount != exactly(1)
      if burn is :uneven and is_partly_burned { return :uneven_candle(candle) }
      look.amount
    }
  }

  :amount(amount.fitted() else return :overflow)
}

// A jug's water or a candle's stub, which has met a goal.
data Portion { goal: Goal, at: Size, prop: Size }

pub fn JudgeModel.outcome(self, goals: [Goal], answers: [Answer]) -> Outcome {
  var misses = List<Miss>(), portions = List<Portion>()
  for index, goal in goals {
    var measure = Measure.no_answer, is_late = false
    if answers.get(index) is some(answer) {
      is_same_kind = match goal {
        :time(_, _) => answer is :time(_, _)
        :water(_) => answer is :water(_, _)
        :length(_) => answer is :length(_, _)
      }

      measure = if is_same_kind { @measure(answer) } else { :wrong_kind }
      if answer is :time(first, _) and measure is :amount(_) | :overflow {
        is_late = goal is :time(_, :forbidden) and @history[first].0 != zero
      }
    }

    is_exact = match goal {
      :time(wanted, _) | :water(wanted) => measure == :amount(wanted)
      :length(wanted) => measure == :amount(wanted)
    }

    if is_late or not is_exact {
      misses.push(miss(index, measure, is_prepared: is_late))
    } else if answers[index] is :water(at, prop) | :length(at, prop) {
      equals = portions.filter(portion => portion.goal == goal)
      if equals.first() is some(first) and first.at != at {
        misses.push(miss(index, :another_step(at)))
      } else if equals.any(portion => portion.prop == prop) {
        misses.push(miss(index, :already_counted(prop)))
      } else {
        portions.push(Portion { goal, at, prop })
      }
    }
  }

  tally = Tally { time: @now(), flips: @flips, matches: @match_times.size, tap_water: @tap_water }
  if misses.is_empty() { :solved(tally) } else { :missed(misses, tally) }
}
