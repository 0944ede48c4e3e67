// Random letters for random puzzles.

import random
import ./any_room { Dealer, awkward_room, small_room }
import ./exact_model { ExactModel }
import ./helpers { refusal_of, step }
import ./judge_model { JudgeModel }
import ./letters { Plan, outcome }
import /src/fraction { Denominator, Fraction, Positive }
import /src/house_rules { HouseRules }
import /src/puzzle { Answer, Goal, Preparation, Stub }

fn Dealer.one_in(edit self, chances: Int) -> Bool { @rng.below(chances) == 0 }

fn Dealer.count(edit self, below: Int) -> Size { @rng.below(below) }

fn Dealer.rules(edit self) -> HouseRules {
  HouseRules {
    forbids_draining: @one_in(3),
    forbids_laying_down: @one_in(3),
    forbids_snuffing: @one_in(3),
    deadline: if @one_in(4) { @pick(@amounts()) } else { none },
    max_flips: if @one_in(3) { @count(5) } else { none },
    max_matches: if @one_in(3) { @count(3) } else { none },
    max_tap_water: if @one_in(3) { @pick(@amounts()) } else { none },
  }
}

fn Dealer.answer(edit self, steps: Int) -> Answer {
  named = @count(steps + 1)
  match @count(3) {
    0 => :time(@count(steps + 1), named)
    1 => :water(named, @any_id())
    else => :length(named, @id_where(prop => prop is :candle(_)))
  }
}

// It's usually the goal that the answer meets, if there is one.
fn Dealer.goal(edit self, answer: Answer, model: JudgeModel) -> Goal {
  measured = if model.measure(answer) is :amount(amount) { Positive.of(amount) } else { none }
  wanted = if @one_in(4) { @size() } else { measured else @size() }
  suited_answer = if @one_in(5) { @answer(0) } else { answer }
  match suited_answer {
    :time(_, _) => :time(wanted, @pick(Preparation.all))
    :water(_, _) => :water(wanted)
    :length(_, _) => :length(Stub.of(wanted) else Fraction(1, 2))
  }
}

// Returns an answer of the same kind, usually for the same step, and the same prop or its twin.
fn Dealer.answer_like(edit self, answer: Answer, steps: Int) -> Answer {
  (:water(at, prop) | :length(at, prop)) = answer else return answer
  named = if @one_in(3) { @count(steps) } else { at }
  original = copy @props.get(prop)
  id = @id_where(other => some(other) == original)
  if answer is :water(_, _) { :water(named, id) } else { :length(named, id) }
}

// A step that's refused is dropped once the refusals are compared, so that letters grow long.
fn compare_with_model(take dealer: Dealer) {
  for _ in 0..dealer.rng.below(9) {
    // Twins often hold equal amounts.
    is_twin = not dealer.props.is_empty() and dealer.one_in(4)
    dealer.props.push(if is_twin { dealer.pick(dealer.props) } else { dealer.prop() })
  }

  (props, rules) = (copy dealer.props, dealer.rules())
  var model = JudgeModel { room: ExactModel(props), rules }, plan = Plan { props, steps: [] }
  for _ in 0..40 {
    next = dealer.step(model.room)
    steps = plan.steps + [next]

    // Which steps may overflow in `play` is tested elsewhere.
    if refusal_of(props, steps) == (plan.steps.size, :overflow) {
      expect outcome(Plan { ..plan, steps }, rules) is :refused(at, _, _) and at == plan.steps.size
      continue
    }

    var trial = copy model
    trial.take_step(next) catch objection {
      expect outcome(Plan { ..plan, steps: steps + [step(:now, [:flip(99)])] }, rules)
        == :refused(objection.step, objection.action, objection.fault)
      continue
    }

    model = trial
    var answers = List.filled_by(dealer.rng.below(6), _ => dealer.answer(steps.size))
    var goals = answers.map(answer => dealer.goal(answer, model))

    // Some goals are set more than once.
    while not goals.is_empty() and dealer.one_in(2) {
      again = dealer.count(goals.size)
      goals.push(goals[again])
      answers.push(dealer.answer_like(answers[again], steps.size))
    }

    if dealer.one_in(8) { _ = goals.pop() }
    if dealer.one_in(8) { goals.push(:water(dealer.size())) }

    plan = Plan { props, steps, goals, answers }
    expect outcome(plan, rules) == model.outcome(goals, answers)
  }
}

test "any letter with small fractions agrees with the plain judge" (seed: u64) {
  compare_with_model(small_room(random.new(seed)))
}

test "any letter with awkward fractions agrees with the plain judge" (
  numbers: [Denominator; 4],
  seed: u64,
) {
  compare_with_model(awkward_room(numbers, random.new(seed)))
}
