// Random letters for random puzzles.

import random
import ./dealer { Dealer, awkward_room, small_room }
import ./exact_model { ExactModel }
import ./helpers { refusal_of, step }
import ./judge_model { JudgeModel }
import ./letters { Attempt, outcome }
import /src/fraction { Denominator }

// A step that's refused is dropped once the refusals are compared, so that letters grow long.
fn compare_a_letter(take dealer: Dealer) {
  for _ in 0..dealer.rng.below(9) {
    // Twins often hold equal amounts.
    is_twin = not dealer.props.is_empty() and dealer.one_in(4)
    dealer.props.push(if is_twin { dealer.pick(dealer.props) } else { dealer.prop() })
  }

  (props, rules) = (copy dealer.props, dealer.rules())
  var model = JudgeModel { room: ExactModel(props), rules }, attempt = Attempt { props, steps: [] }
  for _ in 0..40 {
    next = dealer.step(model.room)
    steps = attempt.steps + [next]

    // Which steps may overflow in `play` is tested elsewhere.
    if refusal_of(props, steps) == (attempt.steps.size, :overflow) {
      expect outcome(Attempt { ..attempt, steps }, rules) is :refused(at, _, _)
        and at == attempt.steps.size
      continue
    }

    var trial = copy model
    trial.take_step(next) catch objection {
      expect outcome(Attempt { ..attempt, steps: steps + [step(:now, [:flip(99)])] }, rules)
        == :refused(objection.step, objection.action, objection.fault)
      continue
    }

    model = trial
    var answers = List.filled_by(dealer.rng.below(6), _ => dealer.answer(steps.size))
    var goals = answers.map(answer => dealer.goal(answer, model))

    // Some goals are set more than once.
    while not goals.is_empty() and dealer.one_in(2) {
      again = dealer.count(goals.size)
      goals.push(goals[again])
      answers.push(dealer.answer_like(answers[again], steps.size))
    }

    if dealer.one_in(8) { _ = goals.pop() }
    if dealer.one_in(8) { goals.push(:water(dealer.size())) }

    attempt = Attempt { props, steps, goals, answers }
    expect outcome(attempt, rules) == model.outcome(goals, answers)
  }
}

test "any letter with small fractions agrees with the plain judge" (seed: u64) {
  compare_a_letter(small_room(random.new(seed)))
}

test "any letter with awkward fractions agrees with the plain judge" (
  numbers: [Denominator; 4],
  seed: u64,
) {
  compare_a_letter(awkward_room(numbers, random.new(seed)))
}
