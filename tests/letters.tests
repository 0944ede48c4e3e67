// The letters that several tests judge, and ways to read a verdict.

import ./helpers { glass_of, jug_of, step, uneven_candle, when_out, whole }
import /hourglass { judge, play }
import /src/house_rules { HouseRules }
import /src/plan { Action, Step }
import /src/props { Prop }
import /src/puzzle { Answer, Goal, Letter, Puzzle }
import /src/verdict { Fault, Measure, Miss, Tally, Verdict }

// A puzzle and a letter about it. The house rules are given apart, since many tests vary them.
pub data Attempt {
  props: List<Prop>,
  steps: List<Step>,
  goals: List<Goal> = [],
  answers: List<Answer> = [],
}

pub fn nine_at_once() -> Attempt {
  Attempt {
    props: [glass_of(4), glass_of(7)],
    steps: [
      step(:now, [:flip(0), :flip(1)]),
      when_out(0, [:flip(0)]),
      when_out(1, [:flip(1)]),
      when_out(0, [:flip(1)]),
      when_out(1),
    ],
    goals: [:time(whole(9), :forbidden)],
    answers: [:time(0, 4)],
  }
}

pub fn two_fuses() -> Attempt {
  Attempt {
    props: [uneven_candle(60), uneven_candle(60)],
    steps: [
      step(:now, [:light(0, :top), :light(0, :bottom), :light(1, :top)]),
      when_out(0, [:light(1, :bottom)]),
      when_out(1),
    ],
    goals: [:time(whole(45), :allowed), :time(whole(15), :allowed)],
    answers: [:time(0, 2), :time(1, 2)],
  }
}

pub fn candle_relay() -> Attempt {
  Attempt {
    props: [uneven_candle(12), uneven_candle(12), glass_of(4)],
    steps: [
      step(:now, [:light(0, :top), :flip(2)]),
      when_out(2, [:light(1, :top), :snuff(0, :top)]),
      when_out(1, [:light(0, :top)]),
    ],
  }
}

pub fn four_pints() -> Attempt {
  pour = Action.pour(1, 0, :empty_or_full)
  Attempt {
    props: [jug_of(3), jug_of(5)],
    steps: [step(:now, [:fill(1), pour, :drain(0), pour, :fill(1), pour]), step(:now, [:drain(1)])],
    goals: [:water(whole(4))],
    answers: [:water(0, 1)],
  }
}

pub fn topped_up() -> Attempt {
  Attempt {
    props: [jug_of(5, water: 5, leak: whole(1)), glass_of(2)],
    steps: [step(:now, [:fill(0), :flip(1)]), when_out(1, [:fill(0)]), when_out(0, [:drain(0)])],
    goals: [:time(whole(7), :allowed)],
    answers: [:time(0, 2)],
  }
}

pub fn verdict_on(attempt: Attempt, rules: HouseRules = HouseRules {}) -> Verdict {
  Attempt { props, steps, goals, answers } = attempt
  judge(Puzzle { props, goals, rules }, Letter { steps, answers })
}

// What a verdict says, apart from its timeline.
pub type Outcome = refused(Size, Size?, Fault) | missed(List<Miss>, Tally) | solved(Tally)

// Judges the attempt, and checks that the timeline is the one that `play` gives.
pub fn outcome(attempt: Attempt, rules: HouseRules = HouseRules {}) -> Outcome {
  match verdict_on(attempt, rules) {
    :refused(objection, timeline) => {
      expect timeline == play(attempt.props, attempt.steps[..objection.step])
      :refused(objection.step, objection.action, objection.fault)
    }
    :missed(misses, timeline, tally) => {
      expect timeline == play(attempt.props, attempt.steps)
      :missed(misses, tally)
    }
    :solved(timeline, tally) => {
      expect timeline == play(attempt.props, attempt.steps)
      :solved(tally)
    }
  }
}

pub fn solved(time: Int, flips: Size, matches: Size, tap_water: Int) -> Outcome {
  :solved(Tally { time: whole(time), flips, matches, tap_water: whole(tap_water) })
}

pub fn miss(goal: Size, measure: Measure, is_prepared: Bool = false) -> Miss {
  Miss { goal, measure, has_forbidden_preparation: is_prepared }
}
