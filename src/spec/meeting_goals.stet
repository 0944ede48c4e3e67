// What it means for an answer to meet its goal. Only claims use this, and it calls none of the code
// that it judges.

import ./replay { Stop }
import ../candle { CandleState }
import ../fraction { Fraction, unit }
import ../plan { PropId }
import ../puzzle { Answer, Goal }
import ../verdict { Miss }

// The misses are just those of the first `count` goals that aren't met.
pub spec fn lists_misses(
  misses: [Miss],
  count: Int,
  goals: [Goal],
  answers: [Answer],
  stops: [Stop],
) -> Bool {
  (every miss in misses {
    miss.goal < count and not is_met(miss.goal, goals, answers, stops)
  })
    and every index in 0..count {
      is_met(index, goals, answers, stops) or any miss in misses { miss.goal == index }
    }
}

// Any two equal goals of water or length that aren't missed are met by different props, after the
// same step. Between two steps, the same water could have been poured from one jug into the other.
pub spec fn counts_nothing_twice(misses: [Miss], goals: [Goal], answers: [Answer]) -> Bool {
  every j in 0..goals.size {
    every i in 0..j {
      are_counted = every miss in misses { miss.goal != i and miss.goal != j }
      if are_counted and goals[i] == goals[j] and goals[j] is not :time(_, _) {
        answers.get(i) is some(:water(step, prop) | :length(step, prop))
          and answers.get(j) is some(:water(other_step, other) | :length(other_step, other))
          and step == other_step
          and prop != other
      }
    }
  }
}

// Goal number `index` has an answer, which measures it exactly, and doesn't clash with one that has
// met an equal goal before it.
pub spec fn is_met(index: Int, goals: [Goal], answers: [Answer], stops: [Stop]) -> Bool {
  opaque

  decreases index

  0 <= index < min(goals.size, answers.size)
    and measures(answers[index], goals[index], stops)
    and every earlier in 0..index {
      if goals[earlier] == goals[index] and is_met(earlier, goals, answers, stops) {
        not clash(answers[earlier], answers[index])
      }
    }
}

// Both answers name a portion, but not two portions at once.
pub spec fn clash(first: Answer, later: Answer) -> Bool {
  first is :water(step, prop) | :length(step, prop)
    and later is :water(later_step, later_prop) | :length(later_step, later_prop)
    and (later_step != step or later_prop == prop)
}

pub spec fn measures(answer: Answer, goal: Goal, stops: [Stop]) -> Bool {
  match goal {
    :time(amount, preparation) => answer is :time(first, second)
      and first <= second < stops.size
      and stops[second].time.grains() - stops[first].time.grains() == amount.grains()
      and (preparation is :allowed or stops[first].time.grains() == 0)
    :water(amount) => answer is :water(step, jug) and held_after(step, jug, stops) == some(amount)
    :length(share) => answer is :length(step, id)
      and candle_after(step, id, stops) is some(candle)
      and candle.burn is :even(_)
      and unit() - candle.top.burned.grains() - candle.bottom.burned.grains() == share.grains()
  }
}

// Returns the water in a jug just after a step, if there are both.
spec fn held_after(step: Size, id: PropId, stops: [Stop]) -> Fraction? {
  if (try stops.get(step)).props.get(id) is some(:jug(jug)) { jug.water } else { none }
}

// Returns a candle as a step leaves it, if there are both.
spec fn candle_after(step: Size, id: PropId, stops: [Stop]) -> CandleState? {
  if (try stops.get(step)).props.get(id) is some(:candle(candle)) { candle } else { none }
}
