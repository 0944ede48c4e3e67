// Judges each answer against its goal, once all of a letter's steps have been read.

import ./fraction { Fraction, equal_values_are_equal, goes_by_grains }
import ./plan { PropId }
import ./portions { Portions }
import ./puzzle { Answer, Goal }
import ./readings { Readings }
import ./spec/meeting_goals { clash, is_met, lists_misses, measures }
import ./verdict { Measure, Miss }

// Returns the goals that aren't met, in order.
pub fn find_misses(goals: [Goal], answers: [Answer], readings: Readings) -> List<Miss> {
  proved require readings.covers_all(answers)
  claim lists_misses(result, goals.size, goals, answers, readings.stops)

  var misses = List<Miss>(), portions = Portions()
  for index, goal in goals {
    invariant lists_misses(misses, index, goals, answers, readings.stops)
    invariant every later_goal: Goal {
      every later: Answer {
        portions.would_count(later_goal, later) == every earlier in 0..min(index, answers.size) {
          if goals[earlier] == later_goal and is_met(earlier, goals, answers, readings.stops) {
            not clash(answers[earlier], later)
          }
        }
      }
    }

    if judge_answer(index, goal, answers, readings, edit portions) is some(miss) {
      misses.push(miss)
    }
  }

  misses
}

// Returns none if the goal is met: it has an answer, which measures its amount and is now counted.
fn judge_answer(
  index: Size,
  goal: Goal,
  answers: [Answer],
  readings: Readings,
  edit portions: Portions,
) -> Miss? {
  answer = answers.get(index)
    else return Miss { goal: index, measure: :no_answer, has_forbidden_preparation: false }

  measure = measure_of(goal, answer, readings)
  has_forbidden_preparation = is_prepared(goal, answer, readings)
  if measure != :amount(goal.amount()) or has_forbidden_preparation {
    return Miss { goal: index, measure, has_forbidden_preparation }
  }

  portions.count(goal, answer) catch reason {
    return Miss { goal: index, measure: reason, has_forbidden_preparation }
  }

  none
}

fn measure_of(goal: Goal, answer: Answer, readings: Readings) -> Measure {
  claim if readings.covers(answer) {
    measures(answer, goal, readings.stops)
      == (result == :amount(goal.amount()) and not is_prepared(goal, answer, readings))
  } by {
    if result is :amount(found) { equal_values_are_equal(found, goal.amount()) }
  }

  match (goal, answer) {
    (:time(_, _), :time(first, second)) => time_between(first, second, readings)
    (:water(_), :water(step, id)) | (:length(_), :length(step, id)) =>
      portion_after(step, id, goal, readings)
    else => :wrong_kind
  }
}

fn time_between(first: Size, second: Size, readings: Readings) -> Measure {
  spec times = readings.step_times

  claim every time: Fraction {
    (result == :amount(time))
      == (first <= second < times.size
        and time.grains() == times[second].grains() - times[first].grains())
  } by {
    if result is :amount(found) { equal_values_are_equal(found, time) }
  }

  start = readings.step_times.get(first) else return :no_such_step(first)
  end = readings.step_times.get(second) else return :no_such_step(second)
  if second < first { return :backward }
  proof goes_by_grains(end, start)
  :amount(end.minus(start) catch _ { return :overflow })
}

// Measures a prop for a goal of water or of length.
fn portion_after(step: Size, id: PropId, goal: Goal, readings: Readings) -> Measure {
  if step >= readings.step_times.size { return :no_such_step(step) }

  match (goal, readings.after(step, id)) {
    (:water(_), some(:water(amount))) | (:length(_), some(:length(amount))) => :amount(amount)
    (:length(_), some(:unknown_length)) => :uneven_candle(id)
    (:length(_), _) => :no_such_candle(id)
    else => :no_such_jug(id)
  }
}

// The goal forbids preparation, and the answer's time begins after the start.
fn is_prepared(goal: Goal, answer: Answer, readings: Readings) -> Bool {
  goal is :time(_, :forbidden)
    and answer is :time(first, second)
    and first <= second < readings.step_times.size
    and not readings.step_times[first].is_zero()
}
