// Measures what each answer names, and compares that with its goal.

import ./fraction { Fraction }
import ./plan { PropId }
import ./props { PropState }
import ./puzzle { Answer, Goal }
import ./timeline { time_before }
import ./verdict { Measure, Miss }

// What the answers are measured by. A timeline won't do, since steps at one time share an entry.
pub type Readings {
  // The props that the answers name at each step. Only those are read.
  asked: Map<Size, List<PropId>>,
  pub readonly step_times: List<Fraction> = [],
  // The water just after a step, in a jug.
  water: Map<(Size, PropId), Fraction> = Map(),
}
  claim every j in 0..@step_times.size {
    every i in 0..j { @step_times[i].grains() <= @step_times[j].grains() }
  }

pub fn Readings.new(answers: [Answer]) -> Readings {
  claim result.step_times.size == 0

  var asked = Map<Size, List<PropId>>()
  for answer in answers {
    if answer is :water(step, jug) { asked.get_or_insert(step, []).push(jug) }
  }

  Readings { asked }
}

// Notes the time of the next step, and the props as it leaves them.
pub fn Readings.note(edit self, time: Fraction, props: [PropState]) {
  proved require time_before(@step_times, @step_times.size) <= time.grains()
  claim @step_times == old @step_times + [time]

  step = @step_times.size
  @step_times.push(time)
  for id in @asked.get(step) else return {
    if props.get(id) is some(:jug(jug)) { @water[(step, id)] = jug.water }
  }
}

// Returns the goals that aren't met, in order.
pub fn Readings.misses(self, goals: [Goal], answers: [Answer]) -> List<Miss> {
  var misses = List<Miss>()
  for index, goal in goals {
    measure = if index < answers.size { @measure(goal, answers[index]) } else { :no_answer }
    has_forbidden_preparation = index < answers.size and @is_prepared(goal, answers[index])
    if has_forbidden_preparation or measure != :amount(goal.amount()) {
      misses.push(Miss { goal: index, measure, has_forbidden_preparation })
    }
  }

  misses
}

fn Readings.measure(self, goal: Goal, answer: Answer) -> Measure {
  match answer {
    :time(first, second) if goal is :time(_, _) => @time_between(first, second)
    :water(step, jug) if goal is :water(_) => @water_after(step, jug)
    else => :wrong_kind
  }
}

fn Readings.time_between(self, first: Size, second: Size) -> Measure {
  start = @step_times.get(first) else return :no_such_step(first)
  end = @step_times.get(second) else return :no_such_step(second)
  if second < first { return :backward }
  :amount(end.minus(start) catch _ { return :overflow })
}

fn Readings.water_after(self, step: Size, jug: PropId) -> Measure {
  if step >= @step_times.size { return :no_such_step(step) }
  :amount(@water.get((step, jug)) else return :no_such_jug(jug))
}

// The goal forbids preparation, and the answer's time begins after the start.
fn Readings.is_prepared(self, goal: Goal, answer: Answer) -> Bool {
  goal is :time(_, :forbidden)
    and answer is :time(first, second)
    and first <= second < @step_times.size
    and not @step_times[first].is_zero()
}
