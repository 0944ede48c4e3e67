// Measures what each answer names, and compares that with its goal.

import ./fraction { Fraction, equal_values_are_equal, goes_by_grains }
import ./plan { PropId }
import ./portions { Portions }
import ./props { PropState }
import ./puzzle { Answer, Goal }
import ./spec/entries { time_before }
import ./spec/meeting_goals { clash, is_met, lists_misses, measures }
import ./spec/replay { Stop }
import ./verdict { Measure, Miss }

// What the answers are measured by. A timeline won't do, since steps at one time share an entry.
pub type Readings {
  // The props that the answers name at each step. Only those are read.
  asked: Map<Size, List<PropId>>,
  pub readonly step_times: List<Fraction> = [],
  // What was read just after a step, of a prop.
  taken: Map<(Size, PropId), Reading> = Map(),
  pub readonly stops: ProofOnly<List<Stop>> = proof_only([]),
}
  claim @step_times == @stops.map(stop => stop.time)
  claim every key: (Size, PropId) {
    @taken.get(key)
      == if is_asked(@asked, key.0, key.1) { reading_after(key.0, key.1, @stops) } else { none }
  }
  claim every j in 0..@step_times.size {
    every i in 0..j { @step_times[i].grains() <= @step_times[j].grains() }
  }

type Reading = water(Fraction) | length(Fraction) | unknown_length

// No goal is about a glass. An uneven candle's length is only known while it's whole, or once it's
// gone.
fn reading_of(prop: PropState) -> Reading? {
  match prop {
    :glass(_) => none
    :jug(jug) => :water(jug.water)
    :candle(candle) if candle.is_whole() or candle.is_spent() => :length(candle.wax)
    :candle(candle) => :length(candle.length() else return :unknown_length)
  }
}

spec fn reading_after(step: Size, id: PropId, stops: [Stop]) -> Reading? {
  reading_of(try (try stops.get(step)).props.get(id))
}

spec fn is_asked(asked: Map<Size, List<PropId>>, step: Size, id: PropId) -> Bool {
  asked.get(step) is some(ids) and ids.has(id)
}

spec fn asks_about(asked: Map<Size, List<PropId>>, answer: Answer) -> Bool {
  if answer is :water(step, id) | :length(step, id) { is_asked(asked, step, id) } else { true }
}

pub spec fn Readings.covers(self, answers: [Answer]) -> Bool {
  every answer in answers { asks_about(@asked, answer) }
}

pub fn Readings.new(answers: [Answer]) -> Readings {
  claim result.stops.size == 0 and result.covers(answers)

  var asked = Map<Size, List<PropId>>()
  for at, answer in answers {
    invariant every earlier in answers[..at] { asks_about(asked, earlier) }

    if answer is :water(step, id) | :length(step, id) { asked.get_or_insert(step, []).push(id) }
  }

  Readings { asked }
}

// Notes the time of the next step, and the props as it leaves them.
pub fn Readings.note(edit self, time: Fraction, props: [PropState]) {
  proved require time_before(@step_times, @step_times.size) <= time.grains()
  claim @step_times == old @step_times + [time] and @stops == old @stops + [Stop { time, props }]
  claim identical(@asked, old @asked)

  step = @step_times.size
  if @asked.get(step) is some(ids) {
    for at, id in ids {
      invariant every key: (Size, PropId) {
        @taken.get(key)
          == if key.0 == step and ids[..at].has(key.1) and props.get(key.1) is some(prop) {
            reading_of(prop)
          } else {
            (old @taken).get(key)
          }
      }

      if props.get(id) is some(prop) and reading_of(prop) is some(reading) {
        @taken[(step, id)] = reading
      }
    }
  }

  @step_times.push(time)
  @stops = proof_only(@stops + [Stop { time, props }])
}

// Returns the goals that aren't met, in order.
pub fn Readings.misses(self, goals: [Goal], answers: [Answer]) -> List<Miss> {
  proved require @covers(answers)
  claim lists_misses(result, goals.size, goals, answers, @stops)

  var misses = List<Miss>(), portions = Portions()
  for index, goal in goals {
    invariant lists_misses(misses, index, goals, answers, @stops)
    invariant every later_goal: Goal {
      every later: Answer {
        portions.would_count(later_goal, later) == every earlier in 0..min(index, answers.size) {
          if goals[earlier] == later_goal and is_met(earlier, goals, answers, @stops) {
            not clash(answers[earlier], later)
          }
        }
      }
    }

    var measure = if index < answers.size { @measure(goal, answers[index]) } else { :no_answer }
    if measure == :amount(goal.amount()) { measure = portions.count(goal, answers[index]) }
    has_forbidden_preparation = index < answers.size and @is_prepared(goal, answers[index])
    if has_forbidden_preparation or measure != :amount(goal.amount()) {
      misses.push(Miss { goal: index, measure, has_forbidden_preparation })
    }
  }

  misses
}

fn Readings.measure(self, goal: Goal, answer: Answer) -> Measure {
  claim if asks_about(@asked, answer) {
    measures(answer, goal, @stops)
      == (result == :amount(goal.amount()) and not @is_prepared(goal, answer))
  } by {
    if result is :amount(found) { equal_values_are_equal(found, goal.amount()) }
  }

  match answer {
    :time(first, second) if goal is :time(_, _) => @time_between(first, second)
    :water(step, jug) if goal is :water(_) => @water_after(step, jug)
    :length(step, candle) if goal is :length(_) => @length_after(step, candle)
    else => :wrong_kind
  }
}

fn Readings.time_between(self, first: Size, second: Size) -> Measure {
  claim every time: Fraction {
    (result == :amount(time))
      == (first <= second < @step_times.size
        and time.grains() == @step_times[second].grains() - @step_times[first].grains())
  } by {
    if result is :amount(found) { equal_values_are_equal(found, time) }
  }

  start = @step_times.get(first) else return :no_such_step(first)
  end = @step_times.get(second) else return :no_such_step(second)
  if second < first { return :backward }
  proof goes_by_grains(end, start)
  :amount(end.minus(start) catch _ { return :overflow })
}

fn Readings.water_after(self, step: Size, jug: PropId) -> Measure {
  if step >= @step_times.size { return :no_such_step(step) }
  if @taken.get((step, jug)) is some(:water(water)) { :amount(water) } else { :no_such_jug(jug) }
}

fn Readings.length_after(self, step: Size, candle: PropId) -> Measure {
  if step >= @step_times.size { return :no_such_step(step) }
  match @taken.get((step, candle)) {
    some(:length(share)) => :amount(share)
    some(:unknown_length) => :uneven_candle(candle)
    else => :no_such_candle(candle)
  }
}

// The goal forbids preparation, and the answer's time begins after the start.
fn Readings.is_prepared(self, goal: Goal, answer: Answer) -> Bool {
  goal is :time(_, :forbidden)
    and answer is :time(first, second)
    and first <= second < @step_times.size
    and not @step_times[first].is_zero()
}
