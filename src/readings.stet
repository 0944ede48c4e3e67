// Records the time of each step of a letter, and what's in the props that its answers name.

import ./fraction { Fraction }
import ./plan { PropId }
import ./props { PropState }
import ./puzzle { Answer }
import ./spec/entries { time_before }
import ./spec/replay { Stop }

// What the answers are measured by. A timeline won't do, since steps at one time share an entry.
pub type Readings {
  // The props that the answers name at each step. Only those are read.
  asked: Map<Size, List<PropId>>,
  pub readonly step_times: List<Fraction> = [],
  // What was read just after a step, of a prop.
  taken: Map<(Size, PropId), Reading> = Map(),
  pub readonly stops: ProofOnly<List<Stop>> = proof_only([]),
}
  claim @step_times == @stops.map(stop => stop.time)
  claim every key: (Size, PropId) {
    @taken.get(key)
      == if is_asked(@asked, key.0, key.1) { reading_after(key.0, key.1, @stops) } else { none }
  }
  claim every j in 0..@step_times.size {
    every i in 0..j { @step_times[i].grains() <= @step_times[j].grains() }
  }

pub type Reading = water(Fraction) | length(Fraction) | unknown_length

// No goal is about a glass. An uneven candle's length is only known while it's whole, or once it's
// gone.
fn reading_of(prop: PropState) -> Reading? {
  match prop {
    :glass(_) => none
    :jug(jug) => :water(jug.water)
    :candle(candle) if candle.is_whole() or candle.is_spent() => :length(candle.wax)
    :candle(candle) => :length(candle.length() else return :unknown_length)
  }
}

spec fn reading_after(step: Size, id: PropId, stops: [Stop]) -> Reading? {
  reading_of(try (try stops.get(step)).props.get(id))
}

spec fn is_asked(asked: Map<Size, List<PropId>>, step: Size, id: PropId) -> Bool {
  asked.get(step) is some(ids) and ids.has(id)
}

spec fn asks_about(asked: Map<Size, List<PropId>>, answer: Answer) -> Bool {
  if answer is :water(step, id) | :length(step, id) { is_asked(asked, step, id) } else { true }
}

// The answer names no prop, or one that's read at its step.
pub spec fn Readings.covers(self, answer: Answer) -> Bool { asks_about(@asked, answer) }

pub spec fn Readings.covers_all(self, answers: [Answer]) -> Bool {
  every answer in answers { asks_about(@asked, answer) }
}

pub fn Readings.new(answers: [Answer]) -> Readings {
  claim result.stops.size == 0 and result.covers_all(answers)

  var asked = Map<Size, List<PropId>>()
  for at, answer in answers {
    invariant every earlier in answers[..at] { asks_about(asked, earlier) }

    if answer is :water(step, id) | :length(step, id) { asked.get_or_insert(step, []).push(id) }
  }

  Readings { asked }
}

// Notes the time of the next step, and the props as it leaves them.
pub fn Readings.note(edit self, time: Fraction, props: [PropState]) {
  proved require time_before(@step_times, @step_times.size) <= time.grains()
  claim @step_times == old @step_times + [time] and @stops == old @stops + [Stop { time, props }]
  claim identical(@asked, old @asked)

  step = @step_times.size
  if @asked.get(step) is some(ids) {
    for at, id in ids {
      invariant every key: (Size, PropId) {
        @taken.get(key)
          == if key.0 == step and ids[..at].has(key.1) and props.get(key.1) is some(prop) {
            reading_of(prop)
          } else {
            (old @taken).get(key)
          }
      }

      if props.get(id) is some(prop) and reading_of(prop) is some(reading) {
        @taken[(step, id)] = reading
      }
    }
  }

  @step_times.push(time)
  @stops = proof_only(@stops + [Stop { time, props }])
}

// Returns what was read of a prop just after a step, if an answer names both and they exist.
pub fn Readings.after(self, step: Size, id: PropId) -> Reading? { @taken.get((step, id)) }
