// An event that happens once cues one step at most.

import ./helpers { glass_of, jug_of, refusal_of, step, times, uneven_candle, when_out, whole }
import /src/fraction { one, zero }
import /src/plan { Cue }

const waits_for_glass: [Cue; 2] = [:on(:runs_out(0)), :left(0, zero)]

test "a second wait for a glass is a mistake, unless it's running again" {
  (first, second) = (each(waits_for_glass), each(waits_for_glass))
  (props, start) = ([glass_of(4)], step(:now, [:flip(0)]))
  stopped = each(step(first), step(first, [:flip(0), :lay_down(0)]))
  expect refusal_of(props, [start, stopped, step(second)]) == (2, :mistake(:never_comes))
  expect times(props, [start, step(first, [:flip(0)]), step(second)]) == "0 4 8"
}

test "two glasses that run out together cue a step each, and no more" {
  props = [glass_of(4), glass_of(4)]
  steps = [step(:now, [:flip(0), :flip(1)]), when_out(1), when_out(0), step(:now)]
  expect times(props, steps) == "0 4 4 4"
  expect refusal_of(props, steps + [when_out(1)]) == (4, :mistake(:never_comes))
}

test "a time isn't a wait for an event, and flames meeting isn't running out" {
  (props, meet) = ([uneven_candle(12)], step(:on(:flames_meet(0))))
  steps = [
    step(:now, [:light(0, :top), :light(0, :bottom)]),
    step(:at(whole(6))),
    meet,
    when_out(0),
  ]
  expect times(props, steps) == "0 6 6 6"
  expect refusal_of(props, steps + [meet]) == (4, :mistake(:never_comes))
}

test "a mark cues one step, but an amount above zero cues any number" {
  props = [jug_of(4, water: 4, leak: one, marks: [2])]
  (at_level, at_mark) = (step(:left(0, whole(2))), step(:on(:reaches_mark(0, whole(2)))))
  steps = [at_level, at_mark, at_level, when_out(0)]
  expect times(props, steps) == "2 2 2 4"
  expect refusal_of(props, [at_level, at_mark, at_mark]) == (2, :mistake(:never_comes))
  expect refusal_of(props, steps + [step(:left(0, zero))]) == (4, :mistake(:never_comes))
}

test "an event that happens again cues another step, though the clock got there first" {
  steps = [step(:now, [:flip(0)]), when_out(0, [:flip(0)]), step(:after(whole(4))), when_out(0)]
  expect times([glass_of(4)], steps) == "0 4 8 8"
}
