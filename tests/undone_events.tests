// An event that has just happened only cues a step if its prop still shows it.

import ./helpers { even_candle, glass_of, jug_of, refusal_of, step, times, when_out, whole }
import ./letters { Plan, outcome }
import /src/fraction { Fraction, one }
import /src/plan { Action, Step }

const twins = [glass_of(4), glass_of(4)]

// Both glasses run out at 4, when the actions are done.
fn wait_for_twin(actions: [Action]) -> List<Step> {
  [step(:now, [:flip(0), :flip(1)]), when_out(0, actions), when_out(1)]
}

test "a full glass on its side doesn't cue a wait for it to run out" {
  steps = wait_for_twin([:flip(1), :lay_down(1)])
  expect refusal_of(twins, steps) == (2, :mistake(:never_comes))
  expect outcome(Plan { props: twins, steps }) == :refused(2, none, :mistake(:never_comes))
}

test "a glass cues a wait for it to run out if it's running again, or empty" {
  expect times(twins, wait_for_twin([:flip(1)])) == "0 4 8"
  expect times(twins, wait_for_twin([:lay_down(1)])) == "0 4 4"
  expect times(twins, wait_for_twin([:flip(1), :flip(1)])) == "0 4 4"
}

const two = whole(2)
const jug_and_glass = [jug_of(4, water: 4, leak: one, marks: [2]), glass_of(2)]

// The jug reaches its mark at 2, when the actions are done.
fn wait_for_mark(actions: [Action]) -> List<Step> {
  [step(:now, [:flip(1)]), when_out(1, actions), step(:on(:reaches_mark(0, two)))]
}

test "a drained jug doesn't cue a wait for its mark" {
  expect refusal_of(jug_and_glass, wait_for_mark([:drain(0)])) == (2, :mistake(:never_comes))
}

test "a jug cues a wait for its mark if it's at the mark, or above it again" {
  expect times(jug_and_glass, wait_for_mark([])) == "0 2 2"
  expect times(jug_and_glass, wait_for_mark([:drain(0), :fill_to(0, two)])) == "0 2 2"
  expect times(jug_and_glass, wait_for_mark([:fill(0)])) == "0 2 4"
}

test "a snuffed candle still cues a wait for the mark that it has just reached" {
  half = Fraction(1, 2)
  steps = [
    step(:now, [:flip(1), :light(0, :top)]),
    when_out(1, [:snuff(0, :top)]),
    step(:on(:reaches_mark(0, half))),
  ]
  expect times([even_candle(4, [half]), glass_of(2)], steps) == "0 2 2"
}
