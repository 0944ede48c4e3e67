// A jug that the solver has emptied can be seen to have nothing left, though that's no event.

import ./helpers { glass_of, jug_of, refusal_of, step, times, when_out, whole }
import /hourglass { play }
import /src/fraction { one, zero }
import /src/plan { Action }

const decant = Action.pour(0, 1, :empty_or_full)
const when_empty = step(:left(0, zero))
const room = [jug_of(3, water: 3), jug_of(5), glass_of(4)]
const start = step(:now, [:flip(2)])

test "pour the jug out, and when it's empty, flip the glass" {
  steps = [start, when_out(2, [decant]), step(:left(0, zero), [:flip(2)]), when_out(2)]
  expect times(room, steps) == "0 4 4 8"
  expect play(room, steps).entries[1].events == [:runs_out(2)]
}

test "a jug that's poured out hasn't run out" {
  steps = [start, when_out(2, [decant]), when_out(0)]
  expect refusal_of(room, steps) == (2, :mistake(:never_comes))
}

test "a jug that was emptied at an earlier time is no cue" {
  steps = [step(:now, [:flip(2), decant]), when_out(2), when_empty]
  expect refusal_of(room, steps) == (2, :mistake(:never_comes))
}

test "any drain or pour will do, however often it's asked, even if the jug was already empty" {
  water = each(0, 3)
  action: Action = each(:drain(0), :drain_to(0, zero), decant, :pour(0, 1, :moved(whole(water))))
  steps = [step(:now, [action]), when_empty, step(:now, [:fill(1)]), when_empty]
  expect times([jug_of(3, water), jug_of(5)], steps) == "0 0 0 0"
}

test "an empty jug that nobody has drained or poured from is no cue" {
  actions: List<Action> = each([], [:drain(1)], [:fill_to(0, zero)], [:pour(1, 0, :empty_or_full)])
  steps = [step(:now, actions), when_empty]
  expect refusal_of([jug_of(3), jug_of(5)], steps) == (1, :mistake(:never_comes))
}

test "a jug that still has water is waited for, if it leaks" {
  props = [jug_of(5, water: 5, leak: one), jug_of(2)]
  expect times(props, [step(:now, [decant]), when_empty]) == "0 3"
  expect times(props, [step(:now, [:drain(0)]), when_empty]) == "0 0"
  expect times(props, [step(:now, [:drain(0), :fill(0)]), when_empty]) == "0 5"
  expect refusal_of(props, [step(:left(1, zero))]) == (0, :mistake(:never_comes))
  expect refusal_of(room, [step(:now, [:drain(0), :fill(0)]), when_empty])
    == (1, :mistake(:never_comes))
}

test "a jug that has run out and is then drained has nothing left, however often it's asked" {
  props = [jug_of(4, water: 4, leak: one, marks: [2])]
  (at_level, at_mark) = (step(:left(0, whole(2))), step(:on(:reaches_mark(0, whole(2)))))
  steps = [at_level, at_mark, at_level, when_out(0, [:fill(0), :drain(0)]), when_empty, when_empty]
  expect times(props, steps) == "2 2 2 4 4 4"
}

test "a wait for a drained jug to be empty still counts as a wait for it to run out" {
  (props, drain) = ([jug_of(4, water: 4, leak: one)], step(:at(whole(4)), [:drain(0)]))
  expect times(props, [drain, when_out(0), when_empty]) == "4 4 4"
  expect refusal_of(props, [drain, when_empty, when_out(0)]) == (2, :mistake(:never_comes))
}
