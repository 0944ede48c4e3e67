import ./helpers { glass_of, jug_of, refusal_of, step, times, when_out, whole }
import /hourglass { play }
import /src/fraction { Fraction, zero }

test "a leaking jug passes each of its marks once, however they're listed" {
  jug = jug_of(5, water: 5, leak: Fraction(2, 3), marks: [1, 4, 5, 1, 0])
  entries = play([jug], [when_out(0)]).entries
  expect entries.map(entry => "{entry.time}") == ["0", "3/2", "6", "15/2"]
  expect entries[2].events == [:reaches_mark(0, whole(1))]
  expect entries[3].events == [:reaches_mark(0, zero), :runs_out(0)]
}

test "a mark is a cue" {
  props = [jug_of(5, water: 5, leak: whole(2), marks: [2]), glass_of(4)]
  steps = [step(:on(:reaches_mark(0, whole(2))), [:flip(1)]), when_out(1)]
  expect times(props, steps) == "3/2 11/2"
}

test "a mark that isn't there is a guess" {
  prop = each(jug_of(5, water: 5, leak: whole(2), marks: [2]), glass_of(4))
  steps = [step(:on(:reaches_mark(0, whole(3))))]
  expect refusal_of([prop], steps) == (0, :guess(:no_such_mark(0, whole(3))))
}

test "a jug that's sound or dry never runs out" {
  jug = each(jug_of(5, water: 5), jug_of(5, leak: whole(1)))
  expect refusal_of([jug], [when_out(0)]) == (0, :mistake(:never_comes))
}
