import ./helpers { glass_of, refusal_of, step, times, when_out, whole }
import /hourglass { play }
import /src/fraction { Fraction, zero }

const props = [glass_of(4), glass_of(7), glass_of(4)]
const start = step(:now, [:flip(0), :flip(1), :flip(2)])

test "an empty plan has only the start" {
  expect play([], []).entries.map(entry => entry.time) == [zero]
}

test "simultaneous events share an entry, even if no step waits for them" {
  entries = play(props, [start, when_out(1)]).entries
  expect entries.map(entry => entry.time) == [zero, whole(4), whole(7)]
  expect entries[1].events == [:runs_out(0), :runs_out(2)]
}

test "steps on simultaneous events share an entry, in either order" {
  entries = play(props, [start, when_out(2, [:flip(2)]), when_out(0, [:flip(0)])]).entries
  expect entries.size == 2
  expect entries[1].actions == [:flip(2), :flip(0)]
}

test "an event that's on its way again is waited for" {
  expect times(props, [start, when_out(0, [:flip(2)]), when_out(2)]) == "0 4 8"
}

test "a cue that has gone by is a mistake" {
  late = step(each(:on(:runs_out(0)), :at(whole(4))))
  expect refusal_of(props, [start, when_out(1), late]) == (2, :mistake(:never_comes))
}

test "a time on the clock is accepted if an event falls on it" {
  steps = [start, step(:at(zero)), step(:at(whole(4))), step(:after(whole(3))), step(:after(zero))]
  expect times(props, steps) == "0 0 4 7 7"
}

test "any other time is a guess, and the first guess is the one that's reported" {
  time = each(Fraction(3_999_999_999, 1_000_000_000), whole(5), whole(8))
  steps = [start, step(:at(time), [:flip(9)]), step(:at(whole(99)))]
  expect refusal_of(props, steps) == (1, :guess(:nothing_to_see(time)))
}

test "a prop that isn't there is a mistake" {
  stray = each(when_out(3), step(:now, [:flip(3)]))
  expect refusal_of(props, [stray]) == (0, :mistake(:no_such_prop(3)))
}

test "a time that's too large is refused" {
  longest = [glass_of(Int.max_value())]
  steps = [step(:now, [:flip(0)]), when_out(0, [:flip(0)]), when_out(0)]
  expect times(longest, steps[..2]) == "0 {Int.max_value()}"
  expect refusal_of(longest, steps) == (2, :overflow)
}
