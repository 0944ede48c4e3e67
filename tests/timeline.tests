// What a timeline's entries hold.

import ./helpers { when_out, whole }
import ./rooms { flip_all, glasses, mixed_room, start_all }
import /hourglass { play }
import /src/fraction { Fraction, one, zero }

test "an empty plan has only the start" {
  expect play([], []).entries.map(entry => entry.time) == [zero]
}

test "simultaneous events share an entry, even if no step waits for them" {
  entries = play(glasses, [flip_all, when_out(1)]).entries
  expect entries.map(entry => entry.time) == [zero, whole(4), whole(7)]
  expect entries[1].events == [:runs_out(0), :runs_out(2)]
}

test "steps on simultaneous events share an entry, in either order" {
  entries = play(glasses, [flip_all, when_out(2, [:flip(2)]), when_out(0, [:flip(0)])]).entries
  expect entries.size == 2
  expect entries[1].actions == [:flip(2), :flip(0)]
}

test "an entry says what's left after its actions, but not of an uneven candle" {
  entries = play(mixed_room, [start_all, when_out(0, [:flip(1)])]).entries
  expect entries[0].left == [whole(4), whole(7), one, whole(5), none]
  expect entries[1].left == [zero, whole(4), Fraction(1, 2), whole(3), none]
}
