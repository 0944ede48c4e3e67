import ./helpers {
  even_candle, glass_of, jug_of, refusal_of, step, times, uneven_candle, when_out, whole,
}
import /hourglass { play }
import /src/fraction { Fraction, one, zero }
import /src/plan { Cue }

const half = Fraction(1, 2)

const props = [
  glass_of(4),
  glass_of(7),
  even_candle(16),
  jug_of(5, water: 5, leak: half),
  uneven_candle(8),
]

const start = step(:now, [:flip(0), :flip(1), :light(2, :top), :light(2, :bottom), :light(4, :top)])

test "an entry says what's left after its actions, but not of an uneven candle" {
  entries = play(props, [start, when_out(0, [:flip(1)])]).entries
  expect entries[0].left == [whole(4), whole(7), one, whole(5), none]
  expect entries[1].left == [zero, whole(4), half, whole(3), none]
}

test "an amount is a cue if an event falls on it" {
  cue: Cue = each(:left(1, whole(3)), :left(2, half), :left(3, whole(3)))
  expect times(props, [start, step(cue), step(cue)]) == "0 4 4"
  expect times(props, [start, step(:left(0, zero)), step(cue)]) == "0 4 4"
}

test "any other amount is a guess" {
  cue: Cue = each(:left(0, whole(2)), :left(2, Fraction(3, 4)), :left(3, whole(4)))
  expect refusal_of(props, [start, step(cue)]) == (1, :guess(:nothing_to_see(whole(2))))
}

test "an amount that's never reached is a mistake" {
  expect refusal_of(props, [start, step(:left(0, whole(5)))]) == (1, :mistake(:never_comes))
  expect refusal_of(props, [step(:left(2, half))]) == (0, :mistake(:never_comes))
}

test "half of an uneven candle is a guess, even when a glass runs out at half its time" {
  expect refusal_of(props, [start, step(:left(4, half))]) == (1, :guess(:uneven_candle(4)))
}

test "anyone can see that none of an uneven candle is left" {
  expect times(props, [start, step(:left(4, zero))]) == "0 8"
}

test "a glass that ran out, but now lies full on its side, never has nothing left" {
  cue: Cue = each(:on(:runs_out(0)), :at(whole(4)))
  steps = [start, step(cue, [:flip(0), :lay_down(0)]), step(:left(0, zero))]
  expect play(props, steps[..2]).entries[1].left[0] == whole(4)
  expect refusal_of(props, steps) == (2, :mistake(:never_comes))
}

test "any prop that has just run out, and is still empty, has nothing left for one step" {
  (id, time) = each((0, 4), (2, 8), (3, 10), (4, 8))
  after = step(:left(id, zero))
  expect times(props, [start, step(:at(whole(time))), after]) == "0 {time} {time}"
  expect refusal_of(props, [start, when_out(id), after]) == (2, :mistake(:never_comes))
}

test "a glass that's flipped as it runs out has nothing left when it's next empty" {
  after = step(:left(0, zero))
  expect times(props, [start, when_out(0, [:flip(0)]), after]) == "0 4 8"
  expect times(props, [start, step(:at(whole(4)), [:flip(0), :flip(0)]), after]) == "0 4 4"
  expect refusal_of(props, [start, when_out(0, [:flip(0), :flip(0)]), after])
    == (2, :mistake(:never_comes))
}

test "all of an unlit candle is a cue at the start, unless it burns unevenly" {
  steps = [step(:left(0, one))]
  expect refusal_of([uneven_candle(12)], steps) == (0, :guess(:uneven_candle(0)))
  expect times([even_candle(12)], steps) == "0"
}
