import ./helpers { even_candle, glass_of, refusal_of, step, times, uneven_candle, when_out }
import /hourglass { play }
import /src/fraction { Fraction }

test "forty-five minutes from two uneven candles of an hour each" {
  steps = [
    step(:now, [:light(0, :top), :light(0, :bottom), :light(1, :top)]),
    step(:on(:flames_meet(0)), [:light(1, :bottom)]),
    when_out(1),
  ]
  expect times([uneven_candle(60), uneven_candle(60)], steps) == "0 30 45"
}

test "when two flames meet, the candle runs out too" {
  steps = [step(:now, [:light(0, :top), :light(0, :bottom)]), when_out(0)]
  expect times([uneven_candle(7)], steps) == "0 7/2"
  expect play([uneven_candle(7)], steps).entries[1].events == [:flames_meet(0), :runs_out(0)]
}

test "an end that's lit twice has one flame, which meets nothing" {
  start = step(:now, [:light(0, :bottom), :light(0, :bottom)])
  expect times([uneven_candle(7)], [start, when_out(0)]) == "0 7"
  steps = [start, step(:on(:flames_meet(0)))]
  expect refusal_of([uneven_candle(7)], steps) == (1, :mistake(:never_comes))
}

test "a snuffed candle keeps the rest of its time" {
  steps = [
    step(:now, [:light(0, :top), :flip(1)]),
    when_out(1, [:snuff(0, :top), :flip(1)]),
    when_out(1, [:light(0, :bottom)]),
    when_out(0),
  ]
  expect times([uneven_candle(10), glass_of(3)], steps) == "0 3 6 13"
}

test "a spent candle can't be lit" {
  steps = [step(:now, [:light(0, :top)]), when_out(0, [:light(0, :bottom)])]
  expect refusal_of([uneven_candle(7)], steps) == (1, :mistake(:spent_candle(0)))
}

test "an action has to suit its prop" {
  expect refusal_of([uneven_candle(7)], [step(:now, [:flip(0)])]) == (0, :mistake(:wrong_kind(0)))
  expect refusal_of([glass_of(7)], [step(:now, [:light(0, :top)])]) == (0, :mistake(:wrong_kind(0)))
}

test "a mark is measured from the top, whichever end burns" {
  third = Fraction(1, 3)
  (props, at_mark) = ([even_candle(10, [third])], step(:on(:reaches_mark(0, third))))
  expect times(props, [step(:now, [:light(0, :top)]), at_mark]) == "0 10/3"
  expect times(props, [step(:now, [:light(0, :bottom)]), at_mark]) == "0 20/3"
}

test "each mark is reached once, by the nearer flame" {
  (quarter, half, three_quarters) = (Fraction(1, 4), Fraction(1, 2), Fraction(3, 4))
  steps = [step(:now, [:light(0, :top), :light(0, :bottom)]), when_out(0)]
  entries = play([even_candle(8, [quarter, half, half, three_quarters])], steps).entries
  expect entries.map(entry => "{entry.time}") == ["0", "2", "4"]
  expect entries[1].events == [:reaches_mark(0, quarter), :reaches_mark(0, three_quarters)]
  expect entries[2].events == [:reaches_mark(0, half), :flames_meet(0), :runs_out(0)]
}

test "a mark on an uneven candle is a guess" {
  steps = [step(:now, [:light(0, :top)]), step(:on(:reaches_mark(0, Fraction(1, 2))))]
  expect refusal_of([uneven_candle(60)], steps) == (1, :guess(:uneven_candle(0)))
}
