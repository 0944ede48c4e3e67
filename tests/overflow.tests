import ./helpers {
  even_candle, glass_of, jug_of, refusal_of, step, times, uneven_candle, when_out, whole,
}
import ./letters { Attempt, outcome }
import /src/fraction { Fraction, one }
import /src/glass { Glass }
import /src/jug { Jug }
import /src/plan { End }
import /src/props { Prop }
import /src/refusal { Reason }
import /src/verdict { Tally }

// Each of these fits, but their difference doesn't.
const small = Fraction(1, 4_000_000_001)
const smaller = Fraction(1, 4_000_000_003)

test "a level that never comes is a mistake, however awkward the gap to it" {
  jug = Prop.jug(Jug { capacity: whole(1), water: small })
  expect refusal_of([jug], [step(:left(0, smaller))]) == (0, :mistake(:never_comes))
}

test "a pour that would spill is an overflow, if the water that it would leave doesn't fit" {
  (water, amount, reason) = each(
    (small, smaller, Reason.overflow),
    (Fraction(1, 3), Fraction(1, 5), Reason.mistake(:out_of_reach)),
  )
  props = [:jug(Jug { capacity: one, water }), jug_of(1, water: 1)]
  expect refusal_of(props, [step(:now, [:pour(0, 1, :moved(amount))])]) == (0, reason)
}

test "the way from an unlit end to a mark needn't fit" {
  props = [even_candle(1, [small]), :glass(Glass { duration: smaller })]
  steps = [
    step(:now, [:light(0, :top), :flip(1)]),
    when_out(1, [:snuff(0, :top), :light(0, :bottom), :flip(1)]),
    when_out(1),
  ]
  expect times(props, steps) == "0 1/4000000003 2/4000000003"
}

test "the way from the farther of two flames to a mark needn't fit" {
  (mark, far, near) = each((small, End.bottom, End.top), (one.minus(small), End.top, End.bottom))
  props = [even_candle(1, [mark]), :glass(Glass { duration: smaller })]
  steps = [
    step(:now, [:light(0, far), :flip(1)]),
    when_out(1, [:light(0, near), :flip(1)]),
    when_out(1),
  ]
  expect times(props, steps) == "0 1/4000000003 2/4000000003"

  time = smaller.plus(smaller)
  attempt = Attempt { props, steps, goals: [:time(time, :forbidden)], answers: [:time(0, 2)] }
  expect outcome(attempt) == :solved(Tally { time, flips: 2, matches: 1 })
}

test "the wait for a later event has to fit, but only once time has to pass" {
  ages = 1 << 40
  props = [Prop.jug(Jug { capacity: whole(ages), water: whole(ages), leak: Fraction(1, ages) })]
  expect times(props, [step(:now)]) == "0"
  steps = [step(:now, [:flip(1)]), when_out(1)]
  expect refusal_of(props + [glass_of(ages)], steps) == (1, :overflow)
}

test "two flames take their wax together, so what one alone would leave needn't fit" {
  instant = Fraction(15, 800_000_000_000_000_002)
  props = [uneven_candle(15), glass_of(5), glass_of(3), :glass(Glass { duration: instant })]
  steps = [
    step(:now, [:light(0, :top), :flip(1)]),
    when_out(1, [:snuff(0, :top), :light(0, :bottom), :flip(2)]),
    when_out(2, [:light(0, :top), :flip(3)]),
    when_out(3),
  ]
  expect times(props, steps) == "0 5 8 6400000000000000031/800000000000000002"
}

test "a time that's too large is refused" {
  longest = [glass_of(Int.max_value())]
  steps = [step(:now, [:flip(0)]), when_out(0, [:flip(0)]), when_out(0)]
  expect times(longest, steps[..2]) == "0 {Int.max_value()}"
  expect refusal_of(longest, steps) == (2, :overflow)
}
