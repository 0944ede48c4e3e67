import ./helpers { even_candle, glass_of, jug_of, step, uneven_candle, when_out, whole }
import ./letters { Attempt, four_pints, miss, nine_at_once, outcome, solved, two_fuses }
import /hourglass { play }
import /src/fraction { Fraction, one, zero }
import /src/glass { Glass }
import /src/house_rules { HouseRules }
import /src/puzzle { Answer, Stub }
import /src/verdict { Measure, Miss, Tally }

fn misses_of(attempt: Attempt) -> List<Miss> {
  :missed(misses, _) = outcome(attempt) else panic("it wasn't missed")
  misses
}

test "twelve minutes aren't nine, but still have a tally" {
  var attempt = nine_at_once()
  attempt.steps[3].actions = [:flip(0)]
  attempt.steps[4] = when_out(0)
  expect outcome(attempt)
    == :missed([miss(0, :amount(whole(12)))], Tally { time: whole(12), flips: 5 })
}

fn nine_after_seven() -> Attempt {
  again = when_out(0, [:flip(0)])
  Attempt {
    props: [glass_of(4), glass_of(7)],
    steps: [step(:now, [:flip(0), :flip(1)]), again, when_out(1), again, again, when_out(0)],
    goals: [:time(whole(9), :allowed)],
    answers: [:time(2, 5)],
  }
}

test "a time may begin late, unless preparation is forbidden" {
  expect outcome(nine_after_seven()) == solved(16, 5, 0, 0)
  attempt = Attempt { ..nine_after_seven(), goals: [:time(whole(9), :forbidden)] }
  expect misses_of(attempt) == [miss(0, :amount(whole(9)), is_prepared: true)]
  expect misses_of(Attempt { ..attempt, answers: [:time(1, 5)] })
    == [miss(0, :amount(whole(12)), is_prepared: true)]
  expect misses_of(Attempt { ..attempt, answers: [:time(5, 2)] }) == [miss(0, :backward)]
}

test "a later step at time 0 isn't preparation" {
  attempt = nine_at_once()
  expect outcome(Attempt { ..attempt, steps: [step(:now)] + attempt.steps, answers: [:time(1, 5)] })
    == solved(9, 5, 0, 0)
}

fn measure_of(attempt: Attempt, answers: [Answer]) -> Measure {
  [only] = misses_of(Attempt { ..attempt, answers }) else panic("it has one goal")
  only.measure
}

test "an answer for a time may have no measure" {
  attempt = nine_after_seven()
  expect measure_of(attempt, [:time(5, 2)]) == :backward
  expect measure_of(attempt, [:time(2, 6)]) == :no_such_step(6)
  expect measure_of(attempt, [:time(7, 2)]) == :no_such_step(7)
  expect measure_of(attempt, [:water(2, 0)]) == :wrong_kind
  expect measure_of(attempt, []) == :no_answer
}

test "steps at the same time are in order by their numbers" {
  attempt = Attempt { ..four_pints(), goals: [:time(whole(1), :forbidden)] }
  expect measure_of(attempt, [:time(1, 0)]) == :backward
  expect measure_of(attempt, [:time(0, 1)]) == :amount(zero)
  expect measure_of(attempt, [:time(1, 1)]) == :amount(zero)
}

test "a time that's too large to hold has no measure, though both its ends fit" {
  (early, late) = (Fraction(1, 4_000_000_003), Fraction(1, 4_000_000_001))

  // The second glass brings the time to 1, so that no wait has both denominators.
  rest = Fraction(4_000_000_002, 4_000_000_003)
  attempt = Attempt {
    props: [early, rest, late].map(duration => :glass(Glass { duration })),
    steps: [step(:now, [:flip(0)]), when_out(0, [:flip(1)]), when_out(1, [:flip(2)]), when_out(2)],
    goals: [:time(whole(1), :allowed), :time(whole(1), :forbidden)],
    answers: [:time(1, 3), :time(1, 3)],
  }

  expect misses_of(attempt) == [miss(0, :overflow), miss(1, :overflow, is_prepared: true)]
}

test "each goal has its own answer, and spare ones are ignored" {
  attempt = two_fuses()
  expect misses_of(Attempt { ..attempt, answers: attempt.answers.reversed() })
    == [miss(0, :amount(whole(15))), miss(1, :amount(whole(45)))]
  expect misses_of(Attempt { ..attempt, answers: [:time(0, 2)] }) == [miss(1, :no_answer)]
  expect outcome(Attempt { ..attempt, answers: attempt.answers + [:water(9, 9)] })
    == solved(45, 0, 1, 0)
}

test "water is measured just after its step, whatever later steps do" {
  attempt = four_pints()
  expect outcome(attempt) == solved(0, 0, 0, 10)
  expect play(attempt.props, attempt.steps).entries.map(entry => entry.left[1]) == [some(zero)]
  expect measure_of(attempt, [:water(1, 1)]) == :amount(zero)
}

test "only a jug has water to measure" {
  attempt = Attempt {
    props: [glass_of(1), uneven_candle(1), even_candle(1), jug_of(1)],
    steps: [step(:now, [:flip(0)])],
    goals: [:water(whole(1))],
  }

  id = each(0, 1, 2, 4)
  expect measure_of(attempt, [:water(0, id)]) == :no_such_jug(id)
  expect measure_of(attempt, [:water(1, id)]) == :no_such_step(1)
  expect measure_of(attempt, [:time(0, 0)]) == :wrong_kind
}

test "steps after the last answer are judged too" {
  attempt = nine_at_once()
  expect outcome(Attempt { ..attempt, steps: attempt.steps + [when_out(1)] })
    == :refused(5, none, :mistake(:never_comes))
}

fn quarter_candle() -> Attempt {
  Attempt {
    props: [even_candle(12), glass_of(9)],
    steps: [step(:now, [:light(0, :top), :flip(1)]), when_out(1, [:snuff(0, :top)])],
    goals: [:length(Fraction(1, 4))],
    answers: [:length(1, 0)],
  }
}

test "a quarter of a candle is left, whether or not it's snuffed" {
  attempt = quarter_candle()
  expect outcome(attempt) == solved(9, 1, 1, 0)
  expect outcome(Attempt { ..attempt, steps: [attempt.steps[0], when_out(1)] })
    == solved(9, 1, 1, 0)
  expect misses_of(Attempt { ..attempt, answers: [:length(0, 0)] }) == [miss(0, :amount(one))]
}

test "a length is what both flames have left just after its step, whatever later steps do" {
  attempt = Attempt {
    props: [even_candle(12), glass_of(4)],
    steps: [
      step(:now, [:light(0, :top), :light(0, :bottom), :flip(1)]),
      when_out(1, [:snuff(0, :bottom)]),
      when_out(0),
    ],
    goals: [:length(Fraction(1, 3))],
    answers: [:length(1, 0)],
  }

  expect outcome(attempt) == solved(8, 1, 1, 0)
  expect measure_of(attempt, [:length(2, 0)]) == :amount(zero)
  expect misses_of(Attempt { ..attempt, goals: [:length(Fraction(2, 3))] })
    == [miss(0, :amount(Fraction(1, 3)))]
}

fn all_three_kinds() -> Attempt {
  mark = Fraction(1, 5)
  Attempt {
    props: [even_candle(10, [mark]), jug_of(5, water: 5, leak: one)],
    steps: [step(:now, [:light(0, :top)]), step(:on(:reaches_mark(0, mark)))],
    goals: [:length(Fraction(4, 5)), :water(whole(3)), :time(whole(2), :allowed)],
    answers: [:length(1, 0), :water(1, 1), :time(0, 1)],
  }
}

test "a puzzle may mix goals of all three kinds" {
  expect outcome(all_three_kinds()) == solved(2, 0, 1, 0)
}

test "an answer of one kind is the wrong kind for a goal of another" {
  (first, second) = each((0, 1), (0, 2), (1, 2))
  var attempt = all_three_kinds()
  attempt.answers.swap(first, second)
  expect misses_of(attempt) == [miss(first, :wrong_kind), miss(second, :wrong_kind)]
}

test "a candle's length is never taken for water, or a jug's water for a length" {
  share = Fraction(4, 5)
  attempt = Attempt {
    ..all_three_kinds(),
    props: [even_candle(10, [Fraction(1, 5)]), jug_of(1, water: 1, leak: Fraction(1, 10))],
    goals: [:length(share), :water(share), :water(share), :length(share)],
    answers: [:length(1, 0), :water(1, 1), :water(1, 0), :length(1, 1)],
  }

  expect misses_of(attempt) == [miss(2, :no_such_jug(0)), miss(3, :no_such_candle(1))]
}

test "an answer for a length may have no measure" {
  attempt = quarter_candle()
  expect measure_of(attempt, [:length(1, 1)]) == :no_such_candle(1)
  expect measure_of(attempt, [:length(1, 5)]) == :no_such_candle(5)
  expect measure_of(attempt, [:length(2, 5)]) == :no_such_step(2)
  expect measure_of(attempt, [:water(2, 5)]) == :wrong_kind
  expect measure_of(attempt, []) == :no_answer
}

test "a goal of length excuses no broken house rule, and no guess" {
  attempt = quarter_candle()
  expect outcome(attempt, HouseRules { forbids_snuffing: true })
    == :refused(1, 0, :house_rule(:no_snuffing))

  by_eye = [step(:now, [:light(0, :top)]), step(:left(0, Fraction(1, 4)), [:snuff(0, :top)])]
  expect outcome(Attempt { ..attempt, steps: by_eye })
    == :refused(1, none, :guess(:nothing_to_see(whole(9))))
}

test "a goal of length is above 0 and below 1" {
  expect Stub.of(each(zero, one, Fraction(5, 4))) is none

  largest = Int.max_value()
  expect Stub.of(Fraction(each(1, largest - 1), largest)) is not none
}

test "an uneven candle only has a measure while it's whole, or once it's gone" {
  var attempt = quarter_candle()
  attempt.props[0] = uneven_candle(12)
  attempt.steps += [step(:now, [:light(0, :top)]), when_out(0)]

  // A quarter of its burning time is left at step 1, which needn't be a quarter of its length.
  expect measure_of(attempt, [:length(1, 0)]) == :uneven_candle(0)
  expect measure_of(attempt, [:length(0, 0)]) == :amount(one)
  expect measure_of(attempt, [:length(3, 0)]) == :amount(zero)
  expect measure_of(attempt, [:length(4, 0)]) == :no_such_step(4)
}

test "an uneven candle may time the burning of an even one" {
  attempt = Attempt {
    ..quarter_candle(),
    props: [even_candle(12), uneven_candle(9)],
    steps: [step(:now, [:light(0, :bottom), :light(1, :top)]), when_out(1)],
  }

  expect outcome(attempt) == solved(9, 0, 1, 0)
}
