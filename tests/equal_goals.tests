// Equal goals of water, or of length, ask for that many portions at once.

import ./helpers { even_candle, glass_of, jug_of, step, when_out, whole }
import ./letters { Attempt, miss, outcome, solved }
import /src/fraction { Fraction, one }
import /src/plan { Action, PropId }
import /src/verdict { Tally }

fn pour(from: PropId, into: PropId) -> Action { :pour(from, into, :empty_or_full) }

// Step 0 leaves 1, 4 and 3 in the jugs, and step 1 leaves 4, 4 and 0.
fn eight_pints(goals: [Int], answers: [(Size, PropId)]) -> Attempt {
  Attempt {
    props: [jug_of(8, water: 8), jug_of(5), jug_of(3)],
    steps: [
      step(:now, [pour(0, 1), pour(1, 2), pour(2, 0), pour(1, 2), pour(0, 1), pour(1, 2)]),
      step(:now, [pour(2, 0)]),
    ],
    goals: goals.map(pints => :water(whole(pints))),
    answers: answers.map(((at, jug)) => :water(at, jug)),
  }
}

test "eight pints are shared once two jugs hold 4" {
  expect outcome(eight_pints([4, 4], [(1, 0), (1, 1)])) == solved(0, 0, 0, 0)
}

test "eight pints aren't shared while the jugs hold 1, 4 and 3" {
  attempt = eight_pints([4, 4], [(0, 1), (0, 1)])
  expect outcome(each(attempt, Attempt { ..attempt, steps: attempt.steps[..1] }))
    == :missed([miss(1, :already_counted(1))], Tally {})
}

test "a portion at another step is missed for that, whichever jug it's in" {
  expect outcome(eight_pints([4, 4], [(0, 1), (1, each(0, 1))]))
    == :missed([miss(1, :another_step(1))], Tally {})
}

test "an answer that's missed neither sets the step nor uses up its jug" {
  expect outcome(eight_pints([4, 4], [(0, 0), (1, 1)]))
    == :missed([miss(0, :amount(one))], Tally {})
  expect outcome(eight_pints([4, 4, 4], [(1, 0), (0, 1), (1, 1)]))
    == :missed([miss(1, :another_step(0))], Tally {})
}

test "a later answer with the wrong amount is missed for that" {
  expect outcome(eight_pints([4, 4], [(1, 0), (0, 0)]))
    == :missed([miss(1, :amount(one))], Tally {})
}

test "unequal goals are judged alone" {
  expect outcome(eight_pints([4, 1], [(1, 0), (0, 0)])) == solved(0, 0, 0, 0)
}

const quarter = Fraction(1, 4)

test "equal lengths take a candle each, but equal times may share an answer" {
  var attempt = Attempt {
    props: [even_candle(12), even_candle(12), glass_of(9)],
    steps: [step(:now, [:light(0, :top), :light(1, :top), :flip(2)]), when_out(2)],
    goals: [
      :length(quarter),
      :length(quarter),
      :time(whole(9), :allowed),
      :time(whole(9), :allowed),
    ],
    answers: [:length(1, 0), :length(1, 1), :time(0, 1), :time(0, 1)],
  }

  expect outcome(attempt) == solved(9, 1, 1, 0)
  attempt.answers[1] = :length(1, 0)
  expect outcome(attempt)
    == :missed([miss(1, :already_counted(0))], Tally { time: whole(9), flips: 1, matches: 1 })
}

test "a goal of water isn't equal to a goal of length" {
  attempt = Attempt {
    props: [even_candle(12), jug_of(1, water: 1, leak: quarter), glass_of(3), glass_of(9)],
    steps: [step(:now, [:light(0, :top), :flip(2), :flip(3)]), when_out(2), when_out(3)],
    goals: [:water(quarter), :length(quarter)],
    answers: [:water(1, 1), :length(2, 0)],
  }

  expect outcome(attempt) == solved(9, 2, 1, 0)
}
