import ./helpers { glass_of, jug_of, step, uneven_candle, when_out, whole }
import ./letters {
  Attempt, candle_relay, four_pints, nine_at_once, outcome, solved, topped_up, two_fuses,
  verdict_on,
}
import /hourglass { play }
import /src/fraction { Fraction }
import /src/jug { Jug }

test "a letter with no steps has used nothing" {
  expect outcome(Attempt { props: [jug_of(1 << 62)], steps: [] }) == solved(0, 0, 0, 0)
}

test "every flip counts, even two that undo each other" {
  expect outcome(nine_at_once()) == solved(9, 5, 0, 0)
  steps = [step(:now, [:flip(0), :flip(0)])]
  expect outcome(Attempt { props: [glass_of(1)], steps }) == solved(0, 2, 0, 0)
}

test "a tally groups the digits of its counts, but not of its time" {
  again = List.filled(999, when_out(0, [:flip(0)]))
  attempt = Attempt {
    props: [glass_of(1)],
    steps: [step(:now, [:flip(0)])] + again + [when_out(0)],
    goals: [:time(whole(1000), :allowed)],
    answers: [:time(0, 1000)],
  }

  expect verdict_on(attempt).text() == "solved (time 1000, 1,000 flips, 0 matches, 0 from the tap)"
}

test "a candle that's alight gives a light, but not one that has just run out" {
  expect outcome(two_fuses()) == solved(45, 0, 1, 0)
  expect outcome(candle_relay()) == solved(16, 1, 2, 0)
}

test "one match lasts for all the steps at its time" {
  steps = [step(:now, [:light(0, :top), :snuff(0, :top)]), step(:now, [:light(1, :top)])]
  expect outcome(Attempt { ..candle_relay(), steps }) == solved(0, 0, 1, 0)
}

test "a light that was taken from a candle doesn't last as a match does" {
  var attempt = candle_relay()
  attempt.steps[1].actions += [:snuff(1, :top), :light(1, :top)]
  expect outcome(attempt) == solved(16, 1, 3, 0)
}

test "lighting a lit end and snuffing an unlit one leave the flames as they were" {
  var attempt = candle_relay()
  attempt.steps[1].actions = [:light(0, :top), :snuff(0, :top), :light(1, :top)]
  expect outcome(attempt) == solved(16, 1, 3, 0)
  attempt.steps[1].actions = [:snuff(0, :bottom), :light(1, :top)]
  expect outcome(Attempt { ..attempt, steps: attempt.steps[..2] }) == solved(4, 1, 1, 0)
}

test "a fill takes just what it adds, and nothing is refunded" {
  expect outcome(four_pints()) == solved(0, 0, 0, 10)
  expect outcome(topped_up()) == solved(7, 1, 0, 2)
  steps = [step(:now, [:fill_to(0, whole(4)), :drain_to(0, whole(2)), :fill_to(0, whole(4))])]
  expect outcome(Attempt { props: [jug_of(5, water: 1, marks: [2, 4])], steps })
    == solved(0, 0, 0, 5)
}

test "a total that doesn't fit is an overflow, though play accepts it" {
  attempt = Attempt {
    props: [jug_of(1 << 62)],
    steps: [step(:now, [:fill(0), :drain(0), :fill(0)])],
  }

  expect outcome(attempt) == :refused(0, 2, :overflow)
  expect play(attempt.props, attempt.steps).step_times.size == 1
}

test "a fill whose own water doesn't fit is an overflow" {
  jug = Jug { capacity: Fraction(1, 4_000_000_001), water: Fraction(1, 4_000_000_003) }
  attempt = Attempt { props: [:jug(jug)], steps: [step(:now, [:fill(0)])] }
  expect outcome(attempt) == :refused(0, 0, :overflow)
}

test "an unsound step is refused at its cue, or at the action that's at fault" {
  props = [glass_of(4), uneven_candle(6)]
  start = step(:now, [:flip(0)])
  expect outcome(Attempt { props, steps: [start, step(:after(whole(3)), [:flip(9)])] })
    == :refused(1, none, :guess(:nothing_to_see(whole(3))))
  expect outcome(Attempt { props, steps: [start, when_out(0, [:flip(0), :flip(1), :flip(9)])] })
    == :refused(1, 1, :mistake(:wrong_kind(1)))
}
