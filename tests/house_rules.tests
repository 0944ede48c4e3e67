import ./helpers { glass_of, jug_of, step, uneven_candle, when_out, whole }
import ./letters {
  Attempt, Outcome, candle_relay, four_pints, nine_at_once, outcome, solved, topped_up, two_fuses,
}
import /src/fraction { Fraction, zero }
import /src/house_rules { HouseRules }
import /src/plan { Step }
import /src/verdict { HouseRule }

fn breaks(rule: HouseRule, step: Size, action: Size?) -> Outcome {
  :refused(step, action, :house_rule(rule))
}

test "the flips and the deadline may be reached, but not passed" {
  attempt = nine_at_once()
  expect outcome(attempt, HouseRules { max_flips: 5, deadline: whole(9) }) == solved(9, 5, 0, 0)
  expect outcome(attempt, HouseRules { max_flips: 4 }) == breaks(:max_flips(4), 3, 0)
  expect outcome(attempt, HouseRules { deadline: whole(8) }) == breaks(:deadline(whole(8)), 4, none)
}

test "two fuses need one match" {
  expect outcome(two_fuses(), HouseRules { max_matches: 1 }) == solved(45, 0, 1, 0)
  expect outcome(two_fuses(), HouseRules { max_matches: 0 }) == breaks(:max_matches(0), 0, 0)
}

test "the match that's one too many is refused where it's struck" {
  one_match = HouseRules { max_matches: 1 }
  var attempt = candle_relay()
  expect outcome(attempt, one_match) == breaks(:max_matches(1), 2, 0)
  expect outcome(attempt, HouseRules { max_matches: 2 }) == solved(16, 1, 2, 0)
  attempt.steps[1].actions.reverse()
  expect outcome(attempt, one_match) == breaks(:max_matches(1), 1, 1)
  attempt.steps = [step(:now, [:light(0, :top), :snuff(0, :top)]), step(:now, [:light(1, :top)])]
  expect outcome(attempt, one_match) == solved(0, 0, 1, 0)
}

test "four pints need the tap and the drain" {
  expect outcome(four_pints(), HouseRules { max_tap_water: whole(9) })
    == breaks(:max_tap_water(whole(9)), 0, 4)
  expect outcome(four_pints(), HouseRules { forbids_draining: true }) == breaks(:no_draining, 0, 2)
}

test "a leak isn't a drain, and a fill is judged by play's rules before the tap's limit" {
  rules = HouseRules { forbids_draining: true, max_tap_water: whole(2) }
  var attempt = topped_up()
  expect outcome(attempt, rules) == solved(7, 1, 0, 2)
  expect outcome(attempt, HouseRules { ..rules, max_tap_water: Fraction(3, 2) })
    == breaks(:max_tap_water(Fraction(3, 2)), 1, 0)
  attempt.steps[1].actions = [:fill_to(0, whole(4))]
  expect outcome(attempt, HouseRules { ..rules, max_tap_water: zero })
    == :refused(1, 0, :guess(:unmarked_level))
}

fn after_a_start(next: Step) -> Attempt {
  Attempt {
    props: [glass_of(4), glass_of(1), uneven_candle(6)],
    steps: [step(:now, [:flip(0), :flip(1), :snuff(2, :top)]), next],
  }
}

test "the cue is judged first, then the deadline, then each action in turn" {
  rules = HouseRules { forbids_laying_down: true, forbids_snuffing: true }
  attempt = after_a_start(when_out(1, [:lay_down(0), :flip(9)]))
  expect outcome(attempt, rules) == breaks(:no_laying_down, 1, 0)
  expect outcome(after_a_start(when_out(1, [:flip(9), :lay_down(0)])), rules)
    == :refused(1, 0, :mistake(:no_such_prop(9)))

  hurried = HouseRules { ..rules, deadline: Fraction(1, 2) }
  expect outcome(attempt, hurried) == breaks(:deadline(Fraction(1, 2)), 1, none)
  expect outcome(after_a_start(step(:after(Fraction(3, 4)), attempt.steps[1].actions)), hurried)
    == :refused(1, none, :guess(:nothing_to_see(Fraction(3, 4))))
}

const strictest = HouseRules {
  forbids_draining: true,
  forbids_laying_down: true,
  forbids_snuffing: true,
  deadline: zero,
  max_flips: 0,
  max_matches: 0,
  max_tap_water: zero,
}

test "pouring, and whatever changes nothing, is allowed under the strictest rules" {
  props = [glass_of(1), uneven_candle(1), jug_of(2, water: 2), jug_of(2)]
  idle = step(:now, [:stand_up(0), :snuff(1, :top), :fill(2), :drain_to(2, whole(2)), :drain(3)])
  steps = [idle, step(:now, [:pour(2, 3, :empty_or_full), :fill_to(2, zero)])]
  expect outcome(Attempt { props, steps }, strictest) == solved(0, 0, 0, 0)
}

test "draining to a mark, snuffing a flame and laying down a still glass can each be forbidden" {
  props = [glass_of(1), uneven_candle(1), jug_of(2, water: 2, marks: [1])]
  expect outcome(Attempt { props, steps: [step(:now, [:drain_to(2, whole(1))])] }, strictest)
    == breaks(:no_draining, 0, 0)
  expect outcome(Attempt { props, steps: [step(:now, [:lay_down(0)])] }, strictest)
    == breaks(:no_laying_down, 0, 0)
  steps = [step(:now, [:light(1, :top), :snuff(1, :bottom), :snuff(1, :top)])]
  expect outcome(Attempt { props, steps }, HouseRules { forbids_snuffing: true })
    == breaks(:no_snuffing, 0, 2)
}

test "a total that doesn't fit is an overflow, and not a broken limit" {
  attempt = Attempt {
    props: [jug_of(1 << 62)],
    steps: [step(:now, [:fill(0), :drain(0), :fill(0)])],
  }

  expect outcome(attempt, HouseRules { max_tap_water: whole(1 << 62) }) == :refused(0, 2, :overflow)
}
