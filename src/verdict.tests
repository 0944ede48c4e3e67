const half = Fraction(1, 2)

test "each verdict has a text" {
  timeline = Timeline { entries: [], step_times: [] }
  tally = Tally { time: Fraction(9, 1), flips: 5, matches: 1, tap_water: half }
  expect Verdict.solved(timeline, tally).text()
    == "solved (time 9, 5 flips, 1 match, 1/2 from the tap)"

  misses = [
    Miss { goal: 0, measure: :amount(half), has_forbidden_preparation: true },
    Miss { goal: 2, measure: :no_answer, has_forbidden_preparation: false },
  ]
  expect Verdict.missed(misses, timeline, Tally { flips: 1 }).text()
    == "missed (time 0, 1 flip, 0 matches, 0 from the tap): "
      + "goal 0 measured 1/2, after forbidden preparation; goal 2 has no answer"

  objection = Objection { step: 3, action: 0, fault: :house_rule(:max_flips(4)) }
  expect Verdict.refused(objection, timeline).text()
    == "refused: action 0 of step 3 breaks a house rule: at most 4 flips"
}

fn objection_text(fault: Fault) -> Text { Objection { step: 2, action: none, fault }.text() }

test objection_text {
  :guess(:unmarked_level)      => "step 2 relies on guessing: nothing shows where to stop pouring"
  :mistake(:spent_candle(1))   => "step 2 can't be done: prop 1 has burned away"
  :overflow                    => "step 2 needs a fraction that's too large to hold exactly"
  :house_rule(:deadline(half)) => "step 2 breaks a house rule: no step after time 1/2"
}

fn rule_text(rule: HouseRule) -> Text { rule.text() }

test rule_text {
  :no_draining         => "no draining"
  :no_laying_down      => "no laying a glass down"
  :no_snuffing         => "no snuffing"
  :max_flips(1)        => "at most 1 flip"
  :max_matches(0)      => "at most 0 matches"
  :max_tap_water(half) => "at most 1/2 from the tap"
}

fn measure_text(measure: Measure) -> Text { measure.text() }

test measure_text {
  :wrong_kind         => "has the wrong kind of answer"
  :no_such_step(6)    => "names step 6, which the letter doesn't have"
  :no_such_jug(3)     => "names prop 3, but there's no such jug"
  :no_such_candle(3)  => "names prop 3, but there's no such candle"
  :uneven_candle(2)   => "names prop 2, which burns unevenly, so its length isn't known"
  :backward           => "names a later step before an earlier one"
  :overflow           => "measured a time that's too large to hold exactly"
  :another_step(1)    => "names step 1, but an equal goal was met at another step"
  :already_counted(2) => "names prop 2, which is already counted toward an equal goal"
}
