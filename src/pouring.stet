// Moving water. A pour takes no time, and has to stop where the solver can see that it should.

import ./fraction { Fraction, only_one_has_its_value }
import ./jug { Jug }
import ./plan { Until }
import ./refusal { Guess, Mistake }
import ./spec/effects { is_pour, stops_in_sight }

pub fn fill_to(edit jug: Jug, level: Fraction) {
  claim if succeeds { jug.water == level and stops_in_sight(old jug, level) }

  if level.is_below(jug.water) or jug.capacity.is_below(level) { fail Mistake.out_of_reach }
  if not can_stop_at(jug, level) { fail Guess.unmarked_level }
  jug.water = level
}

pub fn drain_to(edit jug: Jug, level: Fraction) {
  claim if succeeds { jug.water == level and stops_in_sight(old jug, level) }

  if jug.water.is_below(level) { fail Mistake.out_of_reach }
  if not can_stop_at(jug, level) { fail Guess.unmarked_level }
  jug.water = level
}

pub fn pour(edit source: Jug, edit target: Jug, until: Until) {
  // What one jug loses, the other gains.
  claim if succeeds {
    any moved: Fraction {
      source.water.is_difference(old source.water, moved)
        and target.water.is_sum(old target.water, moved)
    }
  }

  // It stops where it was told to, at a level in sight. It's only a guess or a mistake if it can't.
  claim if succeeds { is_pour(until, old source, source, old target, target) }
  claim if fails Guess(_) or fails Mistake(_) {
    every emptier: Jug {
      every fuller: Jug { not is_pour(until, old source, emptier, old target, fuller) }
    }
  }

  amount = amount_to_pour(source, target, until)
  left = gap(amount, source.water)
  level = target.water.plus(amount)
  if target.capacity.is_below(level) { fail Mistake.out_of_reach }

  proof only_one_has_its_value(left)
  proof only_one_has_its_value(level)
  if not can_stop_at(source, left) and not can_stop_at(target, level) { fail Guess.unmarked_level }

  source.water = left
  target.water = level
}

fn amount_to_pour(source: Jug, target: Jug, until: Until) -> Fraction {
  match until {
    :empty_or_full => {
      space = gap(target.water, target.capacity)
      if space.is_below(source.water) { space } else { source.water }
    }
    :source_at(level) => gap(level, source.water)
    :target_at(level) => gap(target.water, level)
    :moved(amount) => amount
  }
}

fn gap(low: Fraction, high: Fraction) -> Fraction {
  if high.is_below(low) { fail Mistake.out_of_reach }
  high.minus(low)
}

// Leaving the level where it is takes no judgment either.
fn can_stop_at(jug: Jug, level: Fraction) -> Bool {
  level.is_zero() or level == jug.capacity or jug.marks.has(level) or level == jug.water
}
