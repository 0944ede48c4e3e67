// What a puzzle forbids or limits.

import ./fraction { Fraction }
import ./ledger { Deed }
import ./verdict { HouseRule, Tally }

// Each rule is off unless it's set. A limit may be zero, and may be reached exactly.
pub data HouseRules {
  forbids_draining: Bool = false,
  forbids_laying_down: Bool = false,
  forbids_snuffing: Bool = false,
  // No step may come after this time.
  deadline: Fraction? = none,
  max_flips: Size? = none,
  max_matches: Size? = none,
  max_tap_water: Fraction? = none,
}

// Returns the rule that forbids a deed, if there is one.
pub fn HouseRules.ban_on(self, deed: Deed) -> HouseRule? {
  match deed {
    :draining if @forbids_draining => HouseRule.no_draining
    :laying_down if @forbids_laying_down => HouseRule.no_laying_down
    :snuffing(_) if @forbids_snuffing => HouseRule.no_snuffing
    else => none
  }
}

// Returns a limit that the tally has gone past, if there is one.
pub fn HouseRules.limit_passed_by(self, tally: Tally) -> HouseRule? {
  if @deadline is some(time) and time.is_below(tally.time) { return :deadline(time) }
  if @max_flips is some(limit) and limit < tally.flips { return :max_flips(limit) }
  if @max_matches is some(limit) and limit < tally.matches { return :max_matches(limit) }
  if @max_tap_water is some(limit) and limit.is_below(tally.tap_water) {
    return :max_tap_water(limit)
  }

  none
}
