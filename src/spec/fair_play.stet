// What a letter has used, and whether it keeps the house rules. Only claims use this, and it calls
// none of the code that it judges.

part proofs/fair_play

import ./effects { water_in }
import ./replay { Move, replay }
import ../fraction { Fraction, fits }
import ../house_rules { HouseRules }
import ../plan { Step }
import ../props { Prop, PropState }
import ../verdict { Tally }

// The steps are sound and keep every house rule, and nothing overflows.
pub spec fn stands(props: [Prop], rules: HouseRules, steps: [Step]) -> Bool {
  replay(props, steps) is some(run)
    and (every stop in run.stops { is_in_time(rules, stop.time) })
    and are_allowed(rules, run.moves)
}

pub spec fn is_in_time(rules: HouseRules, time: Fraction) -> Bool {
  if rules.deadline is some(deadline) { time.grains() <= deadline.grains() } else { true }
}

pub spec fn are_allowed(rules: HouseRules, moves: [Move]) -> Bool {
  opaque

  are_within_limits(rules, moves)
    and (every move in moves { not is_banned(rules, move) })
    and can_be_counted(moves)
}

pub spec fn are_within_limits(rules: HouseRules, moves: [Move]) -> Bool {
  if rules.max_flips is some(limit) and flips_in(moves) > limit { return false }
  if rules.max_matches is some(limit) and matches_in(moves) > limit { return false }
  if rules.max_tap_water is some(limit) { tap_water_in(moves) <= limit.grains() } else { true }
}

pub spec fn is_banned(rules: HouseRules, move: Move) -> Bool {
  move.before != move.after and match move.action {
    :drain(_) | :drain_to(_, _) => rules.forbids_draining
    :lay_down(_) => rules.forbids_laying_down
    :snuff(_, _) => rules.forbids_snuffing
    else => false
  }
}

pub spec fn counts(tally: Tally, moves: [Move]) -> Bool {
  tally.flips == flips_in(moves)
    and tally.matches == matches_in(moves)
    and tally.tap_water.grains() == tap_water_in(moves)
}

pub spec fn flips_in(moves: [Move]) -> Int { moves.count(move => move.action is :flip(_)) }

// There's one for each time at which something is lit with no flame in the room.
pub spec fn matches_in(moves: [Move]) -> Int {
  last = moves.last() else return 0
  earlier = moves[..moves.size - 1]
  matches_in(earlier) + if needs_match(last) and not has_match(last.time, earlier) { 1 } else { 0 }
}

pub spec fn needs_match(move: Move) -> Bool { move.action is :light(_, _) and is_dark(move.before) }

pub spec fn has_match(time: Fraction, moves: [Move]) -> Bool {
  any move in moves { move.time == time and needs_match(move) }
}

pub spec fn is_dark(props: [PropState]) -> Bool {
  every prop in props {
    not (prop is :candle(candle) and (candle.top.is_lit or candle.bottom.is_lit))
  }
}

pub spec fn tap_water_in(moves: [Move]) -> Int { moves.sum(tap_water_of) }

pub spec fn tap_water_of(move: Move) -> Int {
  is_fill = move.action is :fill(_) | :fill_to(_, _)
  if is_fill { move.after.sum(water_in) - move.before.sum(water_in) } else { 0 }
}

// Each fill's water fits, and so does each total on the way.
pub spec fn can_be_counted(moves: [Move]) -> Bool {
  last = moves.last() else return true
  can_be_counted(moves[..moves.size - 1])
    and fits(tap_water_of(last))
    and fits(tap_water_in(moves))
    and max(flips_in(moves), matches_in(moves)) <= Size.largest()
}
