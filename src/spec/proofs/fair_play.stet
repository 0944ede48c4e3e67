// Why a letter that has broken a rule can't mend that by going on.

part of fair_play

import ../../room { Room }
import ../replay { begins_with_its_actions, begins_with_its_steps, replay_actions }

// How each count follows from the one before.
pub proof fn one_more_move(moves: [Move], move: Move) {
  spec all = moves + [move]

  claim flips_in(all) == flips_in(moves) + if move.action is :flip(_) { 1 } else { 0 }
  claim matches_in(all)
    == matches_in(moves) + if needs_match(move) and not has_match(move.time, moves) { 1 } else { 0 }
  claim tap_water_in(all) == tap_water_in(moves) + tap_water_of(move)
  claim can_be_counted(all)
    == (can_be_counted(moves)
      and fits(tap_water_of(move))
      and fits(tap_water_in(all))
      and max(flips_in(all), matches_in(all)) <= Size.largest())
}

pub proof fn allows_one_more(rules: HouseRules, moves: [Move], move: Move) {
  spec all = moves + [move]

  require are_allowed(rules, moves)

  claim are_allowed(rules, all)
    == (are_within_limits(rules, all) and not is_banned(rules, move) and can_be_counted(all))
}

proof fn allows_earlier_moves(rules: HouseRules, earlier: [Move], moves: [Move]) {
  require earlier.is_prefix_of(moves)
  decreases moves.size
  claim if are_allowed(rules, moves) { are_allowed(rules, earlier) }

  if earlier.size < moves.size {
    last = moves.size - 1
    allows_earlier_moves(rules, earlier, moves[..last])
    prove moves[..last] + [moves[last]] == moves
  }
}

pub proof fn allows_earlier_actions(
  rules: HouseRules,
  past: [Move],
  start: Room,
  actions: [plan.Action],
  count: Int,
) {
  require 0 <= count <= actions.size
  claim if replay_actions(start, actions) is some(whole)
      and are_allowed(rules, past + whole.moves) {
    replay_actions(start, actions[..count]) is some(turn) and are_allowed(rules, past + turn.moves)
  }

  begins_with_its_actions(start, actions, count)
  if replay_actions(start, actions) is some(whole)
      and replay_actions(start, actions[..count]) is some(turn) {
    allows_earlier_moves(rules, past + turn.moves, past + whole.moves)
  }
}

pub proof fn earlier_steps_stand(props: [Prop], rules: HouseRules, steps: [Step], count: Int) {
  require 0 <= count <= steps.size
  claim if stands(props, rules, steps) { stands(props, rules, steps[..count]) }

  begins_with_its_steps(props, steps, count)
  if replay(props, steps) is some(whole) and replay(props, steps[..count]) is some(run) {
    allows_earlier_moves(rules, run.moves, whole.moves)
  }
}
