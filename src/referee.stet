// Judges one step of a letter: its cue, then the deadline, then each action in turn.

import ./fraction { Overflow, equal_values_are_equal }
import ./house_rules { HouseRules }
import ./ledger { Ledger, deed_is_true, deed_of }
import ./plan { Action, Cue, Step }
import ./refusal { Guess, Mistake }
import ./room { Room }
import ./spec/fair_play {
  allows_earlier_actions, allows_one_more, are_allowed, are_within_limits, is_banned, is_in_time,
}
import ./spec/replay {
  after_action, after_cue, move_of, one_more_action, replay_actions, replay_step,
}
import ./verdict { Fault, Objection }

pub fn judge_step(edit room: Room, edit ledger: Ledger, rules: HouseRules, index: Size, step: Step)
    fails Objection {
  proved require ledger.is_at(room.now(), room.props) and are_allowed(rules, ledger.moves)
  claim if fails Objection(objection) { objection.step == index }
  claim succeeds
    == (replay_step(old room, step) is some(turn)
      and is_in_time(rules, turn.room.now())
      and are_allowed(rules, old ledger.moves + turn.moves))

  claim if succeeds {
    (old room).now().grains() <= room.now().grains()
      and replay_step(old room, step) is some(turn)
      and identical(turn.room, room)
      and ledger.moves == old ledger.moves + turn.moves
      and ledger.is_at(room.now(), room.props)
  }

  judge_cue(edit room, edit ledger, rules, step.cue) catch fault {
    fail Objection { step: index, action: none, fault }
  }

  spec arrived = room
  for at, action in step.actions {
    invariant ledger.is_at(room.now(), room.props) and is_in_time(rules, room.now())
    invariant are_allowed(rules, ledger.moves)
    invariant replay_actions(arrived, step.actions[..at]) is some(turn)
      and identical(turn.room, room)
      and ledger.moves == old ledger.moves + turn.moves

    proof one_more_action(arrived, step.actions, at)
    judge_action(edit room, edit ledger, rules, action) catch fault {
      prove replay_actions(arrived, step.actions[..at]) is some(turn)
        and if after_action(turn.room, action) is some(next) {
          old ledger.moves + (turn.moves + [move_of(action, turn.room, next)])
            == (old ledger.moves + turn.moves) + [move_of(action, turn.room, next)]
        }

      prove if replay_actions(arrived, step.actions[..at + 1]) is some(turn) {
        not are_allowed(rules, old ledger.moves + turn.moves)
      }

      proof allows_earlier_actions(rules, old ledger.moves, arrived, step.actions, at + 1)
      fail Objection { step: index, action: at, fault }
    }
  }
}

fn judge_cue(edit room: Room, edit ledger: Ledger, rules: HouseRules, cue: Cue) fails Fault {
  proved require ledger.is_at(room.now(), room.props) and are_allowed(rules, ledger.moves)
  claim succeeds == (after_cue(old room, cue) is some(next) and is_in_time(rules, next.now()))
  claim if succeeds {
    identical(after_cue(old room, cue), some(room))
      and (old room).now().grains() <= room.now().grains()
      and ledger.moves == old ledger.moves
      and ledger.is_at(room.now(), room.props)
  }

  as_fault(() => room.wait_for(cue))
  proof equal_values_are_equal(room.now(), ledger.tally.time)
  ledger.move_to(room.now(), room.props)
  if rules.limit_passed_by(ledger.tally) is some(rule) { fail :house_rule(rule) }
}

fn judge_action(edit room: Room, edit ledger: Ledger, rules: HouseRules, action: Action)
    fails Fault {
  proved require ledger.is_at(room.now(), room.props) and is_in_time(rules, room.now())
  proved require are_allowed(rules, ledger.moves)
  claim identical(room.setup, old room.setup)
    and identical(room.awaited, old room.awaited)
    and room.entries.size == (old room.entries).size
    and ledger.tally.time == old ledger.tally.time
  claim succeeds
    == (after_action(old room, action) is some(next)
      and are_allowed(rules, old ledger.moves + [move_of(action, old room, next)]))

  claim if succeeds {
    identical(after_action(old room, action), some(room))
      and ledger.moves == old ledger.moves + [move_of(action, old room, room)]
      and ledger.is_at(room.now(), room.props)
  }

  deed = deed_of(action, room.props)
  as_fault(() => room.act(action))
  spec move = move_of(action, old room, room)
  proof deed_is_true(room.now(), action, (old room).props, room.props)
  proof allows_one_more(rules, ledger.moves, move)
  ledger.charge(deed, proof_only(move)) catch _ { fail :overflow }

  prove (rules.ban_on(deed) is none) == not is_banned(rules, move)
  prove (rules.limit_passed_by(ledger.tally) is none) == are_within_limits(rules, ledger.moves)
  broken = rules.ban_on(deed) else rules.limit_passed_by(ledger.tally)
  if broken is some(rule) { fail :house_rule(rule) }
}

fn as_fault(work: fn() fails Guess | Mistake | Overflow) fails Fault {
  work() catch failure {
    match failure {
      Guess(guess) => fail :guess(guess)
      Mistake(mistake) => fail :mistake(mistake)
      Overflow(_) => fail :overflow
    }
  }
}
