// Keeps count of what a letter uses, as it's played.

part proofs/ledger

import ./fraction { Fraction, Overflow, equal_values_are_equal, goes_by_grains, zero }
import ./plan { Action, End, PropId }
import ./props { PropState }
import ./spec/fair_play { can_be_counted, counts, has_match, one_more_move }
import ./spec/replay { Move }
import ./verdict { Tally }

// What an action comes to, as far as a puzzle cares.
pub type Deed =
  // It changes nothing, or it's always free.
  | free
  | flipping
  | laying_down
  | lighting(Wick)
  | snuffing(Wick)
  | draining
  | filling(Rise)

// One end of a candle.
pub data Wick { candle: PropId, end: End }

// A jug's water before and after a fill.
pub data Rise { from: Fraction, to: Fraction } where from.is_below(to)

// This goes by the props as they are before the action. It means nothing if that's unsound.
pub fn deed_of(action: Action, props: [PropState]) -> Deed {
  prop = props.get(action.prop()) else return :free
  match action {
    :flip(_) => :flipping
    :lay_down(_) if prop is :glass(glass) and glass.is_upright => :laying_down
    :light(candle, end) if not prop.is_lit(end) => :lighting(Wick { candle, end })
    :snuff(candle, end) if prop.is_lit(end) => :snuffing(Wick { candle, end })
    :fill(_) if prop is :jug(jug) => filling(jug.water, jug.capacity)
    :fill_to(_, level) if prop is :jug(jug) => filling(jug.water, level)
    :drain(_) if not prop.is_empty() => :draining
    :drain_to(_, level) if prop is :jug(jug) and level.is_below(jug.water) => :draining
    else => :free
  }
}

fn filling(from: Fraction, to: Fraction) -> Deed {
  if from.is_below(to) { :filling(Rise { from, to }) } else { :free }
}

pub type Ledger {
  pub readonly tally: Tally = Tally {},
  // The wicks that are burning, so that lighting a candle needn't search the room.
  flames: Set<Wick> = Set(),
  // Whether a match has been struck at the tally's time.
  is_match_struck: Bool = false,
  pub readonly moves: ProofOnly<List<Move>> = proof_only([]),
}
  claim counts(@tally, @moves) and can_be_counted(@moves)
  claim every move in @moves { move.time.grains() <= @tally.time.grains() }
  claim @is_match_struck == has_match(@tally.time, @moves)

pub spec fn Ledger.is_at(self, time: Fraction, props: [PropState]) -> Bool {
  @tally.time == time and are_flames_of(@flames, props)
}

pub fn Ledger.new() -> Ledger { Ledger {} }

// Moves on to the time of a step, which finds the props like this.
pub fn Ledger.move_to(edit self, time: Fraction, props: [PropState]) {
  proved require @tally.time.grains() < time.grains() or @is_at(time, props)
  claim @is_at(time, props) and @moves == old @moves

  if time == @tally.time { return }

  @tally.time = time
  @flames = flames_of(props)
  @is_match_struck = false
}

// Counts an action that has been done. `move` is there for the claims to refer to.
pub fn Ledger.charge(edit self, deed: Deed, move: ProofOnly<Move>) fails Overflow {
  proved require describes(deed, move) and @is_at(move.time, move.before)
  claim succeeds == can_be_counted(old @moves + [move])
  claim if succeeds {
    @moves == old @moves + [move] and @is_at(move.time, move.after)
  }

  proof one_more_move(@moves, move)
  proof is_dark_without_flames(@flames, move.before)
  match deed {
    :free | :laying_down | :draining => {}
    :flipping => @tally.flips = one_more(@tally.flips)
    :lighting(wick) => {
      if @flames.is_empty() and not @is_match_struck {
        @tally.matches = one_more(@tally.matches)
        @is_match_struck = true
      }

      @flames.add(wick)
    }
    :snuffing(wick) => @flames.swap_remove(wick)
    :filling(Rise { from, to }) => {
      proof goes_by_grains(to, from)
      water = to.minus(from)
      proof goes_by_grains(@tally.tap_water, water)
      @tally.tap_water = @tally.tap_water.plus(water)
    }
  }

  // `can_be_counted` needs a fraction that holds the move's tap water. For any deed but a fill,
  // that's zero, which the prover doesn't try unless it's named.
  prove zero.grains() == 0
  @moves = proof_only(@moves + [move])
}

fn one_more(count: Size) -> Size fails Overflow { Size.of(count + 1) else fail Overflow {} }

fn flames_of(props: [PropState]) -> Set<Wick> {
  claim are_flames_of(result, props)

  var flames = Set<Wick>()
  for candle, prop in props {
    invariant are_flames_of(flames, props[..candle])

    if prop.is_lit(:top) { flames.add(Wick { candle, end: :top }) }
    if prop.is_lit(:bottom) { flames.add(Wick { candle, end: :bottom }) }
  }

  flames
}
