// Keeps count of what a letter uses, as it's played.

import ./fraction { Fraction, Overflow }
import ./plan { Action }
import ./props { PropState }
import ./verdict { Tally }

// What an action comes to, as far as a puzzle cares.
pub type Deed =
  // It changes nothing, or it's always free.
  | free
  | flipping
  | laying_down
  | lighting
  | snuffing
  | draining
  // A jug goes from the first level to the second.
  | filling(Fraction, Fraction)

// This goes by the props as they are before the action. It means nothing if that's unsound.
pub fn deed_of(action: Action, props: [PropState]) -> Deed {
  prop = props.get(action.prop()) else return :free
  match action {
    :flip(_) => :flipping
    :lay_down(_) if prop is :glass(glass) and glass.is_upright => :laying_down
    :light(_, end) if prop is :candle(candle) and not candle.is_lit(end) => :lighting
    :snuff(_, end) if prop is :candle(candle) and candle.is_lit(end) => :snuffing
    :fill(_) if prop is :jug(jug) => :filling(jug.water, jug.capacity)
    :fill_to(_, level) if prop is :jug(jug) => :filling(jug.water, level)
    :drain(_) if not prop.is_empty() => :draining
    :drain_to(_, level) if prop is :jug(jug) and level.is_below(jug.water) => :draining
    else => :free
  }
}

pub type Ledger {
  pub readonly tally: Tally = Tally {},
  // How many flames are burning, so that lighting a candle needn't search the room.
  flames: Int = 0,
  // Whether a match has been struck at the tally's time.
  is_match_struck: Bool = false,
}

pub fn Ledger.new() -> Ledger { Ledger {} }

// Moves on to the time of a step, which finds the props like this.
pub fn Ledger.move_to(edit self, time: Fraction, props: [PropState]) {
  if time == @tally.time { return }

  @tally.time = time
  @flames = props.sum(prop => prop.flames())
  @is_match_struck = false
}

pub fn Ledger.charge(edit self, deed: Deed) fails Overflow {
  match deed {
    :free | :laying_down | :draining => {}
    :flipping => @tally.flips = one_more(@tally.flips)
    :lighting => {
      if @flames == 0 and not @is_match_struck {
        @tally.matches = one_more(@tally.matches)
        @is_match_struck = true
      }

      @flames += 1
    }
    :snuffing => @flames -= 1
    :filling(from, to) => @tally.tap_water = @tally.tap_water.plus(to.minus(from))
  }
}

fn one_more(count: Size) -> Size fails Overflow { Size.of(count + 1) else fail Overflow {} }
