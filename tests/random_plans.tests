// Random plans in a room of seven props, whose sizes the model can count in ticks.

import random { Rng }
import ./comparison { Comparison }
import ./helpers { even_candle, glass_of, jug_of, step, uneven_candle, whole }
import ./model { Model }
import /src/fraction { Fraction }
import /src/plan { Action, Cue, End, Until }
import /src/props { Prop }

// Props 0 and 1 are glasses, 2 and 3 are candles, and 4 to 6 are jugs.
fn random_props(edit rng: Rng) -> List<Prop> {
  leak = Fraction(2, 3)
  [
    glass_of(1 + rng.below(4)),
    glass_of(1 + rng.below(7)),
    uneven_candle(1 + rng.below(9)),
    even_candle(1 + rng.below(9), [Fraction(2, 3), Fraction(1, 3)]),
    jug_of(5, water: rng.below(6), leak, marks: [2, 4]),
    jug_of(3, water: rng.below(4), leak),
    jug_of(4, water: rng.below(5), marks: [1]),
  ]
}

fn random_cue(edit rng: Rng) -> Cue {
  id = rng.below(7)
  amount = Fraction(rng.below(5), if id is 2 | 3 { 3 } else { 1 })
  match rng.below(10) {
    0 => :now
    1 => :at(Fraction(rng.below(30), 2))
    2 => :after(Fraction(rng.below(8), 2))
    3 | 4 => :left(id, amount)
    5 => :on(:flames_meet(id))
    6 | 7 => :on(:reaches_mark(id, amount))
    else => :on(:runs_out(id))
  }
}

fn random_action(edit rng: Rng) -> Action {
  (glass, candle, jug) = (rng.below(2), 2 + rng.below(2), 4 + rng.below(3))
  (end, level) = (End.all[rng.below(2)], whole(rng.below(6)))
  stops: [Until; 3] = [:source_at(level), :target_at(level), :moved(level)]
  match rng.below(14) {
    0..=2 => :flip(glass)
    3 => :lay_down(glass)
    4 => :stand_up(glass)
    5 | 6 => :light(candle, end)
    7 => :snuff(candle, end)
    8 => :fill(jug)
    9 => :fill_to(jug, level)
    10 => :drain(jug)
    11 => :drain_to(jug, level)
    12 => :pour(jug, 4 + rng.below(3), :empty_or_full)
    else => :pour(jug, 4 + rng.below(3), stops[rng.below(3)])
  }
}

test "every verdict and timeline agrees with the model" (seed: u64) {
  var rng = random.new(seed)
  props = random_props(edit rng)
  var comparison = Comparison { props, model: Model(props) }
  for _ in 0..50 {
    cue = random_cue(edit rng)
    comparison.try_step(step(cue, List.filled_by(rng.below(5), _ => random_action(edit rng))))
  }
}
