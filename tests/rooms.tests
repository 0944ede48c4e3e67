// The rooms that several tests play in, each with a step that sets its props going.

import ./helpers { even_candle, glass_of, jug_of, step, uneven_candle }
import /src/fraction { Fraction }

pub const glasses = [glass_of(4), glass_of(7), glass_of(4)]
pub const flip_all = step(:now, [:flip(0), :flip(1), :flip(2)])

pub const mixed_room = [
  glass_of(4),
  glass_of(7),
  even_candle(16),
  jug_of(5, water: 5, leak: Fraction(1, 2)),
  uneven_candle(8),
]

pub const start_all =
  step(:now, [:flip(0), :flip(1), :light(2, :top), :light(2, :bottom), :light(4, :top)])
