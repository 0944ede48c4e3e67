// Plays out timing puzzles with sandglasses, candles and leaky jugs, in exact fractions.

import ./src/fraction

pub type Fraction = fraction.Fraction
