# Hourglasses, Candles and Leaky Jugs

A library for Rust programs that plays out timing puzzles in exact fractions.
