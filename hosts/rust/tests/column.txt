Nine minutes with two sandglasses
  At 0: flip the four; flip the seven.
  At 4: the four runs out; flip the four.
  At 7: the seven runs out; flip the seven.
  At 8: the four runs out; flip the seven.
  At 9: the seven runs out.
Nine minutes with two uneven candles
  At 0: light the red at the top; light the red at the bottom; light the blue at the top.
  At 6: the flames meet on the red; the red runs out; light the blue at the bottom.
  At 9: the flames meet on the blue; the blue runs out.
Nine minutes with a leaky jug
  At 0: fill the jug; pour the jug into the cup.
  At 9: the jug runs out.
Nine minutes with half an uneven candle
  Sorry, step 1 relies on guessing: prop 0 burns unevenly, so its length doesn't tell the time.
