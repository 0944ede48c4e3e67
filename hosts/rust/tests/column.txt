Nine minutes with two sandglasses, in five flips
  At 0: flip the four; flip the seven.
  At 4: the four runs out; flip the four.
  At 7: the seven runs out; flip the seven.
  At 8: the four runs out; flip the seven.
  At 9: the seven runs out.
  Verdict: solved (time 9, 5 flips, 0 matches, 0 from the tap).
Another try at the same puzzle
  At 0: flip the four; flip the seven.
  At 4: the four runs out; flip the four.
  At 7: the seven runs out; flip the seven.
  At 8: the four runs out; flip the four.
  At 12: the four runs out.
  Verdict: missed (time 12, 5 flips, 0 matches, 0 from the tap): goal 0 measured 12.
Nine minutes with two uneven candles, and one match
  At 0: light the red at the top; light the red at the bottom; light the blue at the top.
  At 6: the flames meet on the red; the red runs out; light the blue at the bottom.
  At 9: the flames meet on the blue; the blue runs out.
  Verdict: solved (time 9, 0 flips, 1 match, 0 from the tap).
Nine minutes with a leaky jug
  At 0: fill the jug; pour the jug into the cup.
  At 9: the jug runs out.
  Verdict: solved (time 9, 0 flips, 0 matches, 8 from the tap).
Nine minutes with half an uneven candle
  At 0: light the candle at the top.
  Verdict: refused: step 1 relies on guessing: prop 0 burns unevenly, so its length doesn't tell the time.
Four pints with two jugs, and nine from the tap
  At 0: fill the five; pour the five into the three; drain the three; pour the five into the three.
  Verdict: refused: action 0 of step 1 breaks a house rule: at most 9 from the tap.
A quarter of a candle, with a sandglass
  At 0: light the candle at the top; flip the nine.
  At 9: the nine runs out; snuff the candle at the top.
  Verdict: solved (time 9, 1 flip, 1 match, 0 from the tap).
