# Notes

## Open questions
- **May a reader word a step by the clock, or by eye?** "After three minutes" and "when the jug is half full" are accepted if an event falls at exactly that time, since the solver could watch for that instead. Otherwise they're guesses. The length of an uneven candle is a guess even then.
- **How does a jug leak?** At a steady rate, whatever its level, and onto the floor. Its drips can't be caught in another jug.
- **Can a solver compare two props by eye,** such as two candles of the same height? No. Only an end, a brim or a mark that came with the prop can be recognized, and a solver can't add marks.
- **Is there always a tap, a drain and a match?** Yes, and a glass may be laid on its side. If a puzzle forbids one of those, the caller has to turn that action away.

## Rules that must always hold
1. **Nothing is rounded.** Every time and amount is exact, and one that's too large to hold is refused.
2. **Nobody acts on a guess.** Each step happens at the start or at an event that can be seen, and each pour stops at a level that can be seen.
3. **The timeline is whole.** It has every event up to the last step, in order and at its true time, and events that happen at the same time are reported together.
4. **An uneven candle's length tells nothing.** No step may go by it, and no timeline gives it.
5. **Nothing comes from nowhere.** A flip keeps the sand, and a pour keeps the water.
6. **A sound solution is accepted,** and an unsound one is refused at its first bad step.
