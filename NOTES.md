# Notes

## Open questions
None.

## Rules that must always hold
1. **Nothing is rounded.** Every time and amount is exact, and one that's too large to hold is refused as an overflow. That's the only exception to rules 6 and 9. A step, sound or not, may overflow though its timeline would fit, but only if one of these doesn't fit:
   - The time of its cue, or of the next event.
   - The sand in a bulb, the water in a jug, or the share of a candle that's left or has gone from one end.
   - What a prop loses between two entries.
   - The wait for its cue or for any coming event, even one that the plan never reaches, and how much sand, water or wax goes until then, in all and for each flame.
   - What a pour moves, the space in a jug that it may fill, and the water that it would leave, even if the pour is impossible.
   - In a letter, the water of a fill, or the total from the tap. That's so with or without a limit, and comes before the limit.
2. **Nobody acts on a guess.** Each step happens at the start or at an event that can be seen, and each pour stops at a level that can be seen. Nobody compares two props by eye, or adds a mark.
3. **The timeline is whole.** It has every event up to the last step, in order and at its true time, even one that an action then undoes. Events that happen at the same time are reported together.
4. **An uneven candle's length tells nothing.** No timeline gives it, and it meets no goal of length. A wait for a mark on it, or for any length of it but zero, is a guess, even if it's whole or an event falls at that time.
5. **Nothing comes from nowhere.** A flip keeps the sand, and a pour keeps the water.
6. **A sound plan is accepted by `play`,** and an unsound one is refused at its first bad step.
7. **Fractions compare by value.** No comparison that compiles gives a wrong answer for two fractions that the library made.
8. **An event cues one step at most, and only while its prop shows it.** A step waits for the next time that its event happens. If it won't happen again but has just happened, the step is taken at once, so long as the prop still shows it and no step at this time has waited for it. Otherwise the wait is a mistake.
   - A prop shows that it has run out while it's empty, and a jug shows its mark while it's at that mark, whatever was done to it in between. No action hides a candle's events.
   - Different events that fall together can cue a step each, in any order. Flames meeting and their candle running out are different events.
   - `Left` with zero is a wait for the prop to run out, and uses that event up. `Now`, `At`, `After` and amounts above zero use up nothing.
   - What the solver does is no event, so a jug that's drained hasn't run out. But if a jug is empty, and has been drained or poured from at this time, it meets `Left` with zero at once, however often it's asked, and even if it was already empty.
   - So if a jug leaks dry and is drained at the same time, `On(RunsOut)` and then `Left` with zero is accepted, but the other order is a mistake.
9. **A letter is called solved exactly when** its steps are sound, it keeps every house rule, and it meets every goal exactly.
10. **A puzzle never makes an unsound step acceptable, or changes a timeline.**
11. **The tally is exactly what the letter used.**
12. **No water or stub of candle is counted twice toward equal goals.**

## Other rules

### Props and actions
- A glass starts upright with its sand at the bottom, and a candle starts unlit.
- Flipping a glass that's on its side stands it the other way up.
- A jug leaks from the start, at a steady rate whatever its level. Its drips can't be caught in another jug.
- A candle's mark is a share of its whole length, from the top. It's reached once, by the first flame to get there.
- There's always a tap, a drain and a match, and a glass may be laid on its side, unless a puzzle's house rules say otherwise.
- Actions take no time. One that changes nothing is allowed, such as lighting a lit end or pouring from an empty jug. Lighting a spent candle is a mistake.

### House rules and the tally
- Within a letter's step, the cue is judged first, then the deadline, then each action in turn: by `play`'s rules, and then by the house rules. Steps after the last answer are judged too.
- Every flip counts. Any other action that changes nothing costs nothing, and breaks no house rule. Laying down a glass that has run out does change something.
- A fill takes from the tap just what it adds. Draining to a mark is draining. Leaks and pours between jugs are neither tap nor drain, and nothing is refunded.
- Lighting an unlit end takes a match, unless some candle is alight just then, or a match has already been struck at this time, by any step. A candle that has just run out isn't alight.

### Goals and answers
- A puzzle that can't be solved, such as one that asks for water with no jug, isn't turned away. No letter solves it.
- A length counts whichever ends the candle burned from. It may still be alight, and needn't have a mark there.
- An uneven candle measures 1 until it has burned at all, and 0 once it's gone.
- An answer's steps are in order by their numbers, even if they fall at the same time. Naming one step twice measures 0.
- Once an equal goal has been met, an answer with the right amount is missed if it names another step, even one at the same time, or else if its prop has already been counted. An answer that's missed sets no step and uses up no prop.
- Where an answer has several faults, the first of these is given: it's missing, it's of the wrong kind, it names no such step, it names no such jug or candle, its candle is uneven and partly burned, its steps are in the wrong order, or its time is too large to hold. A prop that isn't a jug is no such jug, and one that isn't a candle is no such candle.
- Forbidden preparation is reported whenever an answer names two steps in order and the first is after time 0, even if the time between them is wrong or too large to hold.
