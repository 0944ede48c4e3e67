# Notes

## Open questions
None.

## Rules that must always hold
1. **Nothing is rounded.** Every time and amount is exact, and one that's too large to hold is refused.
2. **Nobody acts on a guess.** Each step happens at the start or at an event that can be seen, and each pour stops at a level that can be seen.
3. **The timeline is whole.** It has every event up to the last step, in order and at its true time, and events that happen at the same time are reported together.
4. **An uneven candle's length tells nothing.** No step may go by it, no timeline gives it, and it meets no goal of length.
5. **Nothing comes from nowhere.** A flip keeps the sand, and a pour keeps the water.
6. **A sound solution is accepted by `play`,** and an unsound one is refused at its first bad step, unless a step overflows.
7. **Fractions compare by value.** No comparison that compiles gives a wrong answer for two fractions that the library made.
8. **An event that happens once cues one step at most.**
9. **A step that waits for a prop to run out, or for nothing to be left of it, is only taken when it's empty.** One that waits for a jug's mark is only taken when the jug is at it.
10. **A letter is called solved exactly when** its steps are sound, it keeps every house rule, and it meets every goal exactly, unless something overflows.
11. **A puzzle never makes an unsound step acceptable, or changes a timeline.**
12. **The tally is exactly what the letter used.**
13. **No water or stub of candle is counted twice toward equal goals.**
14. **A step overflows only if a fraction that's listed below doesn't fit.**

## Other rules
- A glass starts upright with its sand at the bottom, and a candle starts unlit. A jug leaks from the start.
- A jug leaks at a steady rate, whatever its level, and onto the floor. Its drips can't be caught in another jug.
- There's always a tap, a drain and a match, and a glass may be laid on its side. Only a puzzle's house rules forbid or limit those, and `play` has none.
- A cue by the clock or by eye, such as "after three minutes" or "when the jug is half full", stands only at the start or if an event falls at exactly that time. The length of an uneven candle is a guess even then.
- Nobody compares two props by eye, or adds a mark. Only an end, a brim or a mark that came with the prop can be recognized.
- Actions take no time, and happen in the order given. Steps at the same time share one entry.
- A step waits for the next time that its event happens. If it won't happen again but has just happened, the step is taken at once, so long as its prop still shows it, and no earlier step at this time has waited for that same event. Otherwise its cue has gone by, and that's a mistake.
- A prop shows that it has run out while it's empty, and a jug shows its mark while it's at that mark, whatever was done to it in between. No action hides a candle's events. The timeline lists an event even if it's no longer shown.
- Different events that fall together can cue a step each, in any order. Flames meeting and their candle running out are different events. `Now`, `At`, `After` and amounts above zero don't count as waiting for an event.
- What the solver does is no event, so a jug that's drained hasn't "run out". No entry lists that as an event, and it doesn't meet the cue `On(RunsOut)`.
- A step that waits for nothing to be left of a jug is taken at once if the jug is empty, and has been drained or poured from at this time. That holds however often it's asked, and even if the jug was already empty.
- Any other wait for nothing to be left is a wait for the prop to run out. Waiting for any other amount that the prop already has takes no time.
- Any wait for nothing to be left uses up the prop's running out. So if a jug leaks dry and is drained at the same time, `On(RunsOut)` and then `Left(jug, 0)` is accepted, but the other order is a mistake.
- A candle's mark is a share of its whole length, from the top. It's reached once, by the first flame to get there.
- An action that changes nothing is allowed, such as lighting a lit end or pouring from an empty jug. Lighting a spent candle is a mistake.
- Flipping a glass that's on its side stands it the other way up.
- A step, sound or not, may be refused as an overflow though its timeline would fit, but only if one of these doesn't fit: the time of its cue or of the next event; the sand in a bulb, the water in a jug, or the share of a candle that's left or has gone from one end; what a prop loses between two entries; the wait for its cue or for any coming event, and how much sand, water or wax goes until then, in all and for each flame; or what a pour moves, and the space in a jug that it may fill. That includes an event that the plan never reaches, and the water that an impossible pour would leave.
- A caller can write over a fraction's fields. The library turns such a fraction away, but Rust's own comparisons may misorder it.
- Within a letter's step, the cue is judged first, then the deadline, then each action in turn: by `play`'s rules, and then by the house rules. Steps after the last answer are judged too.
- Every flip counts. Any other action that changes nothing costs nothing, and breaks no house rule.
- Laying down a glass that has run out changes something, so it breaks a rule against laying down.
- A fill takes from the tap just what it adds. Draining to a mark is draining. Leaks and pours between jugs are neither tap nor drain, and nothing is refunded.
- Lighting an unlit end takes a match, unless some candle is alight just then, or a match has already been struck at this time, by any step. A candle that has just run out isn't alight.
- A letter's fill is also an overflow if its water, or the total from the tap, doesn't fit. That's so with or without a limit, and comes before the limit.
- A puzzle that can't be solved, such as one that asks for water with no jug, is judged as usual, and every letter misses it. Only a bad prop, a bad fraction, a goal of zero or a goal of length that isn't below 1 makes no sense, and is turned away.
- A goal of length is a share of a candle's whole length. Its answer measures the share that's left just after a step's actions, whichever ends it burned from. The candle may still be alight, and needn't have a mark there.
- An uneven candle measures 1 until it has burned at all, and 0 once it's gone. In between, an answer that names it is missed with no measure. Waiting for it to be whole is still a guess.
- Equal goals of water, or of length, ask for that many portions at once. Of their answers that measure the right amount, the first meets its goal. A later one is missed if it names another step, even one at the same time, or else if its prop has already met one of those goals. An answer that's missed sets no step and uses up no prop.
- Where an answer has several faults, the first of these is given: it's missing, it's of the wrong kind, it names no such step, it names no such jug or candle, its candle is uneven and partly burned, its steps are in the wrong order, or its time is too large to hold. A prop that isn't a jug is no such jug, and one that isn't a candle is no such candle.
- An answer's steps are in order by their numbers, even if they fall at the same time. Naming one step twice measures 0.
- Forbidden preparation is reported whenever an answer names two steps in order and the first is after time 0, even if the time between them is wrong or too large to hold.
- A step number, a prop number or a limit on flips or matches that's above 2^56 is turned away, even in a spare answer.
