# Notes

## Open questions
- **Is it enough that Rust orders every fraction that the library makes?** The crate's fields are public, so a caller can still write over a fraction's numerator, or forge its `rank`. The library turns such a fraction away, but Rust's own comparisons don't call the library, and can get it wrong. Ruling that out would take a hand-written crate around this one, with its own types.
- **Does a wait for a drained jug to be empty use up its running out?** Yes, since any wait for nothing to be left counts as one for that event. So if a jug leaks dry and is drained at the same time, `On(RunsOut)` and then `Left(jug, 0)` is accepted, but the other order is a mistake.

## Rules that must always hold
1. **Nothing is rounded.** Every time and amount is exact, and one that's too large to hold is refused.
2. **Nobody acts on a guess.** Each step happens at the start or at an event that can be seen, and each pour stops at a level that can be seen.
3. **The timeline is whole.** It has every event up to the last step, in order and at its true time, and events that happen at the same time are reported together.
4. **An uneven candle's length tells nothing.** No step may go by it, and no timeline gives it.
5. **Nothing comes from nowhere.** A flip keeps the sand, and a pour keeps the water.
6. **A sound solution is accepted,** and an unsound one is refused at its first bad step, unless a step overflows.
7. **Fractions compare by value.** No comparison that compiles gives a wrong answer for two fractions that the library made.
8. **An event that happens once cues one step at most.**
9. **A step that waits for nothing to be left is only taken when its prop is empty.**

## Other rules
- A glass starts upright with its sand at the bottom, and a candle starts unlit. A jug leaks from the start.
- A jug leaks at a steady rate, whatever its level, and onto the floor. Its drips can't be caught in another jug.
- There's always a tap, a drain and a match, and a glass may be laid on its side. If a puzzle forbids one of those, the caller has to turn that action away.
- A cue by the clock or by eye, such as "after three minutes" or "when the jug is half full", stands only at the start or if an event falls at exactly that time. The length of an uneven candle is a guess even then.
- Nobody compares two props by eye, or adds a mark. Only an end, a brim or a mark that came with the prop can be recognized.
- Actions take no time, and happen in the order given. Steps at the same time share one entry.
- A step waits for the next time that its event happens. If it won't happen again but has just happened, the step is taken at once, unless an earlier step at this time has waited for that same event. Otherwise its cue has gone by, and that's a mistake.
- Different events that fall together can cue a step each, in any order. Flames meeting and their candle running out are different events. `Now`, `At`, `After` and amounts above zero don't count as waiting for an event.
- What the solver does is no event, so a jug that's drained hasn't "run out". No entry lists that as an event, and it doesn't meet the cue `On(RunsOut)`.
- A step that waits for nothing to be left of a jug is taken at once if the jug is empty, and has been drained or poured from at this time. That holds however often it's asked, and even if the jug was already empty.
- Any other wait for nothing to be left is a wait for the prop to run out, and if it has just done so, it has to be empty still. Waiting for any other amount that the prop already has takes no time.
- A candle's mark is a share of its whole length, from the top. It's reached once, by the first flame to get there.
- An action that changes nothing is allowed, such as lighting a lit end or pouring from an empty jug. Lighting a spent candle is a mistake.
- Flipping a glass that's on its side stands it the other way up.
- A step, sound or not, may be refused as an overflow though its timeline would fit, but only if one of these doesn't fit: the time of its cue or of the next event; the sand in a bulb, the water in a jug, or the share of a candle that's left or has gone from one end; what a prop loses between two entries; the wait for its cue or for any coming event, and how much sand, water or wax goes until then, in all and for each flame; or what a pour moves, and the space in a jug that it may fill.
