# Reviews

## 2027-01-08, at a38382d

Two small bugs. No letter was wrongly called solved or missed, and no timeline or tally was wrong.

### What was tried

All of it went through the released crate, from a Rust caller.

- 120,000 random puzzles and letters, against a new model in exact fractions. They had up to five
  props and ten steps, with ties, repeated marks, every cue and action, limits that are just met or
  just passed, and goals of all three kinds built from known answers. Every verdict and its text
  agreed, as did the times, events and amounts from both `play` and `judge`.
- 30,000 more, with numbers up to 2^63 - 1. Of those, 1,494 reported an overflow and weren't
  compared. The rest agreed.
- Goals of length at 0, 1, 5/4 and just below 1. An uneven candle whole, partly burned and gone.
  Bad fractions, prop numbers around 2^56, and eight threads at once.
- Letters of 200,000 steps, with as many pours or missed goals, which took under a second each.

### Bugs

1. **A fraction that's printed with a precision comes out as another number.**
   - Input: flip a glass of 17/2, wait for it to run out, and print that step's time with
     `format!("{time:.2}")`, as a typesetter might.
   - Right: `17/2`, since every time is exact. Rust's own integers ignore a precision.
   - Seen: `17`, with no warning. Likewise `{:.3}` prints 1/12 as `1/1`, and `{:.1}` prints 45 as
     `4`. A plain `{}` or a width is fine, and the small caller uses no precision.

2. **A sound plan is refused as an overflow, though every fraction that NOTES.md lists fits.** No
   reader is likely to send these numbers.
   - Input: with p = 4,000,000,001 and q = 4,000,000,003, an even candle of 1 with a mark at 1/p,
     and a glass of 1/q. Now, light the bottom and flip the glass; when the glass runs out, light
     the top and flip it; wait for it to run out again.
   - Right: the times 0, 1/q and 2/q. After step 1, the next event is the glass, at 2/q. The mark
     is 1/p away, in which each flame takes 1/p, and the flames meet after (q - 1)/2q.
   - Seen: "step 2 needs a fraction that's too large to hold exactly", from both `play` and
     `judge`. It's accepted without the mark, or if step 1 also snuffs the bottom.

### For the owner to decide

- **Should a goal of length with no even candle be turned away?** With an uneven candle of 12, a
  glass of 9 and a goal of 1/4, no letter can win. The miss says why, but nothing tells the
  columnist that her puzzle is at fault. This is the open question in NOTES.md.
- **Should an event that's never reached be able to overflow?** "Flip the glass of 9 and wait" is
  refused if the room also has a full jug of 2 that leaks 1/2^62. NOTES.md allows that.
- **Should a fraction's fields be writable?** Set the numerator of 1/2 to 9, and Rust's `<` still
  says that it's below 1. The library's own calls turn it away, as NOTES.md says.
- **Do huge rooms matter?** Time grows with the square of a burning or leaking prop's marks, and of
  the events that fall together if each cues a step. A candle takes 0.2 s with 1,000 marks, and 29 s
  with 10,000. A wait for each of 50,000 equal glasses takes 3 s, and for 200,000 it takes 55 s.

## 2027-01-08, at 91b42da

No new bug. The code hasn't changed since the review above, so its two bugs are still open.

### What was tried

All of it went through the released crate, and was chosen because that review left it out.

- **Overflows.** 100,000 plans with huge numbers, against a new exact model that notes when a
  fraction on NOTES.md's list doesn't fit. Of the 34,874 that overflowed, 798 were spilling pours
  (see below), and the rest had such a fraction. The other plans agreed on each step's time or kind
  of refusal. None of 5,000 plans of 60 steps overflowed with whole sizes and leaks up to 12.
- **Changes that shouldn't matter.** 200,000 random letters kept their verdicts, timelines and
  tallies with other units of time and water, the props in reverse and the candles upside down.
  The crate's `borrowed` calls gave the same answers. Each accepted timeline, read back as a letter,
  gave itself again, and any step that was made a millionth late was a guess.
- **Known answers.** A search through `play` found just the right times for one to four uneven
  candles that are never snuffed, and just the right amounts for every pair of jugs up to 25.
- **The host.** Memory didn't grow over those 200,000 letters, or over 20,000 short threads. Tight
  memory limits and tiny stacks gave an error or the right answer, and later calls were unharmed.

### For the owner to decide

- **Should one jug be able to meet two goals?** Take the classic "share 8 pints equally": a full jug
  of 8, empty jugs of 5 and 3, no tap or drain, and two goals of water 4. Pour 0 into 1, 1 into 2,
  2 into 0, 1 into 2, 0 into 1 and 1 into 2, and give jug 1 as both answers. It's solved, though the
  jugs hold 1, 4 and 3. Each goal is judged alone, so a puzzle can't ask for two different jugs, or
  for two amounts at once. README.md doesn't warn of that.
- **Should a full glass on its side cue a wait for it to run out?** Flip two glasses of 4. When
  glass 0 runs out, flip glass 1 and lay it down. Then wait for `On(RunsOut(1))`. A reader who forgot
  to stand it up would wait forever, but the times are 0, 4 and 4, since no step had waited for that
  event. NOTES.md allows it. It's a mistake with `Left(1, 0)`, or if step 1 waits for glass 1.
- **Is it a guess that an uneven candle is whole?** `Left(0, 1)` as the first cue, before the candle
  is lit, is refused as a guess. Yet a goal of length measures 1 there, "since anyone can see" that.
- **Should a pour that would spill be an overflow?** Take two jugs of 1. One holds 1/4,000,000,001,
  and the other is full. Pouring 1/4,000,000,003 into the full one is an overflow, and not a mistake.
  Only the water that the impossible pour would leave doesn't fit, and NOTES.md doesn't say whether
  that counts. The step is refused either way.
- **Is this the wording that you want?** A tally groups the digits of counts but not of amounts, as
  in "time 1000, 1,000 flips". The small caller says that a candle "reaches 1/5" at its mark, when
  4/5 is left. A limit of `usize::MAX` flips is turned away as "-1 isn't a Size".
