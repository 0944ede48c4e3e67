# Hourglasses, Candles and Leaky Jugs

A timing puzzle asks you to measure something with props that don't seem up to it, such as nine
minutes with sandglasses of four and seven. A solution only counts if nobody has to guess. You may
act when a glass runs out or two flames meet, but not when a glass looks about half empty.

This library is for a puzzle columnist, whose Rust program has to check the solutions that readers
send in. It plays out each letter in exact fractions, and says whether it solves the puzzle, misses
a goal, or has a step that can't be accepted.

## Judging a letter

Build the crate from this folder:

```sh
stet release --lib rust hourglass.stet -o dist/rust
```

Then add `stet_hourglass = { path = "dist/rust" }` to the dependencies in your Cargo.toml, with the
path as it is from there. This program sets the puzzle of nine minutes, and judges three letters.

```rust
use stet_hourglass::{Action::Flip, Event::RunsOut, *};

fn main() -> Result<(), Box<dyn std::error::Error>> {
    // Measure nine minutes from the start, with a four and a seven, in at most five flips.
    let minutes = |number| Fraction::new(number, 1);
    let puzzle = Puzzle {
        props: vec![
            Prop::Glass(Glass { duration: minutes(4)? }), // This is prop 0.
            Prop::Glass(Glass { duration: minutes(7)? }), // This is prop 1.
        ],
        goals: vec![Goal::Time(minutes(9)?, Preparation::Forbidden)],
        rules: HouseRules { max_flips: Some(5), ..HouseRules::default() },
    };

    // Each step waits for its cue, and then acts.
    let mut letter = Letter {
        steps: vec![
            Step { cue: Cue::Now, actions: vec![Flip(0), Flip(1)] },
            Step { cue: Cue::On(RunsOut(0)), actions: vec![Flip(0)] },
            Step { cue: Cue::On(RunsOut(1)), actions: vec![Flip(1)] },
            Step { cue: Cue::On(RunsOut(0)), actions: vec![Flip(1)] },
            Step { cue: Cue::On(RunsOut(1)), actions: vec![] },
        ],
        answers: vec![Answer::Time(0, 4)], // The nine minutes run from step 0 to step 4.
    };
    assert_eq!(
        judge(&puzzle, &letter)?.to_string(),
        "solved (time 9, 5 flips, 0 matches, 0 from the tap)"
    );

    // A second reader stops the clock a step too soon.
    letter.answers[0] = Answer::Time(0, 3);
    assert_eq!(
        judge(&puzzle, &letter)?.to_string(),
        "missed (time 9, 5 flips, 0 matches, 0 from the tap): goal 0 measured 8"
    );

    // A third ends by waiting half a minute, which nobody in the room could time.
    letter.steps[4].cue = Cue::After(Fraction::new(1, 2)?);
    assert_eq!(
        judge(&puzzle, &letter)?.to_string(),
        "refused: step 4 relies on guessing: nothing can be seen to happen at time 17/2"
    );
    Ok(())
}
```

`judge` returns one of three verdicts, which you can print or take apart.

| `Verdict` | What it gives |
|-|-|
| `Solved` | It gives the timeline and the tally. |
| `Missed` | It lists each goal that isn't met, with its measure or why it has none that counts, and whether there was forbidden preparation. It also gives the timeline and the tally. |
| `Refused` | It names the first step that's wrong, and the action if one is at fault. It also says why, and gives the timeline of the steps before that one. |

A step is refused if it's a guess, a mistake that can't be done at all, an overflow of a fraction,
or against a house rule.

A `Timeline` has the time of each step, and an entry for the start and for each time that something
was seen, with what was done and what was left. A `Tally` has the last step's time, and the flips,
matches and tap water that were used.

For more examples, hosts/rust is a small program that judges seven letters and prints a column. You
can run it once the crate is built:

```sh
cargo run --manifest-path hosts/rust/Cargo.toml
```

## Props and steps

Props and steps are numbered from 0. Use any one unit of time, and any one of water.

| Prop | Actions | Events |
|-|-|-|
| `Glass` | `Flip`, `LayDown`, `StandUp` | `RunsOut` |
| `Candle`, uneven, or even with any marks | `Light` or `Snuff` either end | `RunsOut`, `FlamesMeet`, `ReachesMark` |
| `Jug`, with any leak and marks | `Fill`, `FillTo`, `Drain`, `DrainTo`, `Pour` | `RunsOut`, `ReachesMark` |

A step waits for its cue, which is `Now` or `On` an event, and then acts. A cue can also be a time
(`At`, `After`) or an amount (`Left`), which is a guess unless it falls at the start or on an event.
A pour is a guess unless it stops with a jug empty, full or at a mark.

An event cues one step at most, so a second wait for a glass that wasn't flipped is a mistake. So is
a wait for an event that has been undone and isn't coming again, as when a glass that has just run
out is flipped and laid down. Emptying a jug is no event, but `Left` with zero is met at once by a
jug that has just been drained or poured out. NOTES.md has this rule in full.

Every time and amount is a `Fraction`, which you make with `Fraction::new`. Rust's `==`, `<`, `cmp`,
`min`, `max` and `sort` go exactly by value, and `later.minus(&earlier)` is the time between two
steps.

## Goals and house rules

A letter has an answer for each goal, in order, and spare answers are ignored.

| Goal | Its answer names | And measures |
|-|-|-|
| `Time` | two steps | the time from the first to the second |
| `Water` | a step and a jug | what the jug holds just after that step's actions |
| `Length` | a step and a candle | the share of the candle's whole length that's left just after that step's actions |

A puzzle may mix the three kinds. If a goal of time has `Preparation::Forbidden`, its answer's first
step has to fall at time 0. Only an even candle can meet a goal of length. An uneven one has no
measure while it's partly burned, and the miss says so.

Equal goals of water ask for that many portions at once, and so do equal goals of length. So "share
8 pints equally" is two goals of water 4, whose answers have to name the same step and different
jugs. The first answer with the right amount sets the step. Goals of time, and unequal goals, are
each judged alone.

`HouseRules` may forbid draining, laying a glass down or snuffing, set a deadline for every step,
and limit the flips, the matches and the water from the tap. A limit may be zero, and may be reached
exactly. NOTES.md says what each action costs.

## Playing steps with no puzzle

`play` takes just the props and a plan, which is a list of steps. It has no goals or house rules. It
returns the timeline, or else a `Refusal` that names the first step that's a `Guess`, a `Mistake` or
an `Overflow`. This plan leaves two pints in a jug of five, by filling a jug of three from it.

```rust
use stet_hourglass::{Action::*, *};

fn main() -> Result<(), Box<dyn std::error::Error>> {
    let pints = |number| Fraction::new(number, 1);
    let props = [pints(3)?, pints(5)?].map(|size| Prop::Jug(Jug::with_defaults(size)));
    let actions = vec![Fill(1), Pour(1, 0, Until::EmptyOrFull)];
    let mut steps = [Step { cue: Cue::Now, actions }];
    assert_eq!(play(&props, &steps)?.entries[0].left[1], Some(pints(2)?));

    // Neither jug has a mark that would show when one pint has been poured.
    steps[0].actions[1] = Pour(1, 0, Until::Moved(pints(1)?));
    let Err(stet::Error::Failed(refusal)) = play(&props, &steps) else { unreachable!() };
    assert_eq!(
        refusal.to_string(),
        "step 0 relies on guessing: nothing shows where to stop pouring"
    );
    Ok(())
}
```

## Limits

**A puzzle can't demand different amounts at once,** since only equal goals are judged together.

**A fraction's numerator and denominator are at most 2^63 - 1.** A step that needs more is refused
as an overflow, and nothing is rounded. The fractions that a step needs aren't all in the timeline,
so a plan with huge numbers can be refused though its timeline would fit. NOTES.md lists them.

**A huge room may be slow,** if it has thousands of marks on one prop, or thousands of events at one
time that each cue a step. The time taken grows with the square of their number.

**Input that makes no sense is turned away,** and nothing is judged or played. `judge` then returns
a `CallError`, and `play` returns an `Error::Call`. This is all that counts as making no sense:

- A prop has a size of zero, or a jug is overfull.
- A jug's mark is above its brim, or a candle's mark isn't between 0 and 1.
- A goal is zero, or a goal of length isn't below 1.
- A fraction isn't just as `Fraction::new` would make it.
- A step number, a prop number or a limit on flips or matches is above 2^56, even in a spare answer.

**A fraction is never negative,** so a call of `minus` whose answer would be is turned away too.

**Don't change a fraction's fields.** The library turns such a fraction away, but Rust's own
comparisons may put it in the wrong order.

**Never print a fraction with a precision.** The crate prints one as Rust does a string, so a
precision cuts it short, and `{:.2}` turns 17/2 into `17`. It's safe to print one plainly or with a
width, as in `{}` or `{:>6}`:

```rust
let time = stet_hourglass::Fraction::new(17, 2).unwrap();
assert_eq!(format!("{time}"), "17/2");
assert_eq!(format!("{time:>6}"), "  17/2");
assert_eq!(format!("{time:2}"), "17/2");
```

## What's proved

What's proved holds for every input, and what's tested has only been tried on some. A plan is sound
if each of its steps can be done without guessing.

A plan that's accepted is proved to be sound. It's only partly proved that a sound plan is never
refused, by `play` or by `judge`. The rest of that is tested.

`play` always ends, and never panics. For any props and steps, if it returns a timeline:

- **It's whole and true.** It starts at 0, its times only go up, and it ends with the last step. It
  has every event that happens, at its true time, and no others. Events at the same time share an
  entry, each entry after the first has one, and each amount that's given is right.
- **Each step falls on its own cue,** at the start or when something is seen. A step on an event
  waits for the next time that it happens, and is only taken at once if it has just happened and
  isn't coming again. A step on an amount is taken as soon as just that much is left. If that's
  nothing, the prop is empty, and at that time has run out, or been drained or poured from.
- **A step finds what it waits for.** One that waits for a prop to run out is only taken when it's
  empty, and one that waits for a jug's mark only when the jug is at it.
- **An event cues one step at most.** No two steps at the same time wait for the same event. `Left`
  with zero counts as a wait for the prop to run out, though it may be repeated for a jug that has
  just been drained or poured from. `Now`, `At`, `After` and amounts above zero may be repeated too.
- **Each action is done at its step's time,** in order, and changes only the props that it names. A
  pour stops where it was told to. If it moves any water, it stops with a jug empty, full or at a
  mark.
- **Nothing comes from nowhere.** A glass keeps its sand, whether it's flipped or running. In a
  pour, one jug gains what the other loses. Otherwise water only comes from the tap, and only goes
  by the drain or a leak. Sand, flames and leaks go at their own steady rates.
- **An uneven candle's length tells nothing.** No step waits for a mark on one, or for any length of
  it but zero. No entry gives its length.

`judge` always ends, and never panics. For any puzzle and letter:

- **It's solved exactly when** `play` accepts its steps, it keeps every house rule, it meets every
  goal exactly, and neither a fill's water nor the running tally overflows. If only the goals fail,
  it's missed, and the goals that it lists are just those that aren't met. Otherwise it's refused,
  at the first step that fails.
- **No puzzle is solved by the length of an uneven candle.** A goal of length is only met when its
  answer names an even candle, and the flames have left exactly that share of it after that step.
- **Nothing is counted twice toward equal goals** of water or length. Any two that are met name the
  same step and different props. An answer that measures the right water or length is only missed
  if an earlier one has met an equal goal at another step, or with the same prop.
- **A puzzle never makes an unsound step acceptable, or changes a timeline.** A letter's timeline is
  the one that `play` gives for its steps, or for those before the one that's refused.
- **The tally is exactly what the letter used.**

Each sum, difference, product and quotient of fractions is exact and in lowest terms, and overflows
only if its answer doesn't fit. `is_below` and `==` compare values, and so does comparing two
fractions' fields in turn, which is how Rust orders them.

This much is proved about accepting a sound plan, for one cue or one action at a time:

- The cue `Now` is never refused.
- A cue that's still to come isn't called a guess or a mistake if an event falls on it, unless it
  goes by an uneven candle's length, or by a mark that its prop doesn't have.
- A wait for an amount above zero that a prop already has takes no time, unless it's an uneven
  candle.
- A wait for nothing to be left of an empty prop takes no time if it has just been drained or poured
  from, or if it has just run out and no step has waited for that yet.
- An action is only called a guess or a mistake if there's no sound way to do it.

"True" and "sound" mean what the files in src/spec/ say. Those also say what a letter uses, when it
keeps the house rules and when it meets a goal. The proofs leave out running out of memory or time.

## What's only tested

- A sound plan is accepted as a whole, even if a step's cue names the present moment by the clock or
  by an event.
- A refusal by `play` names the right step, and one by `judge` names the right action. Each gives
  the right reason.
- The missed goals are in order, and each has the right measure or reason. None gives the length of
  a partly burned uneven candle.
- A step overflows only if one of the fractions that NOTES.md lists doesn't fit.
- The events in an entry are in order, and none is listed twice.
- Refusals, verdicts, events, fractions and the column are worded as they should be.
- The Rust crate and its caller work. That includes turning away input that makes no sense, and
  ordering fractions by their fields in turn.

Random plans are compared with two models. One counts grains and ticks, in a room of seven props.
The other uses fractions of any size, in rooms of up to twelve props of any kinds and sizes, with
steps that may name a missing prop or the wrong kind. Random letters and puzzles are compared with a
plain judge that's built on the second.

`stet prove --thorough` checks the proofs, and `stet test --thorough --scripts` runs the tests,
which include the Rust examples on this page.
