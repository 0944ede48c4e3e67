# Hourglasses, Candles and Leaky Jugs

A library for Rust programs that checks solutions to timing puzzles. Give `play` the props and a
reader's steps. It returns an exact timeline, or the first step that relies on guessing. Give
`judge` a puzzle and a reader's letter, and it also checks the goals and the house rules.

## Using it

Build the crate, and add `stet_hourglass = { path = "dist/rust" }` to your dependencies:

```sh
stet release --lib rust hourglass.stet -o dist/rust
```

```rust
use stet_hourglass::{play, stet, Action::Flip, Cue, Event::RunsOut, Fraction, Glass, Prop, Step};

fn main() -> Result<(), Box<dyn std::error::Error>> {
    let props = [
        Prop::Glass(Glass { duration: Fraction::new(4, 1)? }),
        Prop::Glass(Glass { duration: Fraction::new(7, 1)? }),
    ];
    let mut steps = [
        Step { cue: Cue::Now, actions: vec![Flip(0), Flip(1)] },
        Step { cue: Cue::On(RunsOut(0)), actions: vec![Flip(0)] },
        Step { cue: Cue::On(RunsOut(1)), actions: vec![Flip(1)] },
        Step { cue: Cue::On(RunsOut(0)), actions: vec![Flip(1)] },
        Step { cue: Cue::On(RunsOut(1)), actions: vec![] },
    ];
    assert_eq!(play(&props, &steps)?.step_times[4], Fraction::new(9, 1)?);

    steps[4].cue = Cue::After(Fraction::new(1, 2)?);
    let Err(stet::Error::Failed(refusal)) = play(&props, &steps) else { unreachable!() };
    assert_eq!(
        refusal.to_string(),
        "step 4 relies on guessing: nothing can be seen to happen at time 17/2"
    );
    Ok(())
}
```

hosts/rust is a small caller, which judges seven letters and prints a column:

```sh
cargo run --manifest-path hosts/rust/Cargo.toml
```

## Props and steps

Props and steps are numbered from 0. Use any one unit of time, and any one of water.

| Prop | Actions | Events |
|-|-|-|
| `Glass` | `Flip`, `LayDown`, `StandUp` | `RunsOut` |
| `Candle`, uneven, or even with any marks | `Light` or `Snuff` either end | `RunsOut`, `FlamesMeet`, `ReachesMark` |
| `Jug`, with any leak and marks | `Fill`, `FillTo`, `Drain`, `DrainTo`, `Pour` | `RunsOut`, `ReachesMark` |

A step waits for its cue, which is `Now` or `On` an event, and then acts. A cue can also be a time
(`At`, `After`) or an amount (`Left`), which is a guess unless it falls at the start or on an event.
A pour is a guess unless it stops with a jug empty, full or at a mark.

An event cues one step at most, so a second wait for a glass that wasn't flipped is a mistake. So is
a wait for an event that has been undone and isn't coming again, as when a glass that has just run
out is flipped and laid down. Emptying a jug is no event, but `Left` with zero is met at once by a
jug that has just been drained or poured out.

A `Timeline` has the time of each step, and an entry for the start and for each time that something
was seen, with what was done and what was left. A `Refusal` names a step, and says whether it's a
`Guess`, a `Mistake` that can't be done at all, or an `Overflow` of a 64-bit fraction. A prop that
makes no sense, such as an overfull jug, is an `Error::Call`, and nothing is played.

A room may be slow if it has thousands of marks on one prop, or thousands of events at one time that
each cue a step. The time taken grows with the square of their number.

Make a fraction with `Fraction::new`, and don't change its fields. Rust's `==`, `<`, `cmp`, `min`,
`max` and `sort` go exactly by value, and `later.minus(&earlier)` is the time between two steps.

**Never print a fraction with a precision.** The crate prints one as Rust does a string, so a
precision cuts it short, and `{:.2}` turns 17/2 into `17`. It's safe to print one plainly or with a
width, as in `{}` or `{:>6}`:

```rust
let time = stet_hourglass::Fraction::new(17, 2).unwrap();
assert_eq!(format!("{time}"), "17/2");
assert_eq!(format!("{time:>6}"), "  17/2");
assert_eq!(format!("{time:2}"), "17/2");
```

## Judging a letter

```rust
use stet_hourglass::{Action::*, *};

fn main() -> Result<(), Box<dyn std::error::Error>> {
    let pints = |number| Fraction::new(number, 1);
    let mut puzzle = Puzzle {
        props: vec![
            Prop::Jug(Jug::with_defaults(pints(3)?)),
            Prop::Jug(Jug::with_defaults(pints(5)?)),
        ],
        goals: vec![Goal::Water(pints(2)?)],
        rules: HouseRules { forbids_draining: true, ..HouseRules::default() },
    };
    let actions = vec![Fill(1), Pour(1, 0, Until::EmptyOrFull)];
    let letter = Letter {
        steps: vec![Step { cue: Cue::Now, actions }],
        answers: vec![Answer::Water(0, 1)], // Jug 1, just after step 0.
    };
    assert_eq!(
        judge(&puzzle, &letter)?.to_string(),
        "solved (time 0, 0 flips, 0 matches, 5 from the tap)"
    );

    puzzle.rules.max_tap_water = Some(pints(4)?);
    assert_eq!(
        judge(&puzzle, &letter)?.to_string(),
        "refused: action 0 of step 0 breaks a house rule: at most 4 from the tap"
    );
    Ok(())
}
```

A letter has an answer for each goal, in order, and spare answers are ignored.

| Goal | Its answer names | And measures |
|-|-|-|
| `Time` | two steps | From the first to the second. With `Preparation::Forbidden`, the first has to fall at time 0. |
| `Water` | a step and a jug | What the jug holds just after that step's actions. |
| `Length` | a step and a candle | The share of the candle's whole length that's left just after that step's actions. |

A puzzle may mix the three kinds. A goal of length is above 0 and below 1, and only an even candle
can meet it. An uneven one has no measure while it's partly burned, and the miss says so.

Equal goals of water ask for that many portions at once, and so do equal goals of length. So "share
8 pints equally" is two goals of water 4, whose answers have to name the same step and different
jugs. The first answer with the right amount sets the step. Goals of time, and unequal goals, are
each judged alone, so a puzzle can't demand different amounts at once.

`HouseRules` may forbid draining, laying a glass down or snuffing, set a deadline for every step, and
limit the flips, the matches and the water from the tap. A limit may be zero, and may be reached
exactly. NOTES.md says what each action costs.

| `Verdict` | It gives |
|-|-|
| `Refused` | The first thing that's wrong: the step, the action if one is at fault, and whether it's a guess, a mistake, an overflow or a broken house rule. Also the timeline of the steps before that one. |
| `Missed` | Each goal that isn't met, with its measure or why it has none that counts, and whether there was forbidden preparation. Also the timeline and the tally. |
| `Solved` | The timeline and the tally. |

A `Tally` has the last step's time, and the flips, matches and tap water that were used. A puzzle that
makes no sense, such as one with a goal of zero or a length of 1, is a `CallError`, and nothing is
judged.

## What's proved

A plan that's accepted is proved to be sound. It's only partly proved that a sound plan is never
refused, by `play` or by `judge`. The rest of that is tested.

`play` always ends, and never panics. For any props and steps, if it returns a timeline:

- **It's whole and true.** It starts at 0, its times only go up, and it ends with the last step. It
  has every event that happens, at its true time, and no others. Events at the same time share an
  entry, each entry after the first has one, and each amount that's given is right.
- **Each step falls on its own cue,** at the start or when something is seen. A step on an event
  waits for the next time that it happens, and is only taken at once if it has just happened and
  isn't coming again. A step on an amount is taken as soon as just that much is left. If that's
  nothing, the prop is empty, and at that time has run out, or been drained or poured from.
- **A step finds what it waits for.** One that waits for a prop to run out is only taken when it's
  empty, and one that waits for a jug's mark only when the jug is at it.
- **An event cues one step at most.** No two steps at the same time wait for the same event. `Left`
  with zero counts as a wait for the prop to run out, though it may be repeated for a jug that has
  just been drained or poured from. `Now`, `At`, `After` and amounts above zero may be repeated too.
- **Each action is done at its step's time,** in order, and changes only the props that it names. A
  pour stops where it was told to. If it moves any water, it stops with a jug empty, full or at a
  mark.
- **Nothing comes from nowhere.** A glass keeps its sand, whether it's flipped or running. In a pour,
  one jug gains what the other loses. Otherwise water only comes from the tap, and only goes by the
  drain or a leak. Sand, flames and leaks go at their own steady rates.
- **An uneven candle's length tells nothing.** No step waits for a mark on one, or for any length
  of it but zero. No entry gives its length.

`judge` always ends, and never panics. For any puzzle and letter:

- **It's solved exactly when** `play` accepts its steps, it keeps every house rule, it meets every
  goal exactly, and neither a fill's water nor the running tally overflows. If only the goals fail,
  it's missed, and the goals that it lists are just those that aren't met. Otherwise it's refused,
  at the first step that fails.
- **No puzzle is solved by the length of an uneven candle.** A goal of length is only met when its
  answer names an even candle, and the flames have left exactly that share of it after that step.
- **Nothing is counted twice toward equal goals** of water or length. Any two that are met name the
  same step and different props. An answer that measures the right water or length is only missed
  if an earlier one has met an equal goal at another step, or with the same prop.
- **A puzzle never makes an unsound step acceptable, or changes a timeline.** A letter's timeline is
  the one that `play` gives for its steps, or for those before the one that's refused.
- **The tally is exactly what the letter used.**

Each sum, difference, product and quotient of fractions is exact and in lowest terms, and overflows
only if its answer doesn't fit. `is_below` and `==` compare values, and so does comparing two
fractions' fields in turn, which is how Rust orders them.

This much is proved about accepting a sound plan, for one cue or one action at a time:

- The cue `Now` is never refused.
- A cue that's still to come isn't called a guess or a mistake if an event falls on it, unless it
  goes by an uneven candle's length, or by a mark that its prop doesn't have.
- A wait for an amount above zero that a prop already has takes no time, unless it's an uneven
  candle.
- A wait for nothing to be left of an empty prop takes no time if it has just been drained or poured
  from, or if it has just run out and no step has waited for that yet.
- An action is only called a guess or a mistake if there's no sound way to do it.

"True" and "sound" mean what the files in src/spec/ say. Those also say what a letter uses, when it
keeps the house rules and when it meets a goal. The proofs leave out running out of memory or time.

## What's only tested

- That a sound plan is accepted as a whole, including a step whose cue names the present moment by
  the clock or by an event.
- Which step a refusal by `play` names, its reason and its wording.
- Which action a refusal by `judge` names, and its reason.
- The order of the missed goals, and the measure or reason that's given for each. That includes
  never giving the length of a partly burned uneven candle.
- The wording of a verdict and of the column, and how a fraction is printed.
- That a step overflows only if one of the fractions that NOTES.md lists doesn't fit. Those aren't
  all in the timeline, so a plan with huge numbers can be refused though its timeline would fit.
- The order of the events in an entry, and that none is listed twice.
- The Rust crate and its caller, including that the crate's order is that of the fields.

Random plans are compared with two models. One counts grains and ticks, in a room of seven props.
The other uses fractions of any size, in rooms of up to twelve props of any kinds and sizes, with
steps that may name a missing prop or the wrong kind. Random letters and puzzles are compared with a
plain judge that's built on the second.

What Rust passes in is checked at run time: a fraction has to be just as `Fraction::new` would make
it, a size or a goal above zero, a goal of length below 1, a mark on its prop, and a jug not
overfull. So is a call of `minus` whose answer would be negative.
