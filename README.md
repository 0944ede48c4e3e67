# Hourglasses, Candles and Leaky Jugs

A library for Rust programs that checks solutions to timing puzzles. Give `play` the props and a
reader's steps. It returns an exact timeline, or the first step that relies on guessing.

## Using it

Build the crate, and add `stet_hourglass = { path = "dist/rust" }` to your dependencies:

```sh
stet release --lib rust hourglass.stet -o dist/rust
```

```rust
use stet_hourglass::{play, stet, Action::Flip, Cue, Event::RunsOut, Fraction, Glass, Prop, Step};

fn main() -> Result<(), Box<dyn std::error::Error>> {
    let props = [
        Prop::Glass(Glass { duration: Fraction::new(4, 1)? }),
        Prop::Glass(Glass { duration: Fraction::new(7, 1)? }),
    ];
    let mut steps = [
        Step { cue: Cue::Now, actions: vec![Flip(0), Flip(1)] },
        Step { cue: Cue::On(RunsOut(0)), actions: vec![Flip(0)] },
        Step { cue: Cue::On(RunsOut(1)), actions: vec![Flip(1)] },
        Step { cue: Cue::On(RunsOut(0)), actions: vec![Flip(1)] },
        Step { cue: Cue::On(RunsOut(1)), actions: vec![] },
    ];
    assert_eq!(play(&props, &steps)?.step_times[4], Fraction::new(9, 1)?);

    steps[4].cue = Cue::After(Fraction::new(1, 2)?);
    let Err(stet::Error::Failed(refusal)) = play(&props, &steps) else { unreachable!() };
    assert_eq!(
        refusal.to_string(),
        "step 4 relies on guessing: nothing can be seen to happen at time 17/2"
    );
    Ok(())
}
```

hosts/rust is a small caller, which checks four letters and prints a column:

```sh
cargo run --manifest-path hosts/rust/Cargo.toml
```

## Puzzles

Props and steps are numbered from 0. Use any one unit of time, and any one of water.

| Prop | Actions | Events |
|-|-|-|
| `Glass` | `Flip`, `LayDown`, `StandUp` | `RunsOut` |
| `Candle`, uneven, or even with any marks | `Light` or `Snuff` either end | `RunsOut`, `FlamesMeet`, `ReachesMark` |
| `Jug`, with any leak and marks | `Fill`, `FillTo`, `Drain`, `DrainTo`, `Pour` | `RunsOut`, `ReachesMark` |

A step waits for its cue, which is `Now` or `On` an event, and then acts. A cue can also be a time
(`At`, `After`) or an amount (`Left`), which is a guess unless it falls at the start or on an event.
A pour is a guess unless it stops with a jug empty, full or at a mark.

A `Timeline` has the time of each step, and an entry for the start and for each time that something
was seen, with what was done and what was left. A `Refusal` names a step, and says whether it's a
`Guess`, a `Mistake` that can't be done at all, or an `Overflow` of a 64-bit fraction. A prop that
makes no sense, such as an overfull jug, is an `Error::Call`, and nothing is played.

**Order fractions with `is_below`.** The crate derives Rust's `<`, `max` and `sort` field by field,
so those put 1/2 before 1/3. `==` is right, and `later.minus(&earlier)` is the time between two steps.

## What's proved

These hold for every call that returns:

- Each sum, difference, product and quotient of fractions is exact.
- A timeline starts at 0, its times only go up, and each later entry has an event. Every step has a
  time, which is that of an entry.
- No accepted step waits for a mark on an uneven candle, or for any length of it but zero. No entry
  gives its length.
- Given a list of coming events, the search for the next finds the soonest, and all that tie with it.
- A flip swaps the sand in the two bulbs. In a pour, one jug gains what the other loses. If a pour
  moves any water, it stops with a jug empty, full or at a mark.

## What's only tested

Random plans are compared with a model that counts grains and ticks. That tests that every event
reaches the timeline at its true time, that a step falls on its own cue, that an action affects the
right props by the right amount, and that sound plans are accepted and others refused at the right
step. Arithmetic is compared with integers of any size, to test that it only overflows when its
answer doesn't fit. That `play` ends without a panic is only tested too, and so is the Rust caller.

It's checked at run time that fractions are in lowest terms and never negative, and that no jug is
overfull.
