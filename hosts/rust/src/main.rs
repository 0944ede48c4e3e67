//! Checks this week's letters, and prints the column.

use column::Letter;
use std::io::Write;
use stet_hourglass::stet::CallError;
use stet_hourglass::Action::{Fill, Flip, Light, Pour};
use stet_hourglass::End::{Bottom, Top};
use stet_hourglass::Event::{FlamesMeet, RunsOut};
use stet_hourglass::{Action, Burn, Candle, Cue, Fraction, Glass, Jug, Prop, Step, Until};

fn main() -> Result<(), Box<dyn std::error::Error>> {
    let mut out = std::io::stdout().lock();
    for letter in letters()? {
        writeln!(out, "{}", letter.title)?;
        for line in letter.verdict()? {
            writeln!(out, "  {line}")?;
        }
    }
    Ok(())
}

fn letters() -> Result<Vec<Letter>, CallError> {
    Ok(vec![
        Letter {
            title: "Nine minutes with two sandglasses",
            props: vec![("the four", glass(4)), ("the seven", glass(7))],
            steps: vec![
                step(Cue::Now, &[Flip(0), Flip(1)]),
                step(Cue::On(RunsOut(0)), &[Flip(0)]),
                step(Cue::On(RunsOut(1)), &[Flip(1)]),
                step(Cue::On(RunsOut(0)), &[Flip(1)]),
                step(Cue::On(RunsOut(1)), &[]),
            ],
        },
        Letter {
            title: "Nine minutes with two uneven candles",
            props: vec![("the red", uneven_candle(12)), ("the blue", uneven_candle(12))],
            steps: vec![
                step(Cue::Now, &[Light(0, Top), Light(0, Bottom), Light(1, Top)]),
                step(Cue::On(FlamesMeet(0)), &[Light(1, Bottom)]),
                step(Cue::On(FlamesMeet(1)), &[]),
            ],
        },
        Letter {
            title: "Nine minutes with a leaky jug",
            props: vec![("the jug", jug(8, Fraction::new(2, 3)?)), ("the cup", jug(2, whole(0)))],
            steps: vec![
                step(Cue::Now, &[Fill(0), Pour(0, 1, Until::EmptyOrFull)]),
                step(Cue::On(RunsOut(0)), &[]),
            ],
        },
        Letter {
            title: "Nine minutes with half an uneven candle",
            props: vec![("the candle", uneven_candle(18))],
            steps: vec![
                step(Cue::Now, &[Light(0, Top)]),
                step(Cue::Left(0, Fraction::new(1, 2)?), &[]),
            ],
        },
    ])
}

fn whole(numerator: i64) -> Fraction {
    Fraction::new(numerator, 1).expect("it isn't negative")
}

fn glass(minutes: i64) -> Prop {
    Prop::Glass(Glass { duration: whole(minutes) })
}

fn uneven_candle(minutes: i64) -> Prop {
    Prop::Candle(Candle { duration: whole(minutes), burn: Burn::Uneven })
}

fn jug(capacity: i64, leak: Fraction) -> Prop {
    Prop::Jug(Jug { capacity: whole(capacity), water: whole(0), leak, marks: vec![] })
}

fn step(cue: Cue, actions: &[Action]) -> Step {
    Step { cue, actions: actions.to_vec() }
}
