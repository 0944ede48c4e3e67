//! Checks this week's letters, and prints the column.

use column::Item;
use std::io::Write;
use stet_hourglass::stet::CallError;
use stet_hourglass::Action::{Drain, Fill, Flip, Light, Pour, Snuff};
use stet_hourglass::End::{Bottom, Top};
use stet_hourglass::Event::{FlamesMeet, RunsOut};
use stet_hourglass::{
    Action, Answer, Burn, Candle, Cue, Fraction, Glass, Goal, HouseRules, Jug, Letter, Preparation,
    Prop, Puzzle, Step, Until,
};

fn main() -> Result<(), Box<dyn std::error::Error>> {
    let mut out = std::io::stdout().lock();
    for item in items()? {
        writeln!(out, "{}", item.title)?;
        for line in item.lines()? {
            writeln!(out, "  {line}")?;
        }
    }
    Ok(())
}

fn items() -> Result<Vec<Item>, CallError> {
    let any_way = HouseRules::default;
    let glasses =
        nine_minutes(vec![glass(4), glass(7)], HouseRules { max_flips: Some(5), ..any_way() });
    let pour = Pour(1, 0, Until::EmptyOrFull);
    Ok(vec![
        Item {
            title: "Nine minutes with two sandglasses, in five flips",
            names: vec!["the four", "the seven"],
            puzzle: glasses.clone(),
            letter: first_to_last(vec![
                step(Cue::Now, &[Flip(0), Flip(1)]),
                step(Cue::On(RunsOut(0)), &[Flip(0)]),
                step(Cue::On(RunsOut(1)), &[Flip(1)]),
                step(Cue::On(RunsOut(0)), &[Flip(1)]),
                step(Cue::On(RunsOut(1)), &[]),
            ]),
        },
        Item {
            title: "Another try at the same puzzle",
            names: vec!["the four", "the seven"],
            puzzle: glasses,
            letter: first_to_last(vec![
                step(Cue::Now, &[Flip(0), Flip(1)]),
                step(Cue::On(RunsOut(0)), &[Flip(0)]),
                step(Cue::On(RunsOut(1)), &[Flip(1)]),
                step(Cue::On(RunsOut(0)), &[Flip(0)]),
                step(Cue::On(RunsOut(0)), &[]),
            ]),
        },
        Item {
            title: "Nine minutes with two uneven candles, and one match",
            names: vec!["the red", "the blue"],
            puzzle: nine_minutes(
                vec![uneven_candle(12), uneven_candle(12)],
                HouseRules { max_matches: Some(1), ..any_way() },
            ),
            letter: first_to_last(vec![
                step(Cue::Now, &[Light(0, Top), Light(0, Bottom), Light(1, Top)]),
                step(Cue::On(FlamesMeet(0)), &[Light(1, Bottom)]),
                step(Cue::On(FlamesMeet(1)), &[]),
            ]),
        },
        Item {
            title: "Nine minutes with a leaky jug",
            names: vec!["the jug", "the cup"],
            puzzle: nine_minutes(vec![jug(8, Fraction::new(2, 3)?), jug(2, whole(0))], any_way()),
            letter: first_to_last(vec![
                step(Cue::Now, &[Fill(0), Pour(0, 1, Until::EmptyOrFull)]),
                step(Cue::On(RunsOut(0)), &[]),
            ]),
        },
        Item {
            title: "Nine minutes with half an uneven candle",
            names: vec!["the candle"],
            puzzle: nine_minutes(vec![uneven_candle(18)], any_way()),
            letter: first_to_last(vec![
                step(Cue::Now, &[Light(0, Top)]),
                step(Cue::Left(0, Fraction::new(1, 2)?), &[]),
            ]),
        },
        Item {
            title: "Four pints with two jugs, and nine from the tap",
            names: vec!["the three", "the five"],
            puzzle: Puzzle {
                props: vec![jug(3, whole(0)), jug(5, whole(0))],
                goals: vec![Goal::Water(whole(4))],
                rules: HouseRules { max_tap_water: Some(whole(9)), ..any_way() },
            },
            letter: Letter {
                steps: vec![
                    step(Cue::Now, &[Fill(1), pour.clone(), Drain(0), pour.clone()]),
                    step(Cue::Now, &[Fill(1), pour]),
                ],
                answers: vec![Answer::Water(1, 1)],
            },
        },
        Item {
            title: "A quarter of a candle, with a sandglass",
            names: vec!["the candle", "the nine"],
            puzzle: Puzzle {
                props: vec![even_candle(12), glass(9)],
                goals: vec![Goal::Length(Fraction::new(1, 4)?)],
                rules: any_way(),
            },
            letter: Letter {
                steps: vec![
                    step(Cue::Now, &[Light(0, Top), Flip(1)]),
                    step(Cue::On(RunsOut(1)), &[Snuff(0, Top)]),
                ],
                answers: vec![Answer::Length(1, 0)],
            },
        },
    ])
}

fn nine_minutes(props: Vec<Prop>, rules: HouseRules) -> Puzzle {
    Puzzle { props, goals: vec![Goal::Time(whole(9), Preparation::Forbidden)], rules }
}

/// A letter whose answer is the time from its first step to its last.
fn first_to_last(steps: Vec<Step>) -> Letter {
    Letter { answers: vec![Answer::Time(0, steps.len() - 1)], steps }
}

fn whole(numerator: i64) -> Fraction {
    Fraction::new(numerator, 1).expect("it isn't negative")
}

fn glass(minutes: i64) -> Prop {
    Prop::Glass(Glass { duration: whole(minutes) })
}

fn even_candle(minutes: i64) -> Prop {
    Prop::Candle(Candle { duration: whole(minutes), burn: Burn::Even(vec![]) })
}

fn uneven_candle(minutes: i64) -> Prop {
    Prop::Candle(Candle { duration: whole(minutes), burn: Burn::Uneven })
}

fn jug(capacity: i64, leak: Fraction) -> Prop {
    Prop::Jug(Jug { capacity: whole(capacity), water: whole(0), leak, marks: vec![] })
}

fn step(cue: Cue, actions: &[Action]) -> Step {
    Step { cue, actions: actions.to_vec() }
}
