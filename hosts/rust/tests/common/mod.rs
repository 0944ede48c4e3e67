//! Short ways to write fractions, props and steps.

// Each test file is a crate of its own, which uses only some of these.
#![allow(dead_code)]

use stet_hourglass::*;

pub fn fraction(numerator: i64, denominator: i64) -> Fraction {
    Fraction::new(numerator, denominator).unwrap()
}

pub fn whole(number: i64) -> Fraction {
    fraction(number, 1)
}

pub fn glass(duration: Fraction) -> Prop {
    Prop::Glass(Glass { duration })
}

pub fn step(cue: Cue, actions: &[Action]) -> Step {
    Step { cue, actions: actions.to_vec() }
}

pub fn now(actions: &[Action]) -> Step {
    step(Cue::Now, actions)
}

pub fn when_out(prop: usize, actions: &[Action]) -> Step {
    step(Cue::On(Event::RunsOut(prop)), actions)
}

pub fn at_mark(prop: usize, mark: Fraction) -> Step {
    step(Cue::On(Event::ReachesMark(prop, mark)), &[])
}
