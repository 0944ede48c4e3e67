//! How the caller words a timeline.

use column::Letter;
use stet_hourglass::*;

fn whole(numerator: i64) -> Fraction {
    Fraction { numerator, denominator: 1 }
}

/// Words a plan for a jug that starts full, and leaks dry in nine minutes.
fn lines(steps: Vec<Step>) -> Vec<String> {
    let jug = Jug { capacity: whole(9), water: whole(9), leak: whole(1), marks: vec![] };
    Letter { title: "", props: vec![("the jug", Prop::Jug(jug))], steps }.verdict().unwrap()
}

#[test]
fn a_plan_may_begin_by_waiting() {
    let wait = Step { cue: Cue::On(Event::RunsOut(0)), actions: vec![] };
    assert_eq!(lines(vec![wait]), ["At 0: start.", "At 9: the jug runs out."]);
}
