//! How the caller words a timeline.

use column::Item;
use stet_hourglass::*;

fn whole(numerator: i64) -> Fraction {
    Fraction::new(numerator, 1).unwrap()
}

/// Words the timeline of a plan for a jug that starts full, and leaks dry in nine minutes.
fn lines(steps: Vec<Step>) -> Vec<String> {
    let jug = Jug { capacity: whole(9), water: whole(9), leak: whole(1), marks: vec![] };
    let puzzle = Puzzle::with_defaults(vec![Prop::Jug(jug)]);
    let letter = Letter::with_defaults(steps);
    let mut lines = Item { title: "", names: vec!["the jug"], puzzle, letter }.lines().unwrap();
    assert!(lines.pop().unwrap().starts_with("Verdict: solved"));
    lines
}

#[test]
fn a_plan_may_begin_by_waiting() {
    let wait = Step { cue: Cue::On(Event::RunsOut(0)), actions: vec![] };
    assert_eq!(lines(vec![wait]), ["At 0: start.", "At 9: the jug runs out."]);
}

#[test]
fn every_line_says_something_whether_or_not_anything_is_seen_or_done() {
    let choices = [vec![], vec![Action::Fill(0)], vec![Action::Drain(0), Action::Fill(0)]];
    for first in &choices {
        for last in &choices {
            let lines = lines(vec![
                Step { cue: Cue::Now, actions: first.clone() },
                Step { cue: Cue::On(Event::RunsOut(0)), actions: last.clone() },
            ]);
            assert_eq!(lines.len(), 2);
            for line in lines {
                let mut clauses = line.trim_end_matches('.').split([':', ';']);
                assert!(clauses.all(|clause| !clause.trim().is_empty()), "a blank in {line:?}");
            }
        }
    }
}
