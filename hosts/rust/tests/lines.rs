//! How the caller words a timeline.

mod common;

use column::Item;
use common::*;
use stet_hourglass::*;

/// Words the timeline of a plan for a jug that starts full, and leaks dry in nine minutes.
fn lines(steps: Vec<Step>) -> Vec<String> {
    let jug = Jug { capacity: whole(9), water: whole(9), leak: whole(1), marks: vec![] };
    lines_for("the jug", Prop::Jug(jug), steps)
}

/// Words the timeline of a plan for one prop.
fn lines_for(name: &'static str, prop: Prop, steps: Vec<Step>) -> Vec<String> {
    let puzzle = Puzzle::with_defaults(vec![prop]);
    let letter = Letter::with_defaults(steps);
    let mut lines = Item { title: "", names: vec![name], puzzle, letter }.lines().unwrap();
    assert!(lines.pop().unwrap().starts_with("Verdict: solved"));
    lines
}

#[test]
fn a_plan_may_begin_by_waiting() {
    assert_eq!(lines(vec![when_out(0, &[])]), ["At 0: start.", "At 9: the jug runs out."]);
}

#[test]
fn every_line_says_something_whether_or_not_anything_is_seen_or_done() {
    let choices = [vec![], vec![Action::Fill(0)], vec![Action::Drain(0), Action::Fill(0)]];
    for first in &choices {
        for last in &choices {
            let lines = lines(vec![now(first), when_out(0, last)]);
            assert_eq!(lines.len(), 2);
            for line in lines {
                let mut clauses = line.trim_end_matches('.').split([':', ';']);
                assert!(clauses.all(|clause| !clause.trim().is_empty()), "a blank in {line:?}");
            }
        }
    }
}

#[test]
fn a_candles_mark_is_given_from_the_top_whichever_end_burns() {
    let mark = fraction(1, 5);
    for (end, time) in [(End::Top, 2), (End::Bottom, 8)] {
        let candle = Prop::Candle(Candle { duration: whole(10), burn: Burn::Even(vec![mark]) });
        let steps = vec![now(&[Action::Light(0, end)]), at_mark(0, mark)];
        assert_eq!(
            lines_for("the candle", candle, steps)[1],
            format!("At {time}: the candle burns to its mark, 1/5 from the top.")
        );
    }
}

#[test]
fn a_jugs_mark_is_given_as_what_it_holds() {
    let jug = Jug { capacity: whole(4), water: whole(4), leak: whole(1), marks: vec![whole(2)] };
    assert_eq!(
        lines_for("the jug", Prop::Jug(jug), vec![at_mark(0, whole(2))])[1],
        "At 2: the jug reaches 2."
    );
}

#[test]
fn a_prop_is_only_said_to_reach_an_amount_that_it_has_left() {
    let marks: Vec<_> = (1..7).map(|sevenths| fraction(sevenths, 7)).collect();
    let candle = Prop::Candle(Candle { duration: whole(10), burn: Burn::Even(marks.clone()) });
    let jug = Prop::Jug(Jug { capacity: whole(1), water: whole(1), leak: whole(1), marks });
    let light = |end| Action::Light(0, end);
    for (prop, actions) in [
        (glass(whole(1)), vec![Action::Flip(0)]),
        (jug, vec![]),
        (candle.clone(), vec![light(End::Top)]),
        (candle.clone(), vec![light(End::Bottom)]),
        (candle, vec![light(End::Top), light(End::Bottom)]),
    ] {
        let steps = vec![now(&actions), when_out(0, &[])];
        let entries = play(&[prop.clone()], &steps).unwrap().entries;
        for (line, entry) in lines_for("it", prop, steps).iter().zip(entries) {
            for (_, amount) in line.split([';', '.']).filter_map(|it| it.split_once(" reaches ")) {
                assert_eq!(amount, entry.left[0].unwrap().to_string(), "{line}");
            }
        }
    }
}

#[test]
fn each_way_to_stop_a_pour_or_pause_a_glass_has_its_words() {
    let pot = Jug::with_defaults(whole(5));
    let jug = Jug { marks: (1..=4).map(whole).collect(), ..pot.clone() };
    let props = vec![Prop::Jug(jug), Prop::Jug(pot), glass(whole(1))];
    let actions = [
        Action::FillTo(0, whole(4)),
        Action::DrainTo(0, whole(3)),
        Action::Pour(0, 1, Until::SourceAt(whole(2))),
        Action::Pour(0, 1, Until::TargetAt(whole(2))),
        Action::Pour(0, 1, Until::Moved(whole(1))),
        Action::LayDown(2),
        Action::StandUp(2),
    ];
    let item = Item {
        title: "",
        names: vec!["the jug", "the pot", "the glass"],
        puzzle: Puzzle::with_defaults(props),
        letter: Letter::with_defaults(vec![now(&actions)]),
    };
    assert_eq!(
        item.lines().unwrap(),
        [
            "At 0: fill the jug to 4; drain the jug to 3; pour all but 2 of the jug into the pot; \
             fill the pot to 2 from the jug; pour 1 from the jug into the pot; \
             lay the glass down; stand the glass up.",
            "Verdict: solved (time 0, 0 flips, 0 matches, 4 from the tap).",
        ]
    );
}
