//! What a Rust program gets for bad, extreme and large input.

mod common;

use common::*;
use stet_hourglass::stet::Error;
use stet_hourglass::*;

/// Writes over the parts of 1/2, which is a way round `Fraction::new`.
fn forged(numerator: i64, denominator: i64) -> Fraction {
    Fraction { numerator, denominator, ..fraction(1, 2) }
}

/// Flips glass 0 at the start, and again each time that it runs out.
fn flips(times: usize) -> Vec<Step> {
    let mut steps = vec![when_out(0, &[Action::Flip(0)]); times + 1];
    steps[0].cue = Cue::Now;
    steps
}

#[test]
fn a_prop_that_makes_no_sense_is_rejected() {
    let jug = Jug::with_defaults(whole(3));
    let candle = Candle { duration: whole(1), burn: Burn::Even(vec![whole(1)]) };
    for (prop, complaint) in [
        (glass(whole(0)), "more than zero"),
        (glass(forged(-1, 1)), "numerator"),
        (glass(forged(1, 0)), "denominator"),
        (glass(forged(2, 4)), "lowest terms"),
        (glass(forged(1, 3)), "rank"),
        (Prop::Candle(candle), "between 0 and 1"),
        (Prop::Jug(Jug { water: whole(4), ..jug.clone() }), "more than its capacity"),
        (Prop::Jug(Jug { marks: vec![whole(4)], ..jug }), "above its brim"),
    ] {
        let Err(Error::Call(error)) = play(&[prop], &[]) else { panic!("accepted: {complaint}") };
        assert!(error.to_string().contains(complaint), "{error}");
    }
}

#[test]
fn overflow_is_refused_at_its_step() {
    let Err(Error::Failed(refusal)) = play(&[glass(whole(i64::MAX))], &flips(3)) else {
        panic!("it wasn't refused")
    };
    assert_eq!(refusal, Refusal { step: 2, reason: Reason::Overflow });
}

#[test]
fn the_time_between_two_steps_is_exact() {
    let times = play(&[glass(fraction(1, 3))], &flips(3)).unwrap().step_times;
    assert!(times[2].is_below(&times[3]).unwrap());
    assert_eq!(times[3].minus(&times[1]).unwrap(), fraction(2, 3));
    assert!(matches!(times[1].minus(&times[3]), Err(Error::Call(_))));
}

#[test]
fn a_long_plan_does_not_drift() {
    let timeline = play(&[glass(fraction(1, 10))], &flips(200_000)).unwrap();
    assert_eq!(timeline.step_times.last(), Some(&whole(20_000)));
}

#[test]
fn a_long_plan_may_stay_at_one_time() {
    let jug = Prop::Jug(Jug::with_defaults(whole(3)));
    let mut steps = vec![now(&[Action::Fill(1)]); 100_000];
    steps.push(now(&[Action::Drain(0)]));
    steps.extend(vec![step(Cue::Left(0, whole(0)), &[]); 100_000]);
    assert_eq!(play(&[jug.clone(), jug], &steps).unwrap().entries.len(), 1);
}

#[test]
fn a_crowded_room_reports_each_tie_together() {
    let marks = (1..100).map(whole).collect();
    let jug = Jug { capacity: whole(100), water: whole(100), leak: fraction(3, 7), marks };
    let entries = play(&vec![Prop::Jug(jug); 1000], &[when_out(0, &[])]).unwrap().entries;
    assert_eq!(entries.len(), 101);
    assert!(entries[1..].iter().all(|entry| entry.events.len() == 1000));
}

#[test]
fn a_puzzle_that_makes_no_sense_is_rejected() {
    let empty = Puzzle::with_defaults(vec![]);
    let with_goal = |goal| Puzzle { goals: vec![goal], ..empty.clone() };
    let rules = HouseRules { deadline: Some(forged(2, 4)), ..HouseRules::default() };
    for (puzzle, complaint) in [
        (with_goal(Goal::Time(whole(0), Preparation::Allowed)), "more than zero"),
        (with_goal(Goal::Water(whole(0))), "more than zero"),
        (with_goal(Goal::Length(whole(0))), "length has to be between 0 and 1"),
        (with_goal(Goal::Length(whole(1))), "length has to be between 0 and 1"),
        (with_goal(Goal::Length(fraction(5, 4))), "length has to be between 0 and 1"),
        (with_goal(Goal::Length(forged(2, 4))), "lowest terms"),
        (Puzzle::with_defaults(vec![glass(whole(0))]), "more than zero"),
        (Puzzle { rules, ..empty.clone() }, "lowest terms"),
    ] {
        let error = judge(&puzzle, &Letter::with_defaults(vec![])).unwrap_err();
        assert!(error.to_string().contains(complaint), "{error}");
    }
}

#[test]
fn a_limit_or_a_step_number_may_be_2_to_the_56_and_no_more() {
    let judge_with = |max_flips, answers| {
        let rules = HouseRules { max_flips, ..HouseRules::default() };
        judge(&Puzzle { props: vec![], goals: vec![], rules }, &Letter { steps: vec![], answers })
    };
    let most = 1 << 56;
    assert!(matches!(judge_with(Some(most), vec![]), Ok(Verdict::Solved(..))));
    assert!(matches!(judge_with(None, vec![Answer::Time(0, most)]), Ok(Verdict::Solved(..))));
    assert!(judge_with(Some(most + 1), vec![]).is_err());
    assert!(judge_with(None, vec![Answer::Time(0, most + 1)]).is_err());
}

#[test]
fn a_long_letter_may_answer_a_goal_at_every_step() {
    let full = whole(100_000);
    let jug = Prop::Jug(Jug { capacity: full, water: full, leak: whole(10), marks: vec![] });
    let tenth = Goal::Time(fraction(1, 10), Preparation::Allowed);
    let goals = (0..100_000).flat_map(|at| [tenth.clone(), Goal::Water(whole(100_000 - at))]);
    let puzzle = Puzzle {
        goals: goals.collect(),
        ..Puzzle::with_defaults(vec![glass(fraction(1, 10)), jug])
    };
    let answers = (0..100_000).flat_map(|at| [Answer::Time(at, at + 1), Answer::Water(at, 1)]);
    let letter = Letter { steps: flips(100_000), answers: answers.collect() };
    let Verdict::Solved(_, tally) = judge(&puzzle, &letter).unwrap() else { panic!("unsolved") };
    assert_eq!(tally, Tally { time: whole(10_000), flips: 100_001, ..Tally::default() });
}

#[test]
fn a_crowded_room_counts_each_jug_once_toward_equal_goals() {
    let jug = Prop::Jug(Jug { water: whole(3), ..Jug::with_defaults(whole(3)) });
    let goals = vec![Goal::Water(whole(3)); 100_002];
    let puzzle = Puzzle { goals, ..Puzzle::with_defaults(vec![jug; 100_000]) };
    let mut answers: Vec<_> = (0..100_000).map(|id| Answer::Water(0, id)).collect();
    answers.extend([Answer::Water(1, 7), Answer::Water(0, 7)]);
    let letter = Letter { steps: vec![now(&[]); 2], answers };
    let Verdict::Missed(misses, ..) = judge(&puzzle, &letter).unwrap() else { panic!("no miss") };
    assert_eq!(
        misses.into_iter().map(|miss| (miss.goal, miss.measure)).collect::<Vec<_>>(),
        [(100_000, Measure::AnotherStep(1)), (100_001, Measure::AlreadyCounted(7))]
    );
}

#[test]
fn a_long_letter_may_measure_a_candle_at_every_step() {
    let candle = Prop::Candle(Candle { duration: whole(100_000), burn: Burn::Even(vec![]) });
    let puzzle = Puzzle {
        goals: (1..100_000).map(|at| Goal::Length(fraction(100_000 - at, 100_000))).collect(),
        ..Puzzle::with_defaults(vec![glass(whole(1)), candle])
    };
    let answers = (1..100_000).map(|at| Answer::Length(at, 1));
    let mut letter = Letter { steps: flips(100_000), answers: answers.collect() };
    letter.steps[0].actions.push(Action::Light(1, End::Bottom));
    assert!(matches!(judge(&puzzle, &letter).unwrap(), Verdict::Solved(..)));
}

#[test]
fn a_crowded_room_may_take_many_lights_from_its_last_candle() {
    let candle = Prop::Candle(Candle { duration: whole(2), burn: Burn::Uneven });
    let mut props = vec![glass(whole(1))];
    props.extend(vec![candle; 100_000]);
    let start = [Action::Flip(0), Action::Light(100_000, End::Top)];
    let lights =
        (1..100_000).flat_map(|id| [Action::Light(id, End::Top), Action::Snuff(id, End::Top)]);
    let steps = vec![now(&start), when_out(0, &lights.collect::<Vec<_>>())];
    let verdict = judge(&Puzzle::with_defaults(props), &Letter::with_defaults(steps)).unwrap();
    assert!(matches!(verdict, Verdict::Solved(_, Tally { matches: 1, .. })));
}
