//! Rust's own comparisons put fractions in order of value.

mod common;

use common::*;
use std::cmp::Ordering;
use stet_hourglass::*;

const M: i64 = i64::MAX;

#[test]
fn fractions_sort_by_value() {
    let mut times = [(9, 1), (1, 2), (17, 2), (0, 1), (1, 3)].map(|(n, d)| fraction(n, d));
    times.sort();
    assert_eq!(times.map(|time| time.to_string()), ["0", "1/3", "1/2", "17/2", "9"]);
}

#[test]
fn the_closest_fractions_are_told_apart() {
    assert!(fraction(M, M - 1) < fraction(M - 1, M - 2));
    assert!(fraction(1, M) < fraction(1, M - 1));
    assert_eq!(fraction(2, 4).cmp(&fraction(1, 2)), Ordering::Equal);
}

#[test]
fn the_latest_step_has_the_greatest_time() {
    let glasses = [fraction(17, 2), fraction(9, 1)].map(glass);
    let steps = [now(&[Action::Flip(0), Action::Flip(1)]), when_out(0, &[]), when_out(1, &[])];
    let times = play(&glasses, &steps).unwrap().step_times;
    assert_eq!(times.iter().max(), Some(&fraction(9, 1)));
    assert_eq!(times[1].min(times[2]), fraction(17, 2));
}

/// Returns small fractions, the largest, and near neighbours, made in each way that the crate can.
fn assortment() -> Vec<Fraction> {
    let numbers = [1, 2, 3, 7, 17, 1 << 31, (1 << 32) + 1, M / 3, M / 2, M - 2, M - 1, M];
    let given: Vec<_> = numbers.iter().flat_map(|&n| numbers.map(|d| fraction(n, d))).collect();
    let steps = [now(&[Action::Flip(0)]), when_out(0, &[])];

    let mut made = given.clone();
    for (a, b) in given.iter().zip(&given[1..]) {
        made.extend(a.plus(b));
        made.extend(a.minus(b).or_else(|_| b.minus(a)));
        made.extend(play(&[glass(*a)], &steps).unwrap().step_times);
    }
    made
}

#[test]
fn every_comparison_goes_by_value() {
    let cross = |a: Fraction, b: Fraction| i128::from(a.numerator) * i128::from(b.denominator);
    let fractions = assortment();
    for &a in &fractions {
        for &b in &fractions {
            let order = cross(a, b).cmp(&cross(b, a));
            assert_eq!(a.cmp(&b), order, "{a} and {b}");
            assert_eq!([a < b, a == b, a > b], [order.is_lt(), order.is_eq(), order.is_gt()]);
            assert_eq!((a.min(b), a.max(b)), if order.is_lt() { (a, b) } else { (b, a) });
        }
    }
}
