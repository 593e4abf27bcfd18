//! Merges a stack in every order, which would take the tests in Stet too long.

mod breakfast;

use breakfast::{dish, FRAME, TABLE};
use stack_photos::merge;
use stet_focus_stack::Verdict;

/// The dish with no crumbs around it, moved to the right.
fn photograph(shift: f64) -> Vec<u8> {
    let color = |at: i64| {
        let (x, y) = ((at % 600) as f64 + 0.5 - shift, (at / 600) as f64 + 0.5);
        let on_top = dish().rfind(|((left, top), radius, _)| (x - left).hypot(y - top) < *radius);
        on_top.map_or(TABLE, |(_, _, color)| color)
    };
    (0..600 * 400).flat_map(color).collect()
}

/// One of the 120 orders of five things.
fn in_order<T>(things: [T; 5], order: usize) -> Vec<T> {
    let (mut left, mut rest) = (Vec::from(things), order);
    let mut ordered = Vec::new();
    for count in (1..=5).rev() {
        ordered.push(left.remove(rest % count));
        rest /= count;
    }
    ordered
}

#[test]
fn five_drifting_shots_are_placed_in_each_of_their_orders() {
    for order in 0..120 {
        let shifts = in_order([-100.0, -50.0, 0.0, 50.0, 100.0], order);
        let shots: Vec<_> = shifts.iter().map(|&shift| photograph(shift)).collect();
        let alignment = merge(&FRAME, &shots).unwrap().alignment;
        for (shift, verdict) in shifts.iter().zip(&alignment.verdicts) {
            let Verdict::Accepted(found) = verdict else { panic!("{shifts:?} lost {shift}") };
            assert_eq!(found.turn, 0.0);
            for (x, y) in [(0.0, 0.0), (600.0, 0.0), (0.0, 400.0), (600.0, 400.0)] {
                let true_x = x + shift - shifts[alignment.reference];
                let off_x = found.scale * x + found.shift_x - true_x;
                let off_y = found.scale * y + found.shift_y - y;
                assert!(off_x.hypot(off_y) <= 1.0, "{shifts:?}: {found:?}");
            }
        }
    }
}

#[test]
fn five_turning_shots_are_placed_in_each_of_their_orders() {
    let stack =
        [-5.0, -2.5, 0.0, 2.5, 5.0].map(|turn| (turn, breakfast::photograph(turn, 0.0, 0.0)));
    let turned = |degrees: f64, x: f64, y: f64| {
        let (sine, cosine) = degrees.to_radians().sin_cos();
        (x * cosine - y * sine, x * sine + y * cosine)
    };

    for order in 0..120 {
        let (turns, shots): (Vec<_>, Vec<_>) = in_order(stack.clone(), order).into_iter().unzip();
        let alignment = merge(&FRAME, &shots).unwrap().alignment;
        for (turn, verdict) in turns.iter().zip(&alignment.verdicts) {
            let Verdict::Accepted(found) = verdict else { panic!("{turns:?} lost {turn}") };
            for (x, y) in [(0.0, 0.0), (600.0, 0.0), (0.0, 400.0), (600.0, 400.0)] {
                let truth = turned(turn - turns[alignment.reference], x - 300.0, y - 200.0);
                let (right, down) = turned(found.turn, x, y);
                let off_x = found.scale * right + found.shift_x - (300.0 + truth.0);
                let off_y = found.scale * down + found.shift_y - (200.0 + truth.1);
                assert!(off_x.hypot(off_y) <= 1.0, "{turns:?}: {found:?}");
            }
        }
    }
}
