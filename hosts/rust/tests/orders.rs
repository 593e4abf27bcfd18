//! Merges one stack in every order, which would take the tests in Stet too long.

use stack_photos::merge;
use stet_focus_stack::{Frame, Verdict};

const FRAME: Frame = Frame { width: 600, height: 400 };
const BERRIES: [(f64, f64); 5] =
    [(250.0, 150.0), (340.0, 130.0), (380.0, 210.0), (290.0, 280.0), (220.0, 230.0)];

/// Five berries on a plate, all moved to the right.
fn photograph(shift: f64) -> Vec<u8> {
    let color = |at: i64| {
        let (x, y) = ((at % 600) as f64 + 0.5 - shift, (at / 600) as f64 + 0.5);
        match (x - 300.0).hypot(y - 200.0) {
            _ if BERRIES.iter().any(|(left, top)| (x - left).hypot(y - top) < 12.0) => {
                [180, 25, 35]
            }
            distance if distance < 150.0 => [235, 235, 230],
            _ => [25, 25, 28],
        }
    };
    (0..600 * 400).flat_map(color).collect()
}

#[test]
fn five_drifting_shots_are_placed_in_each_of_their_orders() {
    for order in 0..120 {
        let (mut left, mut rest) = (vec![-100.0, -50.0, 0.0, 50.0, 100.0], order);
        let mut shifts = Vec::new();
        for count in (1..=5).rev() {
            shifts.push(left.remove(rest % count));
            rest /= count;
        }

        let shots: Vec<_> = shifts.iter().map(|&shift| photograph(shift)).collect();
        let alignment = merge(&FRAME, &shots).unwrap().alignment;
        for (shift, verdict) in shifts.iter().zip(&alignment.verdicts) {
            let Verdict::Accepted(found) = verdict else { panic!("{shifts:?} lost {shift}") };
            for (x, y) in [(0.0, 0.0), (600.0, 0.0), (0.0, 400.0), (600.0, 400.0)] {
                let true_x = x + shift - shifts[alignment.reference];
                let off_x = found.scale * x + found.shift_x - true_x;
                let off_y = found.scale * y + found.shift_y - y;
                assert!(off_x.hypot(off_y) <= 1.0, "{shifts:?}: {found:?}");
            }
        }
    }
}
