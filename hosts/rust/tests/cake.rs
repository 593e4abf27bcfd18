//! Merges the cake, which has a lens's blur, hard outlines and a repeating tablecloth.

use stack_photos::{cake::Camera, merge};
use stet_focus_stack::{Frame, Verdict};

const FRAME: Frame = Frame { width: 600, height: 400 };

/// The root of the mean squared difference, in levels out of 255.
fn difference(a: &[u8], b: &[u8]) -> f64 {
    let sum: f64 = a.iter().zip(b).map(|(&a, &b)| f64::from(a.abs_diff(b)).powi(2)).sum();
    (sum / a.len() as f64).sqrt()
}

fn photograph(cameras: &[Camera]) -> Vec<Vec<u8>> {
    cameras.iter().map(|camera| camera.photograph(&FRAME)).collect()
}

#[test]
fn the_cake_and_the_berries_both_come_out_sharp() {
    let cameras: Vec<_> = (0..5).map(|index| Camera::in_series(index, 5)).collect();
    let shots = photograph(&cameras);
    let merged = merge(&FRAME, &shots).unwrap();
    assert!(merged.alignment.verdicts.iter().all(|it| matches!(it, Verdict::Accepted(_))));

    let source_at = |x: usize, y: usize| merged.sources[y * 600 + x];
    assert_eq!(source_at(200, 250), 1, "the cake");
    assert_eq!(source_at(460, 170), 3, "the berries");

    // A pinhole has everything in focus. Its own grain accounts for a difference of 1.6.
    assert_eq!(merged.alignment.reference, 0);
    let pinhole = Camera { aperture: 0.0, focus: 0.1, ..cameras[0] }.photograph(&FRAME);
    assert!(difference(&shots[0], &pinhole) > 8.0);
    assert!(difference(&merged.pixels, &pinhole) < 2.5);
}

#[test]
fn a_deep_stack_at_a_wide_aperture_loses_no_shot() {
    let wide_open = |index| Camera { aperture: 0.16, ..Camera::in_series(index, 9) };
    let cameras: Vec<_> = (0..9).map(wide_open).collect();
    let alignment = merge(&FRAME, &photograph(&cameras)).unwrap().alignment;
    for (camera, verdict) in cameras.iter().zip(&alignment.verdicts) {
        let Verdict::Accepted(placement) = verdict else { panic!("{verdict:?}") };
        let true_scale = camera.zoom / cameras[alignment.reference].zoom;

        // A blur of up to 64 pixels turns the tablecloth into its negative, so the fit is rough.
        let error_at_corner = (placement.scale - f64::from(true_scale)).abs() * 360.0;
        assert!(error_at_corner < 6.4, "{placement:?}");
    }
}
