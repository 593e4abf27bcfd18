//! Merges stacks as large as a camera's, and at the limits of a frame's shape.

use std::{ops::Range, time::Instant};
use stet_focus_stack::{borrowed, stet, workspace_size, Frame, Verdict};

/// The lens breathes, so each shot of the plaid is a little wider than the one before.
fn zoom_of(index: usize) -> f64 {
    1.0 - 0.002 * index as f64
}

/// A plaid of ten octaves, which is quick to draw. Only one stripe of the scene has the finest three.
fn photograph(frame: &Frame, index: usize, count: usize) -> Vec<u8> {
    let (zoom, shift) = (zoom_of(index), 1.3 * index as f64);
    let profile = |side: i64, first_octave: i32| -> Vec<f32> {
        let value = |at: f64| -> f64 {
            let wave = |octave| (at * 1.1 / 1.93_f64.powi(octave) + f64::from(octave)).sin();
            (first_octave..10).map(wave).sum()
        };
        (0..side).map(|at| value((at as f64 - side as f64 / 2.0 - shift) / zoom) as f32).collect()
    };
    let sharp = (profile(frame.width, 0), profile(frame.height, 0));
    let soft = (profile(frame.width, 3), profile(frame.height, 3));

    let mut pixels = Vec::with_capacity((3 * frame.width * frame.height) as usize);
    for y in 0..frame.height as usize {
        let (columns, rows) =
            if y * count / frame.height as usize == index { &sharp } else { &soft };
        for column in columns {
            let value = 6.0 * (column + rows[y]);
            pixels.extend([140.0, 120.0, 100.0].map(|base| (base + value) as u8));
        }
    }
    pixels
}

/// The same plaid, turned clockwise about the center. It's read from profiles that are finer than
/// the pixels, and reach past the frame.
fn photograph_by_hand(frame: &Frame, index: usize, count: usize, degrees: f64) -> Vec<u8> {
    let reach = (frame.width + frame.height) as f64;
    let profile = |first_octave: i32| -> Vec<f32> {
        let wave = |at: f64, octave| (at * 1.1 / 1.93_f64.powi(octave) + f64::from(octave)).sin();
        let value = |at: f64| (first_octave..10).map(|octave| wave(at, octave)).sum::<f64>() as f32;
        (0..32 * reach as usize).map(|step| value((step as f64 + 0.5) / 16.0 - reach)).collect()
    };
    let (sharp, soft) = (profile(0), profile(3));
    let (zoom, (sine, cosine)) = (zoom_of(index), degrees.to_radians().sin_cos());

    let mut pixels = Vec::with_capacity((3 * frame.width * frame.height) as usize);
    for y in 0..frame.height {
        let waves =
            if y as usize * count / frame.height as usize == index { &sharp } else { &soft };
        let wave_at = |at: f64| waves[(16.0 * (at / zoom + reach)) as usize];
        let down = y as f64 + 0.5 - frame.height as f64 / 2.0;
        for x in 0..frame.width {
            let right = x as f64 + 0.5 - frame.width as f64 / 2.0;
            let sum = wave_at(cosine * right + sine * down) + wave_at(cosine * down - sine * right);
            pixels.extend([140.0, 120.0, 100.0].map(|base| (base + 6.0 * sum) as u8));
        }
    }
    pixels
}

/// Returns the source map. The library may allocate only this much memory of its own.
fn merge_within(memory: usize, frame: &Frame, shots: &[&[u8]]) -> (Vec<Verdict>, Vec<u16>) {
    merge_named_within(memory, frame, shots, None)
}

fn merge_named_within(
    memory: usize,
    frame: &Frame,
    shots: &[&[u8]],
    named: Option<i64>,
) -> (Vec<Verdict>, Vec<u16>) {
    let area = (frame.width * frame.height) as usize;
    let mut workspace = vec![f32::NAN; workspace_size(frame).unwrap()];
    let (mut merged, mut sources) = (vec![1; 3 * area], vec![1; area]);
    let start = Instant::now();
    let alignment = stet::Limits::new().memory(memory as _).run(|| {
        let (room, pixels, map) = (&mut workspace, &mut merged, &mut sources);
        match named {
            Some(at) => borrowed::merge_framed_like(frame, shots, at, room, pixels, map).unwrap(),
            None => borrowed::merge(frame, shots, room, pixels, map).unwrap(),
        }
    });
    let megabytes = workspace.len() * 4 / 1_000_000;
    println!("{} of {frame:?}: {:?}, {megabytes} MB of workspace", shots.len(), start.elapsed());
    (alignment.verdicts, sources)
}

const FULL_SIZE: Frame = Frame { width: 6000, height: 4000 };

/// Merges ten shots of the plaid that were turned by `turns`. Each has to be placed, and to supply
/// these columns in the middle of its own stripe. The shot that frames the picture, which is the
/// first unless one is named, has to be one that wasn't turned.
fn check_plaid(shots: &[Vec<u8>], turns: [f64; 10], named: Option<i64>, columns: Range<usize>) {
    let slices: Vec<&[u8]> = shots.iter().map(Vec::as_slice).collect();
    let (verdicts, sources) = merge_named_within(16 << 20, &FULL_SIZE, &slices, named);

    let framing = named.unwrap_or(0) as usize;
    for (index, verdict) in verdicts.iter().enumerate() {
        let Verdict::Accepted(placement) = verdict else { panic!("{index}: {verdict:?}") };
        let scale = zoom_of(index) / zoom_of(framing);
        assert!((placement.scale - scale).abs() < 1e-4, "{index}: {placement:?}");
        assert!((placement.turn - turns[index]).abs() < 0.005, "{index}: {placement:?}");
        let middle_of_stripe = &sources[(400 * index + 200) * 6000..][columns.clone()];
        assert!(middle_of_stripe.iter().all(|&source| usize::from(source) == index));
    }
}

fn ten_by_hand(turns: [f64; 10]) -> Vec<Vec<u8>> {
    (0..10).map(|index| photograph_by_hand(&FULL_SIZE, index, 10, turns[index])).collect()
}

#[test]
fn ten_shots_of_24_megapixels_are_merged_in_the_callers_memory() {
    let shots: Vec<_> = (0..10).map(|index| photograph(&FULL_SIZE, index, 10)).collect();
    check_plaid(&shots, [0.0; 10], None, 100..5900);
}

/// A fiftieth of a degree is over a pixel at the corners.
#[test]
fn ten_shots_of_24_megapixels_by_hand_are_straightened_in_the_callers_memory() {
    let turns = [0.0, 1.5, -1.5, 0.2, 0.0, 0.02, -0.7, 1.1, -0.05, 3.0];
    check_plaid(&ten_by_hand(turns), turns, None, 2000..4000);
}

#[test]
fn ten_shots_of_24_megapixels_are_framed_like_the_widest_in_the_same_memory() {
    let turns = [1.0, 1.5, -1.5, 0.2, 0.0, 0.02, -0.7, 1.1, -0.05, 0.0];
    check_plaid(&ten_by_hand(turns), turns, Some(9), 2000..4000);
}

#[test]
fn a_dish_on_a_checked_cloth_is_placed_at_24_megapixels() {
    let moved = |shift: i64| -> Vec<u8> {
        let color = |x: i64, y: i64| match (x.div_euclid(200) + y / 200) % 2 {
            _ if (2200..3200).contains(&x) && (1600..2400).contains(&y) => [180, 125, 55],
            _ if (x - 3000).pow(2) + (y - 2000).pow(2) < 1200 * 1200 => [220, 220, 215],
            0 => [230, 230, 230],
            _ => [190, 40, 40],
        };
        (0..6000 * 4000).flat_map(|at| color(at % 6000 - shift, at / 6000)).collect()
    };

    let (verdicts, _) =
        merge_within(16 << 20, &FULL_SIZE, &[&moved(0), &moved(403), &moved(-1600)]);
    let [Verdict::Accepted(first), Verdict::Accepted(second), Verdict::Excluded(_)] = &verdicts[..]
    else {
        panic!("{verdicts:?}")
    };
    assert!((second.shift_x - first.shift_x - 403.0).abs() < 0.5, "{verdicts:?}");
    assert!((second.shift_y - first.shift_y).abs() < 0.5, "{verdicts:?}");
    assert!((second.scale - first.scale).abs() < 5e-5, "{verdicts:?}");
}

/// A pale cake and two berries on a dark table. The blur averages the levels to the given power, over
/// 1.75% of the short side, on the cake's side of the frame or on the other.
fn dark_table(frame: &Frame, power: f64, is_cake_soft: bool, shift: i64) -> Vec<u8> {
    let unit = frame.width as f64 / 600.0;
    let share = |at: i64, (start, end): (f64, f64), is_soft: bool| {
        let (middle, reach) = (at as f64 + 0.5, if is_soft { 3.5 * unit } else { 0.5 });
        let overlap = (middle + reach).min(end * unit) - (middle - reach).max(start * unit);
        overlap.max(0.0) / (2.0 * reach)
    };
    let things = [
        ((220.0, 320.0), (160.0, 240.0), 195.0_f64, is_cake_soft),
        ((340.0, 360.0), (160.0, 180.0), 70.0, !is_cake_soft),
        ((350.0, 370.0), (210.0, 230.0), 70.0, !is_cake_soft),
    ];

    let table = 25.0_f64.powf(power);
    let level = |x, y| {
        let extra = things.iter().map(|&(across, down, level, is_soft)| {
            share(x, across, is_soft) * share(y, down, is_soft) * (level.powf(power) - table)
        });
        (table + extra.sum::<f64>()).powf(1.0 / power).round() as u8
    };
    let pixels = 0..frame.width * frame.height;
    pixels.flat_map(|at| [level(at % frame.width - shift, at / frame.width); 3]).collect()
}

/// A frame this large keeps only its coarser levels, which the tests in Stet are too small to reach.
/// Blur in levels is recognized only when it's clear, as README.md says, and at 3,000 pixels it isn't.
#[test]
fn blur_changes_no_scale_in_a_large_frame() {
    for (width, power) in [(3000, 2.2), (2400, 2.2), (2400, 1.0)] {
        let frame = Frame { width, height: width * 2 / 3 };
        let shots = [dark_table(&frame, power, true, 0), dark_table(&frame, power, false, 128)];
        let (verdicts, _) = merge_within(16 << 20, &frame, &[&shots[0], &shots[1]]);
        let [Verdict::Accepted(first), Verdict::Accepted(second)] = &verdicts[..] else {
            panic!("{power}: {verdicts:?}")
        };
        let center = width as f64 / 2.0;
        let shift = center * (second.scale - first.scale) + second.shift_x - first.shift_x;
        assert!((second.scale - first.scale).abs() < 0.005, "{power}: {verdicts:?}");
        assert!((shift - 128.0).abs() < 2.0, "{power}: {verdicts:?}");
    }
}

#[test]
fn the_longest_and_thinnest_frames_are_merged() {
    for (width, height) in [(65_535, 1), (1, 65_535), (65_535, 62), (15, 65_535)] {
        let frame = Frame { width, height };
        let shot = photograph(&frame, 0, 1);
        let dimmer: Vec<u8> = shot.iter().map(|value| value / 2).collect();
        let (verdicts, sources) = merge_within(64 << 20, &frame, &[&shot, &dimmer]);
        let accepted = verdicts.iter().filter(|it| matches!(it, Verdict::Accepted(_))).count();
        assert_eq!(accepted, if width.min(height) == 1 { 1 } else { 2 });
        assert_eq!(sources[sources.len() / 2], 0);
    }
}
