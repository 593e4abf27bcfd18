//! Merges a tart on a checked cloth, in frames as large as a camera's.

use stack_photos::{merge_framed_like, Merged};
use stet_focus_stack::{Frame, Verdict};

/// The scene is 6000 by 4000, and a narrower frame shows the same view with larger pixels. `white`
/// is the color of the cloth's pale squares.
#[derive(Clone, Copy, Debug)]
struct Tart {
    width: usize,
    white: [f64; 3],
}

const PLATE: [f64; 3] = [235.0, 235.0, 230.0];
const FULL_SIZE: Tart = Tart { width: 6000, white: PLATE };

/// Light is counted in whole numbers, and a level of 255 has this much.
const WHITE_LIGHT: f64 = 65_535.0;

impl Tart {
    fn height(&self) -> usize {
        self.width * 2 / 3
    }

    /// Where a pixel's center is in the scene.
    fn point(&self, at: usize) -> (f64, f64) {
        let unit = 6000.0 / self.width as f64;
        (unit * ((at % self.width) as f64 + 0.5), unit * ((at / self.width) as f64 + 0.5))
    }

    fn distance_from_center(&self, at: usize) -> f64 {
        let (x, y) = self.point(at);
        ((x - 3000.0).powi(2) + (y - 2000.0).powi(2)).sqrt()
    }

    /// Each row's light, as running totals for each color.
    fn totals(&self) -> Vec<Vec<u32>> {
        let light = |level: f64| (WHITE_LIGHT * (level / 255.0).powf(2.2)).round() as u32;
        let [plate, pale, dark] = [PLATE, self.white, [30.0, 30.0, 60.0]].map(|it| it.map(light));
        let light_at = |at| match (self.point(at), self.distance_from_center(at)) {
            ((x, y), ..1300.0) => {
                let crumb = 12.0 * (0.13 * x).sin() * (0.13 * y).sin();
                [214.0, 170.0, 110.0].map(|level| light(level + crumb))
            }
            (_, ..1500.0) => plate,
            ((x, y), _) => [pale, dark][(x as usize / 100 + y as usize / 100) % 2],
        };
        let row = |y| {
            let mut totals = vec![0; 3];
            for (at, light) in (y * self.width..(y + 1) * self.width).flat_map(light_at).enumerate()
            {
                totals.push(totals[at] + light);
            }
            totals
        };
        (0..self.height()).map(row).collect()
    }

    /// A shot for each blur, which is a disc's radius in the scene's pixels.
    fn photographs<const N: usize>(&self, blurs: [f64; N]) -> [Vec<u8>; N] {
        let totals = &self.totals();
        std::thread::scope(|scope| {
            let radii = blurs.map(|blur| blur * self.width as f64 / 6000.0);
            radii
                .map(|radius| scope.spawn(move || blurred(totals, radius)))
                .map(|it| it.join().unwrap())
        })
    }

    /// Every shot has to be accepted.
    fn merge(&self, shots: &[Vec<u8>]) -> Merged {
        let frame = Frame { width: self.width as i64, height: self.height() as i64 };
        let merged = merge_framed_like(&frame, shots, 0).unwrap();
        let verdicts = &merged.alignment.verdicts;
        assert!(verdicts.iter().all(|it| matches!(it, Verdict::Accepted(_))), "{verdicts:?}");
        merged
    }

    /// How much a shot supplies, of the pixels at some distances from the center.
    fn share(&self, merged: &Merged, shot: u16, distances: std::ops::Range<f64>) -> f64 {
        let (mut supplied, mut all) = (0.0, 0.0);
        for (at, &source) in merged.sources.iter().enumerate() {
            if distances.contains(&self.distance_from_center(at)) {
                supplied += f64::from(source == shot);
                all += 1.0;
            }
        }
        supplied / all
    }
}

fn blurred(totals: &[Vec<u32>], radius: f64) -> Vec<u8> {
    let level = |light| (255.0 * (f64::from(light) / WHITE_LIGHT).powf(1.0 / 2.2)).round() as u8;
    let levels: Vec<u8> = (0..=u16::MAX).map(level).collect();
    let (width, reach) = (totals[0].len() / 3 - 1, radius as usize);
    let mut pixels = Vec::new();
    for y in 0..totals.len() {
        let (mut sums, mut counts) = (vec![0; 3 * width], vec![0; width]);
        for (row, line) in
            totals.iter().enumerate().take(y + reach + 1).skip(y.saturating_sub(reach))
        {
            let chord = (radius.powi(2) - (row.abs_diff(y) as f64).powi(2)).sqrt() as usize;

            // What lies past either end of the row adds nothing.
            let (inside, last) = (3 * (width - chord), &line[3 * width..]);
            let ends = &line[3 * (chord + 1)..];
            sums.iter_mut().zip(ends).for_each(|(sum, end)| *sum += end);
            sums[inside..].iter_mut().zip(last.iter().cycle()).for_each(|(sum, end)| *sum += end);
            sums[3 * chord..].iter_mut().zip(line).for_each(|(sum, start)| *sum -= start);
            for (x, count) in (0..).zip(&mut counts) {
                *count += (x + chord as u32 + 1).min(width as u32) - x.saturating_sub(chord as u32);
            }
        }
        let mean = |(at, sum): (usize, u32)| levels[(sum / counts[at / 3]).min(65_535) as usize];
        pixels.extend(sums.into_iter().enumerate().map(mean));
    }
    pixels
}

#[test]
fn a_tart_on_a_checked_cloth_keeps_its_crumb_at_24_megapixels() {
    let merged = FULL_SIZE.merge(&FULL_SIZE.photographs([0.0, 40.0, 50.0]));
    let share = FULL_SIZE.share(&merged, 0, 0.0..1200.0);
    assert!(share >= 0.95, "the sharp shot supplied {share}");

    let middle = (1950..2050).flat_map(|y| (2950..3050).map(move |x| 6000 * y + x));
    let reds: Vec<u8> = middle.map(|at| merged.pixels[3 * at]).collect();
    assert!(reds.iter().any(|&red| red <= 204) && reds.iter().any(|&red| red >= 224));
}

#[test]
fn the_tart_and_the_cloth_each_come_from_their_own_shot_at_24_megapixels() {
    let by_blur = FULL_SIZE.photographs([0.0, 20.0, 40.0, 60.0]);
    let shots = [(0, 3), (2, 1), (3, 0)].map(|(tart, rest)| {
        let pixel = |at| {
            let blur = if FULL_SIZE.distance_from_center(at) < 1300.0 { tart } else { rest };
            &by_blur[blur][3 * at..3 * at + 3]
        };
        (0..6000 * 4000).flat_map(pixel).copied().collect()
    });

    let merged = FULL_SIZE.merge(&shots);
    let shares = [(0, 0.0..1200.0), (2, 1600.0..f64::INFINITY)]
        .map(|(shot, distances)| FULL_SIZE.share(&merged, shot, distances));
    assert!(shares.iter().all(|&share| share >= 0.95), "they supplied {shares:?}");
}

/// Multiplies a shot's levels, and adds up to two levels of grain. Each seed is another grain.
fn developed(shot: &[u8], exposure: f32, seed: u64) -> Vec<u8> {
    let mut state = seed;
    let develop = |&level: &u8| {
        state = state.wrapping_mul(6_364_136_223_846_793_005).wrapping_add(1);
        let grain = (state >> 40) as f32 / (1 << 22) as f32 - 2.0;
        (exposure * f32::from(level) + grain + 0.5) as u8
    };
    shot.iter().map(develop).collect()
}

/// How much of the tart one shot supplies, beside two soft ones that have the usual exposure.
fn share_beside_soft(tart: &Tart, shot: &[u8], exposure: f32, soft: &[u8]) -> f64 {
    let shots = [developed(shot, exposure, 1), developed(soft, 1.0, 2), developed(soft, 1.0, 3)];
    tart.share(&tart.merge(&shots), 0, 0.0..1200.0)
}

const WIDTHS: [usize; 4] = [600, 1500, 3600, 6000];

/// The exposures are about a third of a stop off.
#[test]
fn at_any_size_a_darker_or_brighter_shot_supplies_the_tart_just_if_it_is_clearly_sharper() {
    for tart in WIDTHS.map(|width| Tart { width, white: PLATE }) {
        let [sharp, soft] = tart.photographs([0.0, 50.0]);
        for exposure in [0.88, 1.1] {
            let shares =
                [&sharp, &soft].map(|shot| share_beside_soft(&tart, shot, exposure, &soft));
            assert!(shares[0] >= 0.95 && shares[1] <= 0.05, "{tart:?} at {exposure}: {shares:?}");
        }
    }
}

/// Squares that are brighter than white make a blurred shot brighter, however that's measured.
#[test]
fn at_any_size_and_on_any_white_the_sharp_shot_supplies_the_tart() {
    for width in WIDTHS {
        for tart in [PLATE, [300.0; 3]].map(|white| Tart { width, white }) {
            let [sharp, soft] = tart.photographs([0.0, 50.0]);
            let share = share_beside_soft(&tart, &sharp, 1.0, &soft);
            assert!(share >= 0.95, "{tart:?}: {share}");
        }
    }
}
