//! A made-up camera, pointed at a slice of cake with berries behind it. Each layer of the scene is
//! blurred by a disc, as a lens does it, and hides the layers behind.

use stet_focus_stack::Frame;

#[derive(Clone, Copy)]
pub struct Camera {
    /// The depth that's sharp, from 0 at the front to 1 at the wall.
    pub focus: f32,
    /// The blur's radius at a whole depth from the focus, as a share of the frame's height.
    pub aperture: f32,
    pub zoom: f32,
    /// Right and down, as shares of the frame's height.
    pub shift: (f32, f32),
}

impl Camera {
    /// One of a series from front to back. The lens breathes and the tripod trembles.
    pub fn in_series(index: usize, count: usize) -> Camera {
        let focus = index as f32 / (count - 1) as f32;
        let tremble = |axis| 0.008 * (hash(index as i32, axis) - 0.5);
        Camera { focus, aperture: 0.02, zoom: 1.04 - 0.04 * focus, shift: (tremble(0), tremble(1)) }
    }

    pub fn photograph(&self, frame: &Frame) -> Vec<u8> {
        let (width, height) = (frame.width as usize, frame.height as usize);
        let to_scene = |at: f32, side: usize, shift: f32| {
            ((at - side as f32 / 2.0) / height as f32 - shift) / self.zoom
        };
        let scene_x = |x| to_scene(x, width, self.shift.0);
        let scene_y = |y| to_scene(y, height, self.shift.1);

        let mut picture = vec![[0.0; 3]; width * height];
        for (color_at, depth_at) in LAYERS {
            let pixel = |x, y| pixel_mean(x, y, |x, y| color_at(scene_x(x), scene_y(y)));
            let totals: Vec<_> =
                (0..height).map(|y| running_totals((0..width).map(|x| pixel(x, y)))).collect();
            for (at, behind) in picture.iter_mut().enumerate() {
                let depth = depth_at(scene_y((at / width) as f32 + 0.5));
                let blur = self.aperture * (depth - self.focus).abs();
                let seen = disc_mean(&totals, at % width, at / width, blur * height as f32);
                *behind = [0, 1, 2].map(|c| seen[c] + (1.0 - seen[3]) * behind[c]);
            }
        }

        let grain = |at: usize| 4.0 * (hash(at as i32, (self.focus * 1e4) as i32) - 0.5);
        let values = picture.iter().flatten().enumerate();
        values.map(|(at, value)| (value + grain(at)).round() as u8).collect()
    }
}

/// Red, green, blue and opacity, averaged over four points of a pixel so that outlines are smooth.
fn pixel_mean(x: usize, y: usize, color_at: impl Fn(f32, f32) -> Option<Color>) -> [f32; 4] {
    let points = [(0.375, 0.125), (0.875, 0.375), (0.625, 0.875), (0.125, 0.625)];
    let colors = points.iter().filter_map(|(dx, dy)| color_at(x as f32 + dx, y as f32 + dy));
    colors.fold([0.0; 4], |sum, [r, g, b]| [0, 1, 2, 3].map(|c| sum[c] + [r, g, b, 1.0][c] / 4.0))
}

fn running_totals(row: impl Iterator<Item = [f32; 4]>) -> Vec<[f32; 4]> {
    let mut totals = vec![[0.0; 4]];
    for (x, pixel) in row.enumerate() {
        totals.push([0, 1, 2, 3].map(|c| totals[x][c] + pixel[c]));
    }
    totals
}

/// Even a point that's in focus is spread a little, as by any lens.
fn disc_mean(totals: &[Vec<[f32; 4]>], x: usize, y: usize, blur: f32) -> [f32; 4] {
    let radius = blur.hypot(1.2);
    let (mut sum, mut count) = ([0.0; 4], 0.0);
    let rows = totals.iter().enumerate().take(y + radius as usize + 1);
    for (row, totals) in rows.skip(y.saturating_sub(radius as usize)) {
        let reach = (radius.powi(2) - (row as f32 - y as f32).powi(2)).sqrt() as usize;
        let (left, right) = (x.saturating_sub(reach), (x + reach + 1).min(totals.len() - 1));
        sum = [0, 1, 2, 3].map(|c| sum[c] + totals[right][c] - totals[left][c]);
        count += (right - left) as f32;
    }
    sum.map(|value| value / count)
}

type Color = [f32; 3];

/// A layer's color at a point, and its depth at a height. The origin is the center of the frame.
type Layer = (fn(f32, f32) -> Option<Color>, fn(f32) -> f32);

const LAYERS: [Layer; 3] = [(room, table_depth), (berries, |_| 0.75), (cake, |_| 0.25)];

fn table_depth(y: f32) -> f32 {
    ((0.5 - y) / 0.6).clamp(0.0, 1.0)
}

fn room(x: f32, y: f32) -> Option<Color> {
    if y < -0.1 {
        return Some(lit([190.0, 208.0, 202.0], 0.92 + 0.1 * noise(70.0 * x, 5.0 * y)));
    }
    let (across, away) = (x / (y + 0.7), 1.0 / (y + 0.7));
    let stripes = [across * 9.0, away * 11.0].iter().filter(|at| at.rem_euclid(1.0) < 0.5).count();
    let cloth = [[240.0, 236.0, 226.0], [168.0, 188.0, 214.0], [104.0, 134.0, 184.0]][stripes];
    Some(lit(cloth, 0.88 + 0.16 * noise(220.0 * x, 220.0 * y)))
}

fn berries(x: f32, y: f32) -> Option<Color> {
    (0..12).find_map(|index| {
        let tier = [0, 0, 0, 0, 0, 1, 1, 1, 1, 2, 2, 2][index as usize];
        let column = (index - [0, 5, 9][tier]) as f32 + 0.5 * tier as f32;
        let across = (x - 0.16 - 0.115 * column) / 0.065;
        let down = (y - 0.02 * hash(index, 7) + 0.095 * tier as f32) / 0.065;
        let height = 1.0 - across * across - down * down;
        let color = if index % 3 == 1 { [74.0, 66.0, 140.0] } else { [214.0, 36.0, 66.0] };
        let bumps = ((11.0 * across + index as f32).sin() * (11.0 * down).sin()).abs();
        (height > 0.0).then(|| lit(color, 0.4 + 0.4 * height - 0.12 * down + 0.35 * bumps))
    })
}

fn cake(x: f32, y: f32) -> Option<Color> {
    let down = y + 0.12 + 0.012 * noise(25.0 * x, 0.0) - 0.08 * (x + 0.2);
    let across = x + 0.012 * noise(0.0, 40.0 * y);
    if !(-0.6..0.18).contains(&across) || !(0.0..0.48).contains(&down) {
        return None;
    }
    let crumb = 0.6 * noise(150.0 * x, 150.0 * y) + 0.4 * noise(55.0 * x, 55.0 * y);
    Some(match (down / 0.04) as i32 {
        0 => lit([84.0, 46.0, 30.0], 0.85 + 0.3 * crumb),
        4 | 8 => lit([250.0, 240.0, 220.0], 0.92 + 0.08 * crumb),
        _ => lit([214.0, 160.0, 86.0], 0.6 + 0.65 * crumb),
    })
}

fn lit(color: Color, light: f32) -> Color {
    color.map(|value| value * light)
}

/// Smooth noise from 0 to 1.
fn noise(x: f32, y: f32) -> f32 {
    let (left, top) = (x.floor(), y.floor());
    let mix = |a: f32, b: f32, t: f32| a + (b - a) * t * t * (3.0 - 2.0 * t);
    let along = |row| mix(hash(left as i32, row), hash(left as i32 + 1, row), x - left);
    mix(along(top as i32), along(top as i32 + 1), y - top)
}

fn hash(a: i32, b: i32) -> f32 {
    let mixed = (a as u32).wrapping_mul(0x9e37_79b1) ^ (b as u32).wrapping_mul(0x85eb_ca6b);
    let mixed = (mixed ^ (mixed >> 15)).wrapping_mul(0x2c1b_3c6d);
    ((mixed ^ (mixed >> 13)).wrapping_mul(0x297a_2d39) >> 8) as f32 / (1 << 24) as f32
}
