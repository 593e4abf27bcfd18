//! Five berries on a plate, on a dark table.

use stet_focus_stack::Frame;

pub const FRAME: Frame = Frame { width: 600, height: 400 };
const BERRIES: [(f64, f64); 5] =
    [(250.0, 150.0), (340.0, 130.0), (380.0, 210.0), (290.0, 280.0), (220.0, 230.0)];
pub const TABLE: [u8; 3] = [25, 25, 28];

/// The plate and then the berries on it, each as a center, a radius and a color.
pub fn dish() -> impl DoubleEndedIterator<Item = ((f64, f64), f64, [u8; 3])> {
    let plate = ((300.0, 200.0), 150.0, [235, 235, 230]);
    [plate].into_iter().chain(BERRIES.map(|center| (center, 12.0, [180, 25, 35])))
}

/// The dish among crumbs. The scene is turned clockwise about its center, and then moved. Each
/// pixel is the mean light of two by two points.
pub fn photograph(degrees: f64, right: f64, down: f64) -> Vec<u8> {
    let crumb = |k: i32| (f64::from(7 * k * k % 601), f64::from(k * k * k % 401));
    let discs = (1..=300).map(|k| (crumb(k), 3.0, [200, 160, 90])).chain(dish());

    let (sine, cosine) = degrees.to_radians().sin_cos();
    let mut points = vec![TABLE; 1200 * 800];
    for ((x, y), radius, color) in discs {
        let center_x = 300.0 + cosine * (x - 300.0) - sine * (y - 200.0) + right;
        let center_y = 200.0 + sine * (x - 300.0) + cosine * (y - 200.0) + down;
        let near = |center: f64, side: usize| {
            (2.0 * (center - radius)) as usize..side.min((2.0 * (center + radius) + 1.0) as usize)
        };
        for row in near(center_y, 800) {
            for column in near(center_x, 1200) {
                let (x, y) = (column as f64 / 2.0 + 0.25, row as f64 / 2.0 + 0.25);
                if (x - center_x).hypot(y - center_y) < radius {
                    points[1200 * row + column] = color;
                }
            }
        }
    }

    let level = |at: usize| {
        let first = at / 3 / 600 * 2400 + at / 3 % 600 * 2;
        let lights =
            [0, 1, 1200, 1201].map(|step| f64::from(points[first + step][at % 3]).powf(2.2));
        (lights.iter().sum::<f64>() / 4.0).powf(1.0 / 2.2).round() as u8
    };
    (0..3 * 600 * 400).map(level).collect()
}
