// The size of a picture.

// JPEG has the same limit.
pub type Side = Int where 1 <= it <= 65_535

// A width and a height, in pixels.
pub data Frame { width: Side, height: Side }

pub fn Frame.area(self) -> Size { @width * @height }

pub fn Frame.short_side(self) -> Side { min(@width, @height) }

// Each pixel of the result stands for two by two. An odd side is rounded up.
pub fn Frame.halved(self) -> Frame { Frame { width: (@width + 1) / 2, height: (@height + 1) / 2 } }

pub fn Frame.center(self) -> (F64, F64) { (F64(@width) / 2.0, F64(@height) / 2.0) }

// One of a run of pixels that spread evenly over the frame, and can't keep step with a cloth's
// checks.
pub fn Frame.scattered(self, step: Int) -> (Int, Int) {
  (step * 49_471 % 65_536 * @width / 65_536, step * 37_345 % 65_536 * @height / 65_536)
}

// The distance from the center to a corner.
pub fn Frame.radius(self) -> F64 { F64(@width).hypot(F64(@height)) / 2.0 }
