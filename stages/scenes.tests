// Takes photographs of made-up scenes. A scene is a sum of waves, so its look from any position and
// at any blur is known exactly, and none of the library's code is needed to draw it.

import math { tau }
import random
import ./frame { Frame }
import ./placement { Placement }

// The blur is a Gaussian's deviation in pixels. The scene's left and right halves lie at different
// depths. The camera zooms and turns about the center of the frame. Its turn is the tangent of the
// angle, so 0.052 is the 3 degrees that a Placement would give.
pub data Camera {
  zoom: F64 = 1.0,
  shift_x: F64 = 0.0,
  shift_y: F64 = 0.0,
  turn_tangent: F64 = 0.0,
  left_blur: F64 = 0.0,
  right_blur: F64 = 0.0,
  exposure: F64 = 1.0,
  noise: F64 = 0.0,
}

type Wave { along_x: F64, along_y: F64, phase: F64, left_height: F64, right_height: F64 }

// Each seed is a scene of its own.
pub fn photograph(frame: Frame, seed: Int, camera: Camera = Camera {}) -> List<u8> {
  waves = waves_of(seed, camera)
  var grain = random.new((1000.0 * camera.shift_x).to_int_clamped()), pixels = List<u8>()
  for at in 0..frame.area() {
    (x, y) = camera.sees(
      F64(at % frame.width) + 0.5 - F64(frame.width) / 2.0,
      F64(at / frame.width) + 0.5 - F64(frame.height) / 2.0,
    )
    var color = [140.0, 120.0, 100.0]
    for index, wave in waves {
      height = if x < 0.0 { wave.left_height } else { wave.right_height }
      value = height * (wave.along_x * x + wave.along_y * y + wave.phase).sin()
      for channel in 0..3 {
        color[channel] += if channel == index % 3 { value } else { value / 2.0 }
      }
    }

    for value in color {
      seen = camera.exposure * value + camera.noise * (2.0 * grain.float() - 1.0)
      pixels.push(u8(seen.round().to_int_clamped(0, 255)))
    }
  }

  pixels
}

// As in a real photograph, each octave has about as much contrast as the next.
fn waves_of(seed: Int, camera: Camera) -> List<Wave> {
  var rng = random.new(seed)
  List.filled_by(40, index => {
    frequency = 1.5 * 0.92.powi(index)
    direction = 2.4 * F64(index) + rng.float()
    Wave {
      along_x: frequency * direction.cos(),
      along_y: frequency * direction.sin(),
      phase: tau * rng.float(),
      left_height: 8.0 * (-0.5 * (frequency * camera.left_blur).powi(2)).exp(),
      right_height: 8.0 * (-0.5 * (frequency * camera.right_blur).powi(2)).exp(),
    }
  })
}

// Where a point of the scene is in a photograph. Both are measured from the center.
fn Camera.shows(self, x: F64, y: F64) -> (F64, F64) {
  zoom = @zoom / (1.0 + @turn_tangent * @turn_tangent)
  (zoom * (x - @turn_tangent * y) + @shift_x, zoom * (y + @turn_tangent * x) + @shift_y)
}

// The other way round.
fn Camera.sees(self, x: F64, y: F64) -> (F64, F64) {
  (across, down) = ((x - @shift_x) / @zoom, (y - @shift_y) / @zoom)
  (across + @turn_tangent * down, down - @turn_tangent * across)
}

// Where a placement puts a point, in README.md's words.
pub fn placed_point(placement: Placement, x: F64, y: F64) -> (F64, F64) {
  Placement { scale, shift_x, shift_y, turn } = placement
  t = turn.to_radians()
  (scale * (x * t.cos() - y * t.sin()) + shift_x, scale * (x * t.sin() + y * t.cos()) + shift_y)
}

// How far a placement is from the truth, in pixels, at the worst of the picture's corners.
pub fn misplacement(frame: Frame, found: Placement, picture: Camera, shot: Camera) -> F64 {
  (width, height) = (F64(frame.width), F64(frame.height))
  var worst = 0.0
  for (x, y) in [(0.0, 0.0), (width, 0.0), (0.0, height), (width, height)] {
    in_scene = picture.sees(x - width / 2.0, y - height / 2.0)
    (true_x, true_y) = shot.shows(in_scene.0, in_scene.1)
    (found_x, found_y) = placed_point(found, x, y)
    worst = max(worst, (found_x - true_x - width / 2.0).hypot(found_y - true_y - height / 2.0))
  }

  worst
}

// A placement that keeps the frame's center near the middle. It's as likely to be turned slightly,
// or by any angle, as not at all.
pub fn any_placement(frame: Frame, seed: Int) -> Placement {
  var rng = random.new(seed)
  turn = [0.0, 3.0, 180.0][rng.below(3)] * (2.0 * rng.float() - 1.0)
  about_corner = Placement { scale: 0.8 + 0.45 * rng.float(), shift_x: 0.0, shift_y: 0.0, turn }
  (x, y) = placed_point(about_corner, F64(frame.width) / 2.0, F64(frame.height) / 2.0)
  Placement {
    ..about_corner,
    shift_x: (0.3 + 0.4 * rng.float()) * F64(frame.width) - x,
    shift_y: (0.3 + 0.4 * rng.float()) * F64(frame.height) - y,
  }
}

// Whether a placement puts the center of the picture's pixel in the shot's frame, or on its edge.
pub fn is_covered(frame: Frame, placement: Placement, column: Int, row: Int) -> Bool {
  (x, y) = placed_point(placement, F64(column) + 0.5, F64(row) + 0.5)
  0.0 <= x <= F64(frame.width) and 0.0 <= y <= F64(frame.height)
}

// The root of the mean squared difference between two pictures, in levels out of 255.
pub fn difference(a: [u8], b: [u8]) -> F64 {
  require a.size == b.size

  var sum = 0
  for at in 0..a.size { sum += (Int(a[at]) - b[at]).pow(2) }
  (F64(sum) / F64(a.size)).sqrt()
}

// A picture of random pixels.
pub fn snow(frame: Frame, seed: Int) -> List<u8> {
  var rng = random.new(seed)
  List.filled_by(3 * frame.area(), _ => u8(rng.below(256)))
}
