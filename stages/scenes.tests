// Takes photographs of made-up scenes. A scene is a sum of waves, so its look from any position and
// at any blur is known exactly, and none of the library's code is needed to draw it.

import math { tau }
import random
import ./frame { Frame }
import ./placement { Placement }

// The blur is a Gaussian's deviation in pixels. The scene's left and right halves lie at different
// depths. The camera zooms and turns about the center of the frame.
pub data Camera {
  zoom: F64 = 1.0,
  shift_x: F64 = 0.0,
  shift_y: F64 = 0.0,
  turn: F64 = 0.0,
  left_blur: F64 = 0.0,
  right_blur: F64 = 0.0,
  exposure: F64 = 1.0,
  noise: F64 = 0.0,
}

type Wave { along_x: F64, along_y: F64, phase: F64, left_height: F64, right_height: F64 }

// Each seed is a scene of its own.
pub fn photograph(frame: Frame, seed: Int, camera: Camera = Camera {}) -> List<u8> {
  waves = waves_of(seed, camera)
  var grain = random.new((1000.0 * camera.shift_x).to_int_clamped()), pixels = List<u8>()
  for at in 0..frame.area() {
    across = (F64(at % frame.width) + 0.5 - F64(frame.width) / 2.0 - camera.shift_x) / camera.zoom
    down = (F64(at / frame.width) + 0.5 - F64(frame.height) / 2.0 - camera.shift_y) / camera.zoom
    (x, y) = (across + camera.turn * down, down - camera.turn * across)
    var color = [140.0, 120.0, 100.0]
    for index, wave in waves {
      height = if x < 0.0 { wave.left_height } else { wave.right_height }
      value = height * (wave.along_x * x + wave.along_y * y + wave.phase).sin()
      for channel in 0..3 {
        color[channel] += if channel == index % 3 { value } else { value / 2.0 }
      }
    }

    for value in color {
      seen = camera.exposure * value + camera.noise * (2.0 * grain.float() - 1.0)
      pixels.push(u8(seen.round().to_int_clamped(0, 255)))
    }
  }

  pixels
}

// As in a real photograph, each octave has about as much contrast as the next.
fn waves_of(seed: Int, camera: Camera) -> List<Wave> {
  var rng = random.new(seed)
  List.filled_by(40, index => {
    frequency = 1.5 * 0.92.powi(index)
    direction = 2.4 * F64(index) + rng.float()
    Wave {
      along_x: frequency * direction.cos(),
      along_y: frequency * direction.sin(),
      phase: tau * rng.float(),
      left_height: 8.0 * (-0.5 * (frequency * camera.left_blur).powi(2)).exp(),
      right_height: 8.0 * (-0.5 * (frequency * camera.right_blur).powi(2)).exp(),
    }
  })
}

// How far a placement is from the truth, in pixels, at the worst of the picture's corners.
pub fn misplacement(frame: Frame, found: Placement, picture: Camera, shot: Camera) -> F64 {
  (width, height) = (F64(frame.width), F64(frame.height))
  var worst = 0.0
  for (x, y) in [(0.0, 0.0), (width, 0.0), (0.0, height), (width, height)] {
    true_x = (x - width / 2.0 - picture.shift_x) / picture.zoom * shot.zoom + shot.shift_x
    true_y = (y - height / 2.0 - picture.shift_y) / picture.zoom * shot.zoom + shot.shift_y
    off_x = found.scale * x + found.shift_x - (true_x + width / 2.0)
    off_y = found.scale * y + found.shift_y - (true_y + height / 2.0)
    worst = max(worst, off_x.hypot(off_y))
  }

  worst
}

// The root of the mean squared difference between two pictures, in levels out of 255.
pub fn difference(a: [u8], b: [u8]) -> F64 {
  require a.size == b.size

  var sum = 0
  for at in 0..a.size { sum += (Int(a[at]) - b[at]).pow(2) }
  (F64(sum) / F64(a.size)).sqrt()
}

// A picture of random pixels.
pub fn snow(frame: Frame, seed: Int) -> List<u8> {
  var rng = random.new(seed)
  List.filled_by(3 * frame.area(), _ => u8(rng.below(256)))
}
