// Photographs a scene that has hard outlines. The scene is 600 by 400, and a smaller frame shows
// the same view with larger pixels.

import random
import ./frame { Frame }
import ./scenes { Camera }

// What a blur averages: light, as a lens does, or the stored levels, as a photo editor does.
pub table Blur | power: F64 {
  in_light     | 2.2
  in_levels    | 1.0
}

fn Blur.amounts(self) -> List<F64> { List.filled_by(256, level => F64(level).pow(@power)) }

fn Blur.level_of(self, amount: F64) -> u8 {
  u8(amount.pow(1.0 / @power).round().to_int_clamped(0, 255))
}

// Everything is in focus. Only the camera's zoom, shift and turn are used.
pub fn Blur.sharp(
  self,
  frame: Frame,
  camera: Camera,
  color_at: fn(F64, F64) -> [Int; 3],
) -> List<u8> {
  // A pixel is the average of the scene's points that it covers.
  (points, amounts) = (600 / frame.width, @amounts())
  var pixels = List<u8>()
  for at in 0..frame.area() {
    var sum = [0.0; 3]
    for point in 0..points * points {
      x = F64(at % frame.width * points + point % points) - F64(points) * camera.shift_x
      y = F64(at / frame.width * points + point / points) - F64(points) * camera.shift_y
      (across, down) = ((x - 299.5) / camera.zoom, (y - 199.5) / camera.zoom)
      color = color_at(
        299.5 + across + camera.turn_tangent * down,
        199.5 + down - camera.turn_tangent * across,
      )
      for channel in 0..3 { sum[channel] += amounts[color[channel]] }
    }

    for total in sum { pixels.push(@level_of(total / F64(points * points))) }
  }

  pixels
}

// Each soft pixel becomes the average of the square around it.
pub fn Blur.soften(
  self,
  frame: Frame,
  pixels: [u8],
  radius: Int,
  is_soft: fn(Int, Int) -> Bool,
) -> List<u8> {
  amounts = @amounts()
  along_rows = List.filled_by(pixels.size, at => {
    x = at / 3 % frame.width
    (left, right) = (max(x - radius, 0), min(x + radius + 1, frame.width))
    var sum = 0.0
    for column in left..right { sum += amounts[pixels[at + 3 * (column - x)]] }
    sum
  })

  List.filled_by(pixels.size, at => {
    (x, y) = (at / 3 % frame.width, at / 3 / frame.width)
    if not is_soft(x, y) { return pixels[at] }

    (left, right) = (max(x - radius, 0), min(x + radius + 1, frame.width))
    (top, bottom) = (max(y - radius, 0), min(y + radius + 1, frame.height))
    var sum = 0.0
    for row in top..bottom { sum += along_rows[at + 3 * frame.width * (row - y)] }
    @level_of(sum / F64((right - left) * (bottom - top)))
  })
}

// Applies the camera's exposure and noise, which come after any blur. Each seed is another grain.
pub fn developed(pixels: [u8], camera: Camera, seed: Int) -> List<u8> {
  var grain = random.new(seed), seen = List<u8>()
  for level in pixels {
    value = camera.exposure * F64(level) + camera.noise * (2.0 * grain.float() - 1.0)
    seen.push(u8(value.round().to_int_clamped(0, 255)))
  }

  seen
}

pub fn is_within(x: F64, y: F64, radius: F64) -> Bool { x * x + y * y < radius * radius }
