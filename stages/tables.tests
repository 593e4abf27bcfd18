// Takes photographs of a dish on a repeating cloth. The scene is 600 by 400, and a smaller frame
// shows the same view with larger pixels.

import ./frame { Frame }
import ./scenes { Camera }

// The cloth repeats after two squares.
pub data Table { weave: Weave = :checks, square: F64 = 20.0, dish: Dish = :cake }

pub type Weave = checks | gingham | stripes | diagonals | dots

// The macarons repeat too, in a row on the cake's plate. A tart is a tenth of the frame's height.
pub type Dish = cake | macarons | tart | nothing

// Where a shot is out of focus. Each pixel there is the average of the 5 by 5 around it.
pub type Soft = nowhere | top | bottom

pub const berry = [40, 45, 100]
pub const berries = [(350, 170), (370, 200), (345, 230)]

// Only the camera's zoom, shift and turn are used.
pub fn Table.photograph(
  self,
  frame: Frame,
  camera: Camera = Camera {},
  soft: Soft = :nowhere,
) -> List<u8> {
  // A pixel is the average of the scene's points that it covers.
  points = 600 / frame.width
  var pixels = List<u8>()
  for at in 0..frame.area() {
    var sum = [0; 3]
    for point in 0..points * points {
      x = F64(at % frame.width * points + point % points) - F64(points) * camera.shift_x
      y = F64(at / frame.width * points + point / points) - F64(points) * camera.shift_y
      (across, down) = ((x - 299.5) / camera.zoom, (y - 199.5) / camera.zoom)
      color = @color_at(299.5 + across + camera.turn * down, 199.5 + down - camera.turn * across)
      for channel in 0..3 { sum[channel] += color[channel] }
    }

    for total in sum { pixels.push(u8(total / (points * points))) }
  }

  match soft {
    :nowhere => pixels
    :top => softened(frame, pixels, 0, frame.height / 2)
    :bottom => softened(frame, pixels, frame.height / 2, frame.height)
  }
}

fn Table.color_at(self, x: F64, y: F64) -> [Int; 3] {
  if @dish == :cake and is_within(x - 300.0, y - 200.0, 120.0) {
    for (left, top) in berries {
      if is_within(x - F64(left), y - F64(top), 12.0) { return berry }
    }

    return if 220.0 <= x < 320.0 and 160.0 <= y < 240.0 { [180, 125, 55] } else { [220, 220, 215] }
  }

  if @dish == :macarons and is_within(x - 300.0, y - 200.0, 120.0) {
    is_macaron = [230.0, 277.0, 324.0, 371.0].any(left => is_within(x - left, y - 200.0, 20.0))
    return if is_macaron { [120, 90, 60] } else { [220, 220, 215] }
  }

  if @dish == :tart and is_within(x - 300.0, y - 200.0, 20.0) { return [180, 125, 55] }

  (across, down) = (x / @square, y / @square)
  shade = match @weave {
    :checks => 2 * ((parity(across) + parity(down)) % 2)
    :gingham => parity(across) + parity(down)
    :stripes => 2 * parity(across)
    :diagonals => 2 * parity(0.8 * across + 0.6 * down)
    :dots => 2 * Int(is_within(past_even(across), past_even(down), 0.6))
  }

  [[230, 230, 230], [210, 135, 135], [190, 40, 40]][shade]
}

fn is_within(x: F64, y: F64, radius: F64) -> Bool { x * x + y * y < radius * radius }

fn parity(position: F64) -> Int { position.floor().to_int_clamped().floor_mod(2) }

fn past_even(position: F64) -> F64 { position - 2.0 * (position / 2.0).round() }

fn softened(frame: Frame, pixels: [u8], top: Int, bottom: Int) -> List<u8> {
  List.filled_by(pixels.size, at => {
    (x, y) = (at / 3 % frame.width, at / 3 / frame.width)
    if not top <= y < bottom { return pixels[at] }

    var sum = 0, count = 0
    for row in max(y - 2, 0)..min(y + 3, frame.height) {
      for column in max(x - 2, 0)..min(x + 3, frame.width) {
        sum += pixels[3 * (row * frame.width + column) + at % 3]
        count += 1
      }
    }

    u8((sum + count / 2) / count)
  })
}
