// Takes photographs of a dish on a repeating cloth.

import ./frame { Frame }
import ./lenses { Blur, is_within }
import ./scenes { Camera }

// The cloth repeats after two squares.
pub data Table { weave: Weave = :checks, square: F64 = 20.0, dish: Dish = :cake }

pub type Weave = checks | gingham | stripes | diagonals | dots

// The macarons repeat too, in a row on the cake's plate. A tart is a tenth of the frame's height.
pub type Dish = cake | macarons | tart | nothing

// Where a shot is out of focus. Each pixel there is the average of the 5 by 5 around it.
pub type Soft = nowhere | top | bottom

pub const berry = [40, 45, 100]
pub const berries = [(350, 170), (370, 200), (345, 230)]

// Only the camera's zoom, shift and turn are used.
pub fn Table.photograph(
  self,
  frame: Frame,
  camera: Camera = Camera {},
  soft: Soft = :nowhere,
  blur: Blur = :in_levels,
) -> List<u8> {
  pixels = blur.sharp(frame, camera, (x, y) => @color_at(x, y))
  match soft {
    :nowhere => pixels
    :top => blur.soften(frame, pixels, 2, (_, y) => y < frame.height / 2)
    :bottom => blur.soften(frame, pixels, 2, (_, y) => y >= frame.height / 2)
  }
}

fn Table.color_at(self, x: F64, y: F64) -> [Int; 3] {
  if @dish == :cake and is_within(x - 300.0, y - 200.0, 120.0) {
    for (left, top) in berries {
      if is_within(x - F64(left), y - F64(top), 12.0) { return berry }
    }

    return if 220.0 <= x < 320.0 and 160.0 <= y < 240.0 { [180, 125, 55] } else { [220, 220, 215] }
  }

  if @dish == :macarons and is_within(x - 300.0, y - 200.0, 120.0) {
    is_macaron = [230.0, 277.0, 324.0, 371.0].any(left => is_within(x - left, y - 200.0, 20.0))
    return if is_macaron { [120, 90, 60] } else { [220, 220, 215] }
  }

  if @dish == :tart and is_within(x - 300.0, y - 200.0, 20.0) { return [180, 125, 55] }

  (across, down) = (x / @square, y / @square)
  shade = match @weave {
    :checks => 2 * ((parity(across) + parity(down)) % 2)
    :gingham => parity(across) + parity(down)
    :stripes => 2 * parity(across)
    :diagonals => 2 * parity(0.8 * across + 0.6 * down)
    :dots => 2 * Int(is_within(past_even(across), past_even(down), 0.6))
  }

  [[230, 230, 230], [210, 135, 135], [190, 40, 40]][shade]
}

fn parity(position: F64) -> Int { position.floor().to_int_clamped().floor_mod(2) }

fn past_even(position: F64) -> F64 { position - 2.0 * (position / 2.0).round() }
