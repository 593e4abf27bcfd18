// Takes photographs of food on a plain backdrop, where only a few outlines show how a shot lies.

import ./frame { Frame }
import ./lenses { Blur, is_within }
import ./scenes { Camera }
import ./tables { berries }

// A plate is round, and a third of the frame wide.
pub data Backdrop { color: [Int; 3] = dark, has_plate: Bool = false, food: Food = :cake }

pub const dark = [25, 25, 28]

// The cake has berries beside it. The tart is round, and in the middle of the plate.
pub type Food = cake | tart

// Everything is in focus.
pub fn Backdrop.photograph(self, frame: Frame, camera: Camera = Camera {}) -> List<u8> {
  Blur.in_light.sharp(frame, camera, (x, y) => @color_at(x, y))
}

fn Backdrop.color_at(self, x: F64, y: F64) -> [Int; 3] {
  under = if @has_plate and is_within(x - 300.0, y - 200.0, 100.0) {
    [235, 235, 230]
  } else {
    @color
  }

  if @food == :tart {
    return if is_within(x - 300.0, y - 200.0, 45.0) { [180, 125, 55] } else { under }
  }

  for (left, top) in berries {
    if is_within(x - F64(left), y - F64(top), 12.0) { return [180, 25, 35] }
  }

  // A straight edge that snapped to whole points would give the cake a false size.
  share = share_between(x, 220.0, 320.0) * share_between(y, 160.0, 240.0)
  var color = [230, 200, 140]
  for channel, edit level in color {
    light = share * F64(level).powi(2) + (1.0 - share) * F64(under[channel]).powi(2)
    level = light.sqrt().round().to_int_clamped()
  }

  color
}

// How much of the point's square lies from `start` up to `end`.
fn share_between(position: F64, start: F64, end: F64) -> F64 {
  min(position + 1.0 - start, end - position).clamp(0.0, 1.0)
}
