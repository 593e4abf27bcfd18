// A rectangle of a picture.

import ./frame { Frame }
import ./placement { Placement }

// It reaches up to `right` and `bottom`, but doesn't include them.
pub data Patch { left: Int, top: Int, right: Int, bottom: Int }

// The cells that it touches, in a plane that the placement leads into.
pub fn Patch.within(self, plane: Frame, placement: Placement) -> Patch {
  Placement { scale, shift_x, shift_y } = placement
  Patch {
    left: (scale * F64(@left) + shift_x).floor().to_int_clamped(0, plane.width),
    top: (scale * F64(@top) + shift_y).floor().to_int_clamped(0, plane.height),
    right: (scale * F64(@right) + shift_x).ceil().to_int_clamped(0, plane.width),
    bottom: (scale * F64(@bottom) + shift_y).ceil().to_int_clamped(0, plane.height),
  }
}
