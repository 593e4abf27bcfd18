// A rectangle of a picture.

import ./frame { Frame }
import ./placement { Placement }

// It reaches up to `right` and `bottom`, but doesn't include them.
pub data Patch { left: Int, top: Int, right: Int, bottom: Int }

// The upright box of cells that it touches, in a plane that the placement leads into.
pub fn Patch.within(self, plane: Frame, placement: Placement) -> Patch {
  mapping = placement.mapping()
  var low = (F64.infinity(), F64.infinity()), high = (-low.0, -low.1)
  for corner in [(@left, @top), (@right, @top), (@left, @bottom), (@right, @bottom)] {
    (x, y) = mapping.point(F64(corner.0), F64(corner.1))
    (low, high) = ((min(low.0, x), min(low.1, y)), (max(high.0, x), max(high.1, y)))
  }

  Patch {
    left: low.0.floor().to_int_clamped(0, plane.width),
    top: low.1.floor().to_int_clamped(0, plane.height),
    right: high.0.ceil().to_int_clamped(0, plane.width),
    bottom: high.1.ceil().to_int_clamped(0, plane.height),
  }
}

// The same, but a long patch that's turned is cut into squares, whose boxes take in far less.
pub fn Patch.pieces_within(self, plane: Frame, placement: Placement) -> List<Patch> {
  if not placement.is_turned() { return [@within(plane, placement)] }

  side = @bottom - @top
  List.filled_by((@right - @left).ceil_div(side), index => {
    left = @left + index * side
    Patch { ..self, left, right: min(left + side, @right) }.within(plane, placement)
  })
}
