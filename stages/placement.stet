// Where a picture's pixels lie in a shot that's shifted and scaled.

import ./frame { Frame }

// The point (x, y) of the picture is at (scale * x + shift_x, scale * y + shift_y) in the shot.
// Points are measured in pixels from the top left corner, so the first pixel's center is (0.5,
// 0.5).
pub data Placement { scale: F64, shift_x: F64, shift_y: F64 }

pub const unmoved = Placement { scale: 1.0, shift_x: 0.0, shift_y: 0.0 }

// Where the center of one of the picture's columns is in the shot.
pub fn Placement.x_of(self, column: Int) -> F64 { @scale * (F64(column) + 0.5) + @shift_x }

pub fn Placement.y_of(self, row: Int) -> F64 { @scale * (F64(row) + 0.5) + @shift_y }

pub fn Placement.covers_column(self, shot: Frame, column: Int) -> Bool {
  0.0 <= @x_of(column) <= F64(shot.width)
}

pub fn Placement.covers_row(self, shot: Frame, row: Int) -> Bool {
  0.0 <= @y_of(row) <= F64(shot.height)
}

// The same placement, once both the picture and the shot have been resized by a factor.
pub fn Placement.resized(self, factor: F64) -> Placement {
  Placement { scale: @scale, shift_x: @shift_x * factor, shift_y: @shift_y * factor }
}

// The same placement, into a plane that has one value for each square of the shot's pixels.
pub fn Placement.into_cells(self, cell_side: Int) -> Placement {
  side = F64(cell_side)
  Placement { scale: @scale / side, shift_x: @shift_x / side, shift_y: @shift_y / side }
}

// Leads from the picture into a shot, and on from that shot into another.
pub fn Placement.then(self, next: Placement) -> Placement {
  Placement {
    scale: next.scale * @scale,
    shift_x: next.scale * @shift_x + next.shift_x,
    shift_y: next.scale * @shift_y + next.shift_y,
  }
}

// Given where one picture lies in two shots, returns where the other shot lies in this one.
pub fn Placement.seen_from(self, other: Placement) -> Placement {
  scale = @scale / other.scale
  Placement {
    scale,
    shift_x: @shift_x - scale * other.shift_x,
    shift_y: @shift_y - scale * other.shift_y,
  }
}

// The pixel whose center is at or just before a position, and how far the position is past it.
pub fn pixel_before(position: F64) -> (Int, F32) {
  before = (position - 0.5).floor()
  (before.to_int() else panic("a placement is finite"), F32(position - 0.5 - before))
}
