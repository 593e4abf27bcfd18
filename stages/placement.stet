// Where a picture's pixels lie in a shot that's shifted, scaled and turned.

import ./frame { Frame }

// The turn t is in degrees, clockwise. The point (x, y) of the picture is in the shot at
// (scale * (x cos t - y sin t) + shift_x, scale * (x sin t + y cos t) + shift_y). Points are
// measured in pixels from the top left corner, so the first pixel's center is (0.5, 0.5).
pub data Placement { scale: F64, shift_x: F64, shift_y: F64, turn: F64 = 0.0 }

pub const unmoved = Placement { scale: 1.0, shift_x: 0.0, shift_y: 0.0 }

pub fn Placement.is_turned(self) -> Bool { @turn != 0.0 }

// Where the center of one of the picture's columns is in the shot. This and the next three are for
// a shot that isn't turned, whose columns and rows can be worked out apart.
pub fn Placement.x_of(self, column: Int) -> F64 { @scale * (F64(column) + 0.5) + @shift_x }

pub fn Placement.y_of(self, row: Int) -> F64 { @scale * (F64(row) + 0.5) + @shift_y }

pub fn Placement.covers_column(self, shot: Frame, column: Int) -> Bool {
  0.0 <= @x_of(column) <= F64(shot.width)
}

pub fn Placement.covers_row(self, shot: Frame, row: Int) -> Bool {
  0.0 <= @y_of(row) <= F64(shot.height)
}

// A placement that's ready for many points, with the sine and cosine of its turn.
pub data Mapping { placement: Placement, sine: F64, cosine: F64 }

pub fn Placement.mapping(self) -> Mapping {
  Mapping { placement: self, sine: @turn.to_radians().sin(), cosine: @turn.to_radians().cos() }
}

// Where a point of the picture is in the shot.
pub inline fn Mapping.point(self, x: F64, y: F64) -> (F64, F64) {
  Placement { scale, shift_x, shift_y, .. } = @placement
  if not @placement.is_turned() { return (scale * x + shift_x, scale * y + shift_y) }
  (scale * (x * @cosine - y * @sine) + shift_x, scale * (x * @sine + y * @cosine) + shift_y)
}

pub inline fn Mapping.center_of(self, column: Int, row: Int) -> (F64, F64) {
  @point(F64(column) + 0.5, F64(row) + 0.5)
}

pub inline fn Mapping.covers(self, shot: Frame, column: Int, row: Int) -> Bool {
  (x, y) = @center_of(column, row)
  0.0 <= x <= F64(shot.width) and 0.0 <= y <= F64(shot.height)
}

pub fn Placement.place_of(self, point: (F64, F64)) -> (F64, F64) {
  @mapping().point(point.0, point.1)
}

// How far apart two placements put a corner of the picture, at the worst.
pub fn Placement.distance_from(self, other: Placement, frame: Frame) -> F64 {
  (width, height) = (F64(frame.width), F64(frame.height))
  var worst = 0.0
  for corner in [(0.0, 0.0), (width, 0.0), (0.0, height), (width, height)] {
    (ours, theirs) = (@place_of(corner), other.place_of(corner))
    worst = max(worst, (ours.0 - theirs.0).hypot(ours.1 - theirs.1))
  }

  worst
}

// The same scale and turn, but shifted so that a point of the picture is at a place in the shot.
pub fn Placement.pinned(self, point: (F64, F64), place: (F64, F64)) -> Placement {
  (x, y) = Placement { ..self, shift_x: 0.0, shift_y: 0.0 }.place_of(point)
  Placement { ..self, shift_x: place.0 - x, shift_y: place.1 - y }
}

// The same placement, once both the picture and the shot have been resized by a factor.
pub fn Placement.resized(self, factor: F64) -> Placement {
  Placement { ..self, shift_x: @shift_x * factor, shift_y: @shift_y * factor }
}

// The same placement, into a plane that has one value for each square of the shot's pixels.
pub fn Placement.into_cells(self, cell_side: Int) -> Placement {
  side = F64(cell_side)
  Placement { ..self, scale: @scale / side, shift_x: @shift_x / side, shift_y: @shift_y / side }
}

// Leads from the picture into a shot, and on from that shot into another.
pub fn Placement.then(self, next: Placement) -> Placement {
  (shift_x, shift_y) = next.place_of((@shift_x, @shift_y))
  Placement { scale: next.scale * @scale, shift_x, shift_y, turn: within_circle(@turn + next.turn) }
}

// Given where one picture lies in two shots, returns where the other shot lies in this one.
pub fn Placement.seen_from(self, other: Placement) -> Placement {
  between = Placement {
    ..unmoved,
    scale: @scale / other.scale,
    turn: within_circle(@turn - other.turn),
  }

  between.pinned((other.shift_x, other.shift_y), (@shift_x, @shift_y))
}

// The same turn, from -180 to 180 degrees.
fn within_circle(turn: F64) -> F64 { turn - 360.0 * (turn / 360.0).round() }

// The pixel whose center is at or just before a position, and how far the position is past it.
pub fn pixel_before(position: F64) -> (Int, F32) {
  claim identical(result, split_position(position))

  before = (position - 0.5).floor()
  (before.to_int() else panic("a placement is finite"), F32(position - 0.5 - before))
}

// The same for claims, which can't use what may panic.
pub spec fn split_position(position: F64) -> (Int, F32) {
  before = (position - 0.5).floor()
  (before.to_int() else 0, F32(position - 0.5 - before))
}
