// Reads a plane of a shot at the picture's pixels, by bilinear interpolation.

import ./frame { Frame, Side }
import ./placement { Mapping, Placement, pixel_before, split_position }

// A position between two neighboring pixels. At an edge they're the same pixel.
type Between { first: u32, second: u32, fraction: F32 }

fn Between.new(position: F64, side: Side) -> Between {
  claim result.first < side and result.second < side

  (before, fraction) = pixel_before(position)
  Between {
    first: u32(before.clamp(0, side - 1)),
    second: u32((before + 1).clamp(0, side - 1)),
    fraction,
  }
}

// The shot at the picture's pixel (x, y), as a mix of four of its own pixels.
pub spec fn sample(shot: Frame, plane: [F32], placement: Placement, x: Int, y: Int) -> F32 {
  point = placement.mapping().center_of(x, y)
  (column, across) = split_position(point.0)
  (row, down) = split_position(point.1)
  left = mix(pixel(shot, plane, column, row), pixel(shot, plane, column, row + 1), down)
  right = mix(pixel(shot, plane, column + 1, row), pixel(shot, plane, column + 1, row + 1), down)
  mix(left, right, across)
}

// At an edge, the shot's outermost pixels stand in for missing ones.
spec fn pixel(shot: Frame, plane: [F32], x: Int, y: Int) -> F32 {
  plane.get(y.clamp(0, shot.height - 1) * shot.width + x.clamp(0, shot.width - 1)) else 0.0
}

// The columns that an unturned shot covers are side by side, and start at `first_column`. A turned
// shot has no such columns, and is read a pixel at a time.
pub type Resampler {
  pub readonly shot: Frame,
  pub readonly placement: Placement,
  mapping: Mapping,
  first_column: Size,
  columns: List<Between>,
}
  claim identical(@mapping, @placement.mapping())
  claim every at, column in @columns {
    @placement.covers_column(@shot, @first_column + at)
      and identical(column, Between(@placement.x_of(@first_column + at), @shot.width))
  }

pub fn Resampler.new(shot: Frame, placement: Placement, picture_width: Side) -> Resampler {
  claim result.shot == shot and identical(result.placement, placement)

  mapping = placement.mapping()
  var first_column = 0, columns = List<Between>()
  if placement.is_turned() {
    return Resampler { shot, placement, mapping, first_column, columns }
  }

  while first_column < picture_width and not placement.covers_column(shot, first_column) {
    first_column += 1
  }

  for x in first_column..picture_width {
    invariant columns.size == x - first_column

    if not placement.covers_column(shot, x) { break }
    columns.push(Between(placement.x_of(x), shot.width))
  }

  Resampler { shot, placement, mapping, first_column, columns }
}

// The picture's pixel (x, y), if the shot covers it.
pub inline fn Resampler.at(self, plane: [F32], x: Int, y: Int) -> F32? {
  claim if result is some(value) {
    @placement.mapping().covers(@shot, x, y)
      and identical(value, sample(@shot, plane, @placement, x, y))
  }

  if not @mapping.covers(@shot, x, y) { return none }

  point = @mapping.center_of(x, y)
  (across, down) = (Between(point.0, @shot.width), Between(point.1, @shot.height))
  (above, below) = (Int(down.first) * @shot.width, Int(down.second) * @shot.width)
  left = mix(plane[above + across.first], plane[below + across.first], down.fraction)
  right = mix(plane[above + across.second], plane[below + across.second], down.fraction)
  mix(left, right, across.fraction)
}

// Writes row y of the picture. Pixels that the shot doesn't cover are left as they were.
pub simd fn Resampler.write_row(self, plane: [F32], y: Int, edit row: [F32]) {
  claim every x, value in row {
    identical(value, (old row)[x])
      or (@placement.mapping().covers(@shot, x, y)
        and identical(value, sample(@shot, plane, @placement, x, y)))
  }

  if @placement.is_turned() {
    for x in 0..row.size {
      if @at(plane, x, y) is some(value) { row[x] = value }
    }

    return
  }

  if not @placement.covers_row(@shot, y) { return }

  rows = Between(@placement.y_of(y), @shot.height)
  above = plane.chunk(rows.first, @shot.width)
  below = plane.chunk(rows.second, @shot.width)
  var line = List.filled(@shot.width, F32(0))
  for x in 0..line.size { line[x] = mix(above[x], below[x], rows.fraction) }

  edit covered = row[@first_column..@first_column + @columns.size]
  for x, column in @columns {
    covered[x] = mix(line[column.first], line[column.second], column.fraction)
  }
}

// The whole picture, with zeros where the shot doesn't cover it.
pub fn Resampler.plane(self, plane: [F32], picture: Frame) -> List<F32> {
  var resampled = List.filled(picture.area(), F32(0))
  for y in 0..picture.height { @write_row(plane, y, edit resampled.chunk(y, picture.width)) }
  resampled
}

fn mix(first: F32, second: F32, fraction: F32) -> F32 { first + fraction * (second - first) }
