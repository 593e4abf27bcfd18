// Reads a plane of a shot at the picture's pixels, by bilinear interpolation.

import ./frame { Frame }
import ./placement { Placement, pixel_before }

// A position between two neighboring pixels. At an edge they're the same pixel.
type Between { first: u32, second: u32, fraction: F32 }

fn Between.new(position: F64, side: Int) -> Between {
  (before, fraction) = pixel_before(position)
  Between {
    first: u32(before.clamp(0, side - 1)),
    second: u32((before + 1).clamp(0, side - 1)),
    fraction,
  }
}

// The columns that a shot covers are side by side, and start at `first_column`.
pub type Resampler { shot: Frame, placement: Placement, first_column: Int, columns: List<Between> }

pub fn Resampler.new(shot: Frame, placement: Placement, picture_width: Int) -> Resampler {
  var first_column = 0, columns = List<Between>()
  for x in 0..picture_width {
    if not placement.covers_column(shot, x) { continue }
    if columns.is_empty() { first_column = x }
    columns.push(Between(placement.x_of(x), shot.width))
  }

  Resampler { shot, placement, first_column, columns }
}

// Writes row y of the picture. Pixels that the shot doesn't cover are left as they were.
pub simd fn Resampler.write_row(self, plane: [F32], y: Int, edit row: [F32]) {
  if not @placement.covers_row(@shot, y) { return }

  rows = Between(@placement.y_of(y), @shot.height)
  above = plane.chunk(rows.first, @shot.width)
  below = plane.chunk(rows.second, @shot.width)
  var line = List.filled(@shot.width, F32(0))
  for x in 0..line.size { line[x] = mix(above[x], below[x], rows.fraction) }

  edit covered = row[@first_column..@first_column + @columns.size]
  for x, column in @columns {
    covered[x] = mix(line[column.first], line[column.second], column.fraction)
  }
}

// The whole picture, with zeros where the shot doesn't cover it.
pub fn Resampler.plane(self, plane: [F32], picture: Frame) -> List<F32> {
  var resampled = List.filled(picture.area(), F32(0))
  for y in 0..picture.height { @write_row(plane, y, edit resampled.chunk(y, picture.width)) }
  resampled
}

fn mix(first: F32, second: F32, fraction: F32) -> F32 { first + fraction * (second - first) }
