// Averages a shot over square cells of the picture, to see how much light each has, and how much of
// it is burnt out. A cell that the shot doesn't cover is NaN.

import ./coverage
import ./frame { Frame }
import ./glints
import ./luma
import ./placement { Mapping, Placement }
import ./pyramid

pub data Cells { frame: Frame, side: Int }

// The cells at the right and at the bottom may be cut short.
pub fn Cells.shape(self) -> Frame {
  Frame { width: @frame.width.ceil_div(@side), height: @frame.height.ceil_div(@side) }
}

pub fn Cells.light(self, shot: [u8], placement: Placement) -> List<F32> {
  require shot.size == 3 * @frame.area()

  @means(shot, placement, (rgb, edit row) => luma.write_light(rgb, :brightness, edit row))
}

pub fn Cells.levels(self, shot: [u8], placement: Placement) -> List<F32> {
  require shot.size == 3 * @frame.area()

  @means(shot, placement, (rgb, edit row) => luma.write_levels(rgb, :brightness, edit row))
}

// The share of each cell that's white, from 0 to 1.
pub fn Cells.burnt(self, shot: [u8], placement: Placement) -> List<F32> {
  require shot.size == 3 * @frame.area()

  @means(shot, placement, glints.write_burnt)
}

inline fn Cells.means(
  self,
  shot: [u8],
  placement: Placement,
  write_row: pure fn([u8], edit [F32]),
) -> List<F32> {
  if placement.is_turned() { return @turned_means(shot, placement, write_row) }

  (frame, shape) = (@frame, @shape())
  columns = @borders(frame.width, placement.scale, placement.shift_x)
  rows = @borders(frame.height, placement.scale, placement.shift_y)
  var means = List.filled(shape.area(), F32.nan())
  means.parallel_chunks(shape.width, (start, edit row) => {
    (top, bottom) = (rows[start / shape.width], rows[start / shape.width + 1])
    var sums = List.filled(frame.width, F32(0)), line = copy sums
    for y in top..bottom {
      write_row(shot.chunk(y, 3 * frame.width), edit line)
      pyramid.add_weighted(line, 1.0, edit sums)
    }

    for x, edit mean in row {
      count = (columns[x + 1] - columns[x]) * (bottom - top)
      if count > 0 { mean = sums[columns[x]..columns[x + 1]].sum() / F32(count) }
    }
  })

  means
}

// A turned shot's rows cut across the cells. So each of the picture's pixels stands for the shot's
// pixel that its center falls in.
inline fn Cells.turned_means(
  self,
  shot: [u8],
  placement: Placement,
  write_row: pure fn([u8], edit [F32]),
) -> List<F32> {
  (frame, shape, mapping) = (@frame, @shape(), placement.mapping())
  spans = coverage.of(frame, frame, placement)
  var means = List.filled(shape.area(), F32.nan())
  means.parallel_chunks(shape.width, (start, edit row) => {
    top = start / shape.width * @side
    bottom = min(top + @side, frame.height)
    var sums = List.filled(frame.width, F32(0)), line = copy sums
    var rgb = List.filled(3 * frame.width, u8(0))
    for y in top..bottom {
      (left, right) = (spans[y].start, spans[y].end)
      gather(frame, shot, mapping, left, y, edit rgb[3 * left..3 * right])
      write_row(rgb[3 * left..3 * right], edit line[left..right])
      pyramid.add_weighted(line[left..right], 1.0, edit sums[left..right])
    }

    for x, edit mean in row {
      (left, right) = (x * @side, min((x + 1) * @side, frame.width))
      count = spans[top..bottom].sum(span => max(min(span.end, right) - max(span.start, left), 0))
      if count > 0 { mean = sums[left..right].sum() / F32(count) }
    }
  })

  means
}

// Copies the shot's pixels for a run of the picture's, all of which it covers.
fn gather(frame: Frame, shot: [u8], mapping: Mapping, first: Int, y: Int, edit rgb: [u8]) {
  for x in 0..rgb.size / 3 {
    (right, down) = mapping.center_of(first + x, y)
    at = down.to_int_clamped(0, frame.height - 1) * frame.width
      + right.to_int_clamped(0, frame.width - 1)
    rgb.chunk(x, 3).copy_from(shot.chunk(at, 3))
  }
}

// Where the cells begin and end along one side, in the shot's pixels.
fn Cells.borders(self, length: Int, scale: F64, shift: F64) -> List<Int> {
  List.filled_by(length.ceil_div(@side) + 1, index => {
    (scale * F64(min(index * @side, length)) + shift).round().to_int_clamped(0, length)
  })
}
