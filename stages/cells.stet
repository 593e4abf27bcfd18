// Averages a shot over square cells of the picture, to see how much light each has, and how much of
// it is burnt out. A cell that the shot doesn't cover is NaN.

import ./frame { Frame }
import ./glints
import ./luma
import ./placement { Placement }
import ./pyramid

pub data Cells { frame: Frame, side: Int }

// The cells at the right and at the bottom may be cut short.
pub fn Cells.shape(self) -> Frame {
  Frame { width: @frame.width.ceil_div(@side), height: @frame.height.ceil_div(@side) }
}

pub fn Cells.light(self, shot: [u8], placement: Placement) -> List<F32> {
  @means(shot, placement, luma.write_light)
}

// The share of each cell that's white, from 0 to 1.
pub fn Cells.burnt(self, shot: [u8], placement: Placement) -> List<F32> {
  @means(shot, placement, glints.write_burnt)
}

inline fn Cells.means(
  self,
  shot: [u8],
  placement: Placement,
  write_row: pure fn([u8], edit [F32]),
) -> List<F32> {
  (frame, shape) = (@frame, @shape())
  columns = @borders(frame.width, placement.scale, placement.shift_x)
  rows = @borders(frame.height, placement.scale, placement.shift_y)
  var means = List.filled(shape.area(), F32.nan())
  means.parallel_chunks(shape.width, (start, edit row) => {
    (top, bottom) = (rows[start / shape.width], rows[start / shape.width + 1])
    var sums = List.filled(frame.width, F32(0)), line = copy sums
    for y in top..bottom {
      write_row(shot.chunk(y, 3 * frame.width), edit line)
      pyramid.add_weighted(line, 1.0, edit sums)
    }

    for x, edit mean in row {
      count = (columns[x + 1] - columns[x]) * (bottom - top)
      if count > 0 { mean = sums[columns[x]..columns[x + 1]].sum() / F32(count) }
    }
  })

  means
}

// Where the cells begin and end along one side, in the shot's pixels.
fn Cells.borders(self, length: Int, scale: F64, shift: F64) -> List<Int> {
  List.filled_by(length.ceil_div(@side) + 1, index => {
    (scale * F64(min(index * @side, length)) + shift).round().to_int_clamped(0, length)
  })
}
