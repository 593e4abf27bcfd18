// Works out which of the picture's pixels a shot covers. In each row they're side by side.

import parallel
import ./frame { Frame }
import ./placement { Mapping, Placement }

// The columns from `start` up to `end`, which isn't one of them.
pub data Span { start: Size, end: Size }

pub fn Span.is_empty(self) -> Bool { @end <= @start }

// The span for each row of the picture.
pub fn of(picture: Frame, shot: Frame, placement: Placement) -> List<Span> {
  claim result.size == picture.height
  claim every y, span in result {
    span.start <= span.end <= picture.width
      and every x in span.start..span.end { placement.mapping().covers(shot, x, y) }
  }

  if placement.is_turned() {
    mapping = placement.mapping()
    return parallel.filled_by(picture.height, y => {
      first_run(picture.width, x => mapping.covers(shot, x, y))
    })
  }

  columns = first_run(picture.width, x => placement.covers_column(shot, x))
  List.filled_by(picture.height, y => {
    if placement.covers_row(shot, y) { columns } else { Span { start: 0, end: 0 } }
  })
}

inline fn first_run(width: Size, is_covered: pure fn(Int) -> Bool) -> Span {
  var start = 0
  while start < width and not is_covered(start) { start += 1 }

  var end = start
  while end < width and is_covered(end) { end += 1 }
  Span { start, end }
}
