// Works out which of the picture's pixels a shot covers. In each row they're side by side.

import parallel
import ./frame { Frame }
import ./placement { Mapping, Placement, unmoved }

// The columns from `start` up to `end`, which isn't one of them.
pub data Span { start: Size, end: Size }

pub fn Span.is_empty(self) -> Bool { @end <= @start }

pub fn Span.shared_with(self, other: Span) -> Span {
  Span { start: max(@start, other.start), end: min(@end, other.end) }
}

// The verdict's formula puts the picture's point (x, y) in the shot's frame, or on its edge.
pub spec fn is_inside(frame: Frame, placement: Placement, x: F64, y: F64) -> Bool {
  t = placement.turn.to_radians()
  (right, down) = if placement.turn == 0.0 {
    (x, y)
  } else {
    (x * t.cos() - y * t.sin(), x * t.sin() + y * t.cos())
  }

  0.0 <= placement.scale * right + placement.shift_x <= F64(frame.width)
    and 0.0 <= placement.scale * down + placement.shift_y <= F64(frame.height)
}

// The span for each row of the picture.
pub fn of(picture: Frame, shot: Frame, placement: Placement) -> List<Span> {
  claim result.size == picture.height
  claim every y, span in result {
    span.start <= span.end <= picture.width
      and every x in span.start..span.end { placement.mapping().covers(shot, x, y) }
  }

  if placement.is_turned() {
    mapping = placement.mapping()
    return parallel.filled_by(picture.height, y => {
      first_run(picture.width, x => mapping.covers(shot, x, y))
    })
  }

  columns = first_run(picture.width, x => placement.covers_column(shot, x))
  List.filled_by(picture.height, y => {
    if placement.covers_row(shot, y) { columns } else { Span { start: 0, end: 0 } }
  })
}

inline fn first_run(width: Size, is_covered: pure fn(Int) -> Bool) -> Span {
  var start = 0
  while start < width and not is_covered(start) { start += 1 }

  var end = start
  while end < width and is_covered(end) { end += 1 }
  Span { start, end }
}

// Leads from a pixel that a shot doesn't cover to the nearest that it does. The picture and the
// shot have the same frame.
pub type Outline {
  frame: Frame,
  pub readonly spans: List<Span>,
  rows: Span,
  forth: Mapping,
  back: Mapping,
}
  claim @rows.end <= @spans.size and every y in @rows.start..@rows.end { not @spans[y].is_empty() }

pub fn Outline.new(frame: Frame, placement: Placement) -> Outline {
  spans = of(frame, frame, placement)
  rows = first_run(frame.height, y => not spans[y].is_empty())
  Outline {
    frame,
    spans,
    rows,
    forth: placement.mapping(),
    back: unmoved.seen_from(placement).mapping(),
  }
}

// It's the pixel itself if the shot covers it, or covers none.
pub fn Outline.nearest(self, x: Int, y: Int) -> (Int, Int) {
  require 0 <= y < @spans.size
  claim never panics

  if @spans[y].start <= x < @spans[y].end or @rows.is_empty() { return (x, y) }

  // On a sloping edge, a row that's just outside it would be covered only far along.
  margin = if @forth.placement.is_turned() { 1.0 } else { 0.0 }
  (right, down) = @forth.center_of(x, y)
  inside = @back.point(
    max(min(right, F64(@frame.width) - margin), margin),
    max(min(down, F64(@frame.height) - margin), margin),
  )

  row = inside.1.to_int_clamped(@rows.start, @rows.end - 1)
  (inside.0.to_int_clamped(@spans[row].start, @spans[row].end - 1), row)
}
