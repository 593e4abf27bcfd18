// How well two planes match at every shift, by the sum of their products where they overlap. A long
// shift overlaps less, and so scores less.

import parallel
import ./frame { Frame }
import ./placement { Placement }
import ./pyramid

// How far the shifts go each way, in pixels.
pub data Reach { across: Int, down: Int }

// Most of the way across a frame, but not so far that a long thin one takes minutes.
pub fn wide_reach(frame: Frame) -> Reach {
  Reach { across: min(2 * frame.width / 3, 48), down: min(2 * frame.height / 3, 48) }
}

pub type Overlaps { reach: Reach, rows: List<List<F32>> }

pub fn Overlaps.new(frame: Frame, picture: [F32], shot: [F32], reach: Reach) -> Overlaps {
  rows = parallel.filled_by(2 * reach.down + 1, index => {
    down = index - reach.down
    var scores = List.filled(2 * reach.across + 1, F32(0)), of_row = copy scores
    var padded = List.filled(frame.width + 2 * reach.across, F32(0))
    for y in max(-down, 0)..frame.height - max(down, 0) {
      padded[reach.across..][..frame.width].copy_from(shot.chunk(y + down, frame.width))
      score_row(picture.chunk(y, frame.width), padded, edit of_row)
      pyramid.add_weighted(of_row, 1.0, edit scores)
    }

    scores
  })

  Overlaps { reach, rows }
}

// Each row is summed apart, since one F32 would lose count of a whole plane's small products.
simd fn score_row(row: [F32], padded: [F32], edit scores: [F32]) {
  scores.fill(0.0)

  // Four pixels at a time, since one is slowed by storing the scores.
  fours = row.size / 4 * 4
  for x in 0..fours by 4 {
    (a, b, c, d) = (row[x], row[x + 1], row[x + 2], row[x + 3])
    near = padded[x..x + scores.size + 3]
    for at in 0..scores.size {
      scores[at] += (a * near[at] + b * near[at + 1]) + (c * near[at + 2] + d * near[at + 3])
    }
  }

  for x in fours..row.size {
    pyramid.add_weighted(padded[x..x + scores.size], row[x], edit scores)
  }
}

pub fn Overlaps.at(self, across: Int, down: Int) -> F32 {
  @rows[down + @reach.down][across + @reach.across]
}

// If no neighbor beats this shift, returns the top of its peak, to a fraction of a pixel.
pub fn Overlaps.peak(self, across: Int, down: Int) -> Placement? {
  top = @at(across, down)
  for y in down - 1..=down + 1 {
    for x in across - 1..=across + 1 {
      if @at(x, y) > top { return none }
    }
  }

  Placement {
    scale: 1.0,
    shift_x: F64(across) + vertex(@at(across - 1, down), top, @at(across + 1, down)),
    shift_y: F64(down) + vertex(@at(across, down - 1), top, @at(across, down + 1)),
  }
}

// How far the top of a parabola through three values is from the middle one.
fn vertex(before: F32, middle: F32, after: F32) -> F64 {
  bend = (middle - before) + (middle - after)
  if bend > 0.0 { F64(0.5 * (after - before) / bend) } else { 0.0 }
}
