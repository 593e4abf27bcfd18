// Copies each pixel of the picture from the shot that the source map names, by bicubic
// interpolation, which keeps fine detail that a bilinear one would soften.

import ./frame { Frame }
import ./placement { Placement, pixel_before }
import ./verdict { Verdict }

pub fn paste(frame: Frame, shots: [[u8]], verdicts: [Verdict], sources: [u16], edit merged: [u8]) {
  require sources.size == frame.area(), merged.size == 3 * frame.area()

  merged.parallel_chunks(3 * frame.width, (start, edit row) => {
    y = start / row.size
    row_sources = sources.chunk(y, frame.width)
    var line = List.filled(row.size, F32(0)), x = 0
    while x < frame.width {
      source = row_sources[x]
      end = x + (row_sources[x..].find_where(other => other != source) else frame.width - x)
      :accepted(placement) = verdicts[source] else panic("the map names only accepted shots")
      paste_run(frame, shots[source], placement, (x, y), edit line, edit row[3 * x..3 * end])
      x = end
    }
  })
}

// Fills a run of pixels in one row. `line` is scratch space, as long as a row of the shot. Next to
// the shot's edge, its outermost pixels stand in for the neighbors that they lack.
simd fn paste_run(
  frame: Frame,
  shot: [u8],
  placement: Placement,
  start: (Int, Int),
  edit line: [F32],
  edit run: [u8],
) {
  (first, y) = start
  count = run.size / 3
  left = max(pixel_before(placement.x_of(first)).0 - 1, 0)
  right = min(pixel_before(placement.x_of(first + count - 1)).0 + 3, frame.width)

  (above, down) = pixel_before(placement.y_of(y))
  edit needed = line[3 * left..3 * right]
  needed.fill(0.0)
  for tap, weight in cubic_weights(down) {
    row = shot.chunk((above + tap - 1).clamp(0, frame.height - 1), 3 * frame.width)
    for at, value in row[3 * left..3 * right] { needed[at] += weight * F32(value) }
  }

  for x in 0..count {
    (before, across) = pixel_before(placement.x_of(first + x))
    var color = [F32(0.5); 3]  // The half makes the conversion below round to the nearest.
    for tap, weight in cubic_weights(across) {
      at = 3 * (before + tap - 1).clamp(0, frame.width - 1)
      for channel in 0..3 { color[channel] += weight * line[at + channel] }
    }

    for channel in 0..3 {
      run[3 * x + channel] = u8(color[channel].to_int_clamped(0, 255))
    }
  }
}

// Catmull-Rom's weights for four pixels in a line, at a point between the middle two. On a pixel
// they're exactly 0, 1, 0 and 0, so an unmoved shot is copied as it is.
inline fn cubic_weights(t: F32) -> [F32; 4] {
  [
    t * (t * (1.0 - 0.5 * t) - 0.5),
    t * t * (1.5 * t - 2.5) + 1.0,
    t * (t * (2.0 - 1.5 * t) + 0.5),
    t * t * (0.5 * t - 0.5),
  ]
}
