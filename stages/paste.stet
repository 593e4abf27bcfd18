// Copies each pixel of the picture from the shot that the source map names, by bicubic
// interpolation, which keeps fine detail that a bilinear one would soften.

import parallel
import ./frame { Frame }
import ./placement { Placement, pixel_before, split_position }
import ./source_map
import ./verdict { Verdict }

// A channel of the shot's pixel that's nearest to a column and a row, which is always one of its
// own.
spec fn nearest(frame: Frame, shot: [u8], column: Int, row: Int, channel: Int) -> F32 {
  (x, y) = (column.clamp(0, frame.width - 1), row.clamp(0, frame.height - 1))
  F32(shot.get(3 * (y * frame.width + x) + channel) else 0)
}

// Mixes four pixels of one column, at a height in the shot.
spec fn in_column(frame: Frame, shot: [u8], column: Int, height: F64, channel: Int) -> F32 {
  (above, down) = split_position(height)
  weights = cubic_weights(down)
  weights[0] * nearest(frame, shot, column, above - 1, channel)
    + weights[1] * nearest(frame, shot, column, above, channel)
    + weights[2] * nearest(frame, shot, column, above + 1, channel)
    + weights[3] * nearest(frame, shot, column, above + 2, channel)
}

// A channel of the picture's pixel (x, y), from the four by four of the shot's pixels around it.
spec fn interpolated(
  frame: Frame,
  shot: [u8],
  placement: Placement,
  x: Int,
  y: Int,
  channel: Int,
) -> Int {
  point = placement.mapping().center_of(x, y)
  (before, across) = split_position(point.0)
  weights = cubic_weights(across)
  value = 0.5
    + weights[0] * in_column(frame, shot, before - 1, point.1, channel)
    + weights[1] * in_column(frame, shot, before, point.1, channel)
    + weights[2] * in_column(frame, shot, before + 1, point.1, channel)
    + weights[3] * in_column(frame, shot, before + 2, point.1, channel)
  value.to_int_clamped(0, 255)
}

spec fn is_pasted(
  frame: Frame,
  shots: [[u8]],
  verdicts: [Verdict],
  source: Int,
  x: Int,
  y: Int,
  channel: Int,
  value: Int,
) -> Bool {
  0 <= source < min(shots.size, verdicts.size)
    and verdicts[source] is :accepted(placement)
    and value == interpolated(frame, shots[source], placement, x, y, channel)
}

pub fn paste(frame: Frame, shots: [[u8]], verdicts: [Verdict], sources: [u16], edit merged: [u8]) {
  require sources.size == frame.area(), merged.size == 3 * frame.area()

  // Each pixel is interpolated from the shot that the map names, at a point inside its frame.
  proved require source_map.is_valid(frame, verdicts, sources)
  claim every y in 0..frame.height {
    every at in 0..3 * frame.width {
      is_pasted(
        frame,
        shots,
        verdicts,
        sources[y * frame.width + at / 3],
        at / 3,
        y,
        at % 3,
        merged[y * (3 * frame.width) + at],
      )
    }
  }

  parallel.each_index(frame.height, y => {
    paste_row(
      frame,
      shots,
      verdicts,
      y,
      sources.chunk(y, frame.width),
      edit merged.chunk(y, 3 * frame.width),
    )
  })
}

fn paste_row(
  frame: Frame,
  shots: [[u8]],
  verdicts: [Verdict],
  y: Int,
  sources: [u16],
  edit row: [u8],
) {
  require sources.size == frame.width, row.size == 3 * frame.width
  claim every at, value in row {
    is_pasted(frame, shots, verdicts, sources[at / 3], at / 3, y, at % 3, value)
  }

  var line = List.filled(row.size, F32(0)), x = 0
  while x < frame.width {
    source = sources[x]
    end = x + (sources[x..].find_where(other => other != source) else frame.width - x)
    :accepted(placement) = verdicts[source] else panic("the map names only accepted shots")
    if placement.is_turned() {
      paste_turned_run(frame, shots[source], placement, x, y, edit row[3 * x..3 * end])
    } else {
      paste_run(frame, shots[source], placement, x, y, edit line, edit row[3 * x..3 * end])
    }

    x = end
  }
}

// Fills a run of pixels in one row. Next to the shot's edge, its outermost pixels stand in for the
// neighbors that they lack.
fn paste_turned_run(
  frame: Frame,
  shot: [u8],
  placement: Placement,
  first: Int,
  y: Int,
  edit run: [u8],
) {
  require run.size % 3 == 0
  claim every at, value in run {
    value == interpolated(frame, shot, placement, first + at / 3, y, at % 3)
  }

  mapping = placement.mapping()
  for x in 0..run.size / 3 {
    point = mapping.center_of(first + x, y)
    (before, across) = pixel_before(point.0)
    (above, down) = pixel_before(point.1)
    (weights, row_weights) = (cubic_weights(across), cubic_weights(down))
    for channel in 0..3 {
      invariant every at in 0..3 * x + channel {
        run[at] == interpolated(frame, shot, placement, first + at / 3, y, at % 3)
      }

      taps = [
        mix_column(frame, shot, before - 1, above, row_weights, channel),
        mix_column(frame, shot, before, above, row_weights, channel),
        mix_column(frame, shot, before + 1, above, row_weights, channel),
        mix_column(frame, shot, before + 2, above, row_weights, channel),
      ]

      prove identical(taps[0], in_column(frame, shot, before - 1, point.1, channel))
      prove identical(taps[1], in_column(frame, shot, before, point.1, channel))
      prove identical(taps[2], in_column(frame, shot, before + 1, point.1, channel))
      prove identical(taps[3], in_column(frame, shot, before + 2, point.1, channel))
      value = 0.5
        + weights[0] * taps[0]
        + weights[1] * taps[1]
        + weights[2] * taps[2]
        + weights[3] * taps[3]
      run[3 * x + channel] = u8(value.to_int_clamped(0, 255))
    }
  }
}

inline fn mix_column(
  frame: Frame,
  shot: [u8],
  column: Int,
  above: Int,
  weights: [F32; 4],
  channel: Int,
) -> F32 {
  weights[0] * level_near(frame, shot, column, above - 1, channel)
    + weights[1] * level_near(frame, shot, column, above, channel)
    + weights[2] * level_near(frame, shot, column, above + 1, channel)
    + weights[3] * level_near(frame, shot, column, above + 2, channel)
}

inline fn level_near(frame: Frame, shot: [u8], column: Int, row: Int, channel: Int) -> F32 {
  claim identical(result, nearest(frame, shot, column, row, channel))

  F32(shot[3 * row.clamp(0, frame.height - 1) * frame.width + place_of(frame, column, 0) + channel])
}

// The same for a shot that isn't turned, where neighbors can share the work of mixing its rows.
// `line` is scratch space, as long as a row of the shot.
simd fn paste_run(
  frame: Frame,
  shot: [u8],
  placement: Placement,
  first: Int,
  y: Int,
  edit line: [F32],
  edit run: [u8],
) {
  require run.size % 3 == 0, not placement.is_turned()
  claim every at, value in run {
    value == interpolated(frame, shot, placement, first + at / 3, y, at % 3)
  }

  count = run.size / 3
  left = max(pixel_before(placement.x_of(first)).0 - 1, 0)
  right = min(pixel_before(placement.x_of(first + count - 1)).0 + 3, frame.width)

  // Only this part is read below, since the rest may be left over from another shot.
  edit needed = line[3 * left..3 * right]
  mix_rows(frame, shot, placement, left, y, edit needed)
  for x in 0..count {
    invariant every at in 0..3 * x {
      run[at] == interpolated(frame, shot, placement, first + at / 3, y, at % 3)
    }

    (before, across) = pixel_before(placement.x_of(first + x))
    weights = cubic_weights(across)
    (a, b) = (place_of(frame, before - 1, left), place_of(frame, before, left))
    (c, d) = (place_of(frame, before + 1, left), place_of(frame, before + 2, left))
    for channel in 0..3 {
      invariant every at in 0..3 * x + channel {
        run[at] == interpolated(frame, shot, placement, first + at / 3, y, at % 3)
      }

      taps = [needed[a + channel], needed[b + channel], needed[c + channel], needed[d + channel]]
      prove identical(taps[0], in_column(frame, shot, before - 1, placement.y_of(y), channel))
      prove identical(taps[1], in_column(frame, shot, before, placement.y_of(y), channel))
      prove identical(taps[2], in_column(frame, shot, before + 1, placement.y_of(y), channel))
      prove identical(taps[3], in_column(frame, shot, before + 2, placement.y_of(y), channel))

      // The half makes the conversion round to the nearest.
      value = 0.5
        + weights[0] * taps[0]
        + weights[1] * taps[1]
        + weights[2] * taps[2]
        + weights[3] * taps[3]
      prove value.to_int_clamped(0, 255)
        == interpolated(frame, shot, placement, first + x, y, channel)
      run[3 * x + channel] = u8(value.to_int_clamped(0, 255))
    }
  }
}

inline fn mix_rows(
  frame: Frame,
  shot: [u8],
  placement: Placement,
  left: Int,
  y: Int,
  edit needed: [F32],
) {
  claim every at, value in needed {
    identical(value, in_column(frame, shot, left + at / 3, placement.y_of(y), at % 3))
  }

  (above, down) = pixel_before(placement.y_of(y))
  weights = cubic_weights(down)
  a = part_of_row(frame, shot, above - 1, left, needed.size)
  b = part_of_row(frame, shot, above, left, needed.size)
  c = part_of_row(frame, shot, above + 1, left, needed.size)
  d = part_of_row(frame, shot, above + 2, left, needed.size)
  for at in 0..needed.size {
    needed[at] = weights[0] * F32(a[at])
      + weights[1] * F32(b[at])
      + weights[2] * F32(c[at])
      + weights[3] * F32(d[at])
  }
}

inline fn part_of_row(frame: Frame, shot: [u8], row: Int, left: Int, size: Int) -> [u8] {
  claim result.size == size
  claim every at, value in result {
    identical(F32(value), nearest(frame, shot, left + at / 3, row, at % 3))
  }

  shot.chunk(row.clamp(0, frame.height - 1), 3 * frame.width)[3 * left..3 * left + size]
}

// Where a column's red is, in a part of a row that starts at the column `left`.
inline fn place_of(frame: Frame, column: Int, left: Int) -> Int {
  3 * (column.clamp(0, frame.width - 1) - left)
}

// Catmull-Rom's weights for four pixels in a line, at a point between the middle two. On a pixel
// they're exactly 0, 1, 0 and 0, so an unmoved shot is copied as it is.
inline fn cubic_weights(t: F32) -> [F32; 4] {
  [
    t * (t * (1.0 - 0.5 * t) - 0.5),
    t * t * (1.5 * t - 2.5) + 1.0,
    t * (t * (2.0 - 1.5 * t) + 0.5),
    t * t * (0.5 * t - 0.5),
  ]
}
