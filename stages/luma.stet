// A shot's brightness, which is all that aligning and judging sharpness look at.

import ./frame { Frame }
import ./pyramid

// Fills a pyramid with the bands of a shot's brightness.
pub fn split(frame: Frame, shot: [u8], edit bands: [F32]) {
  require shot.size == 3 * frame.area()

  bands[..frame.area()].parallel_chunks(frame.width, (start, edit row) => {
    write_row(shot[3 * start..3 * (start + row.size)], edit row)
  })

  pyramid.split(frame, edit bands)
}

// Red and blue count for more than they do to the eye, since a berry's detail may be all in one.
simd fn write_row(rgb: [u8], edit row: [F32]) {
  require rgb.size == 3 * row.size

  for x in 0..row.size {
    row[x] = 0.25 * F32(rgb[3 * x]) + 0.5 * F32(rgb[3 * x + 1]) + 0.25 * F32(rgb[3 * x + 2])
  }
}
