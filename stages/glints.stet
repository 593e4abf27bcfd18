// Finds the glints in one shot, and paints them over so that they can't mislead aligning.

import parallel
import ./frame { Frame }
import ./pyramid

// Grain and compression can take a burnt-out pixel down to this level.
const burnt_out: u8 = 248

// A glint that isn't burnt out is this many levels brighter than nine tenths of the shot.
const least_lead = 12

// Anything that's wider than this fraction of the short side is a plate or a backdrop.
const widest = 8

const most_samples = 4093

// A pixel is as near to white as its darkest color.
inline fn whiteness(rgb: [u8], x: Int) -> u8 {
  min(rgb[3 * x], min(rgb[3 * x + 1], rgb[3 * x + 2]))
}

// Writes 1 for each pixel that's burnt out to white, and 0 for the rest.
pub simd fn write_burnt(rgb: [u8], edit row: [F32]) {
  require rgb.size == 3 * row.size

  for x in 0..row.size {
    row[x] = if whiteness(rgb, x) >= burnt_out { 1.0 } else { 0.0 }
  }
}

// The level that a shot's glints reach, if it has any. In a dark shot, that's far from white.
pub fn level_in(frame: Frame, shot: [u8]) -> u8? {
  samples =
    List.filled_by(most_samples, step => whiteness(shot, step * frame.area() / most_samples))
  level = u8(min(Int(samples.sorted()[9 * most_samples / 10]) + least_lead, burnt_out))
  rows = shot.chunks(3 * frame.width).list()
  _ = try parallel.find_where(rows, rgb => not in_row(frame, rgb, level).is_empty())
  level
}

// `row` has the brightness of the same pixels as `rgb`.
pub fn paint_over(frame: Frame, rgb: [u8], level: u8, edit row: [F32]) {
  for (start, end) in in_row(frame, rgb, level) {
    // A glint's edge is bright too.
    margin = 1 + (end - start) / 8
    pyramid.bridge(start - margin, end + margin, edit row)
  }
}

// Where each glint begins and ends.
fn in_row(frame: Frame, rgb: [u8], level: u8) -> List<(Int, Int)> {
  var found = List<(Int, Int)>(), start = 0
  for x in 0..=frame.width {
    if x < frame.width and whiteness(rgb, x) >= level { continue }
    if 0 < widest * (x - start) <= frame.short_side() { found.push((start, x)) }
    start = x + 1
  }

  found
}
