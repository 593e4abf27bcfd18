// Splits a picture into bands of detail, and puts it together again (a Laplacian pyramid).
//
// A *plane* has one number for each pixel, row by row. A *pyramid* is a plane, followed in the same
// slice by the pyramid of the halved frame. Its last plane is its *top*.

import ./frame { Frame }

const smallest_top = 8

pub fn is_top(frame: Frame) -> Bool { frame.halved().short_side() < smallest_top }

// How many numbers a pyramid holds.
pub fn size(frame: Frame) -> Size {
  decreases frame.width

  if is_top(frame) { frame.area() } else { frame.area() + size(frame.halved()) }
}

pub fn top(frame: Frame, planes: [F32]) -> [F32] {
  if is_top(frame) { planes[..frame.area()] } else { top(frame.halved(), planes[frame.area()..]) }
}

// Starts from a picture in the first plane. Leaves in each plane the detail that the next one is
// too coarse to hold, and in the top what remains.
pub fn split(frame: Frame, edit planes: [F32]) {
  if is_top(frame) { return }
  area = frame.area()
  halve_plane(frame, planes[..area], edit planes[area..])
  add_doubled(frame, planes[area..], -1.0, edit planes[..area])
  split(frame.halved(), edit planes[area..])
}

// Undoes `split`, and leaves the picture in the first plane.
pub fn collapse(frame: Frame, edit planes: [F32]) {
  if is_top(frame) { return }
  area = frame.area()
  collapse(frame.halved(), edit planes[area..])
  add_doubled(frame, planes[area..], 1.0, edit planes[..area])
}

// Like `split`, but slower, and it can't be undone. Halving and doubling shift an edge a little, by
// where it falls among the pixels. So here each band is what a blur of the same width takes away.
pub fn split_steadily(frame: Frame, edit planes: [F32]) {
  if is_top(frame) { return }
  area = frame.area()
  halve_plane(frame, planes[..area], edit planes[area..])
  soft = blurred(frame, blurred(frame, planes[..area], 1, 0), 0, 1)
  add_weighted(soft, -1.0, edit planes[..area])
  split_steadily(frame.halved(), edit planes[area..])
}

// Blurs by 1-3-3-1 twice, in one direction.
fn blurred(frame: Frame, plane: [F32], across: Int, down: Int) -> List<F32> {
  List.filled_by(frame.area(), at => {
    var sum = F32(0)
    for tap, weight in [F32(1), 6.0, 15.0, 20.0, 15.0, 6.0, 1.0] {
      x = (at % frame.width + (tap - 3) * across).clamp(0, frame.width - 1)
      y = (at / frame.width + (tap - 3) * down).clamp(0, frame.height - 1)
      sum += weight * plane[y * frame.width + x]
    }

    sum / 64.0
  })
}

// Starts from a picture in the first plane, and fills the others with ever smaller copies of it.
pub fn halve_repeatedly(frame: Frame, edit planes: [F32]) {
  if is_top(frame) { return }
  area = frame.area()
  halve_plane(frame, planes[..area], edit planes[area..])
  halve_repeatedly(frame.halved(), edit planes[area..])
}

pub fn halve_plane(frame: Frame, plane: [F32], edit half: [F32]) {
  halve(frame, edit half, (y, weight, edit sums) => {
    add_weighted(plane.chunk(y, frame.width), weight, edit sums)
  })
}

// Blurs a picture by 1-3-3-1 in each direction, and writes it at half its size. The picture needn't
// be a plane: `add_row(y, weight, edit sums)` adds its row y, times the weight, to the sums.
pub inline fn halve(frame: Frame, edit half: [F32], add_row: pure fn(Int, F32, edit [F32])) {
  width = frame.halved().width
  half[..frame.halved().area()].parallel_chunks(width, (start, edit row) => {
    // The pixels at the edges are repeated, so that the blur never reads past them.
    var sums = List.filled(2 * width + 2, F32(0))
    for tap, weight in [F32(0.125), 0.375, 0.375, 0.125] {
      y = (start / width * 2 + tap - 1).clamp(0, frame.height - 1)
      add_row(y, weight, edit sums[1..frame.width + 1])
    }

    sums[0] = sums[1]
    for x in frame.width + 1..sums.size { sums[x] = sums[frame.width] }
    halve_row(sums, edit row)
  })
}

simd fn halve_row(padded: [F32], edit row: [F32]) {
  require padded.size == 2 * row.size + 2

  for x in 0..row.size {
    outer = padded[2 * x] + padded[2 * x + 3]
    inner = padded[2 * x + 1] + padded[2 * x + 2]
    row[x] = 0.125 * outer + 0.375 * inner
  }
}

// Enlarges a plane of the halved frame, and adds it, times a weight, to a plane of the whole one.
pub fn add_doubled(frame: Frame, half: [F32], weight: F32, edit plane: [F32]) {
  plane[..frame.area()].parallel_chunks(frame.width, (start, edit row) => {
    add_doubled_row(frame, half, start / frame.width, weight, edit row)
  })
}

// The same for row y alone. Each pixel lies a quarter of the way from its nearest pixel in the
// halved plane to the next nearest.
pub simd fn add_doubled_row(frame: Frame, half: [F32], y: Int, weight: F32, edit row: [F32]) {
  require row.size == frame.width

  Frame { width, height } = frame.halved()
  near = half.chunk(y / 2, width)
  far = half.chunk((y / 2 + y % 2 * 2 - 1).clamp(0, height - 1), width)
  var line = List.filled(width, F32(0))
  for x in 0..width { line[x] = weight * (0.75 * near[x] + 0.25 * far[x]) }

  row[0] += line[0]
  for x in 0..width - 1 {
    row[2 * x + 1] += 0.75 * line[x] + 0.25 * line[x + 1]
    row[2 * x + 2] += 0.25 * line[x] + 0.75 * line[x + 1]
  }

  if row.size % 2 == 0 { row[row.size - 1] += line[width - 1] }
}

pub simd fn add_weighted(values: [F32], weight: F32, edit sums: [F32]) {
  require values.size == sums.size

  for x in 0..sums.size { sums[x] += weight * values[x] }
}

// Replaces part of a row with a straight line between the values on either side of it.
pub fn bridge(start: Int, end: Int, edit row: [F32]) {
  (before, after) = (max(start - 1, 0), min(end, row.size - 1))
  for x in before + 1..after {
    row[x] = row[before] + (row[after] - row[before]) * F32(x - before) / F32(after - before)
  }
}
