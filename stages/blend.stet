// Hides the seams of a pasted picture, by blending each band of detail over a width that suits it
// (Burt and Adelson). The finest band stays as it was pasted, since mixing would blur it.
//
// What's blended is each shot's difference from the reference, at half size. That's the same as
// blending the shots, except that where a shot has no pixels, the nearest difference carries on. So
// nothing from outside a frame gets in, a frame's edge is no edge in the difference, and where the
// shots agree nothing changes.

import parallel
import ./alignment { Alignment }
import ./buffers
import ./coverage { Outline }
import ./frame { Frame }
import ./patch { Patch }
import ./placement { Placement, unmoved }
import ./pyramid
import ./resampler { Resampler, sample }

pub fn workspace_size(frame: Frame) -> Size {
  frame.area() + frame.halved().area() + 3 * pyramid.size(frame.halved())
}

// A shot that supplies some of the picture, other than the reference. Its placement and its outline
// are at half size.
type Supplier {
  index: u16,
  pixels: [u8],
  placement: Placement,
  outline: Outline,
  glare: List<Patch>,
}

// What every channel is blended from.
type Stack { frame: Frame, reference: [u8], suppliers: List<Supplier>, sources: [u16] }

pub fn hide_seams(
  frame: Frame,
  shots: [[u8]],
  alignment: Alignment,
  glare: [List<Patch>],
  sources: [u16],
  edit workspace: [F32],
  edit merged: [u8],
) {
  require sources.size == frame.area(), merged.size == 3 * frame.area()

  var suppliers = List<Supplier>()
  for index in alignment.accepted_in_order(shots)[1..] {
    if alignment.verdicts[index] is :accepted(placement) and sources.has(u16(index)) {
      suppliers.push(Supplier {
        index: u16(index),
        pixels: shots[index],
        placement: placement.resized(0.5),
        outline: Outline(frame.halved(), placement.resized(0.5)),
        glare: glare[index] + glare[alignment.reference],
      })
    }
  }

  // One channel at a time takes a third of the memory.
  stack = Stack { frame, reference: shots[alignment.reference], suppliers, sources }
  size = pyramid.size(frame.halved())
  workspace.edit_split(frame.area(), (edit pasted, edit rest) => {
    for channel in 0..3 {
      stack.blend(channel, edit pasted, edit rest[..size], edit rest[size..])
      replace_coarse(frame, pasted, rest[..size], channel, edit merged)
    }
  })
}

// Works out the coarse difference from the reference twice: as it was pasted, in a plane of the
// whole frame, and as it should be, in a pyramid of the halved frame, which is left collapsed.
fn Stack.blend(self, channel: Int, edit pasted: [F32], edit blended: [F32], edit scratch: [F32]) {
  buffers.fill(0.0, edit pasted)
  buffers.fill(0.0, edit blended)

  half = @frame.halved()
  size = blended.size
  scratch.edit_split(half.area(), (edit reference, edit rest) => {
    halve_channel(@frame, @reference, channel, edit reference)
    rest.edit_split(size, (edit difference, edit spare) => {
      for shot in @suppliers {
        halve_channel(@frame, shot.pixels, channel, edit spare)
        subtract(half, spare, shot.placement, shot.outline, reference, edit difference)
        leave_out(half, shot.glare, edit difference)
        record_pasted(@frame, difference, @sources, shot.index, edit pasted)
        pyramid.split(half, edit difference)
        write_shares(@frame, @sources, shot.index, edit spare)
        add_products(spare, difference, edit blended)
      }
    })
  })

  pyramid.collapse(half, edit blended)
}

fn halve_channel(frame: Frame, shot: [u8], channel: Int, edit half: [F32]) {
  pyramid.halve(frame, edit half, (y, weight, edit sums) => {
    add_channel(shot.chunk(y, 3 * frame.width), channel, weight, edit sums)
  })
}

simd fn add_channel(rgb: [u8], channel: Int, weight: F32, edit sums: [F32]) {
  require rgb.size == 3 * sums.size, 0 <= channel < 3

  for x in 0..sums.size { sums[x] += weight * F32(rgb[3 * x + channel]) }
}

// Moves a shot's plane into place, and subtracts the reference's.
fn subtract(
  frame: Frame,
  shot: [F32],
  placement: Placement,
  outline: Outline,
  reference: [F32],
  edit difference: [F32],
) {
  require reference.size == frame.area(), difference.size >= frame.area()
  require outline.spans.size == frame.height

  // This is all that blending sees of a shot, other than the reference.
  claim every y in 0..frame.height {
    every x in 0..frame.width {
      is_difference(
        frame,
        shot,
        placement,
        reference,
        outline.nearest(x, y),
        difference[y * frame.width + x],
      )
    }
  }

  resampler = Resampler(frame, placement, frame.width)
  parallel.each_index(frame.height, y => {
    subtract_row(resampler, shot, outline, y, reference, edit difference.chunk(y, frame.width))
  })
}

// What the reference is subtracted from is either itself, or a sample from inside the shot's frame.
spec fn is_difference(
  frame: Frame,
  shot: [F32],
  placement: Placement,
  reference: [F32],
  pixel: (Int, Int),
  difference: F32,
) -> Bool {
  (x, y) = pixel
  reference.get(y * frame.width + x) is some(ours)
    and (identical(difference, ours - ours)
      or (placement.mapping().covers(frame, x, y)
        and identical(difference, sample(frame, shot, placement, x, y) - ours)))
}

simd fn subtract_row(
  resampler: Resampler,
  shot: [F32],
  outline: Outline,
  y: Int,
  reference: [F32],
  edit row: [F32],
) {
  require row.size == resampler.shot.width, 0 <= y < outline.spans.size
  claim every x, value in row {
    is_difference(
      resampler.shot,
      shot,
      resampler.placement,
      reference,
      outline.nearest(x, y),
      value,
    )
  }

  ours = reference.chunk(y, row.size)
  row.copy_from(ours)
  resampler.write_row(shot, y, edit row)
  for x in 0..row.size { row[x] -= ours[x] }

  covered = outline.spans[y]
  for x in 0..row.size {
    invariant every at in 0..row.size {
      pixel = if at < x { outline.nearest(at, y) } else { (at, y) }
      is_difference(resampler.shot, shot, resampler.placement, reference, pixel, row[at])
    }

    if covered.start <= x < covered.end { continue }
    row[x] = carried_on(resampler, shot, outline, reference, x, y)
  }
}

// The difference at the nearest pixel that the shot covers.
fn carried_on(
  resampler: Resampler,
  shot: [F32],
  outline: Outline,
  reference: [F32],
  x: Int,
  y: Int,
) -> F32 {
  require 0 <= y < outline.spans.size
  claim is_difference(
    resampler.shot,
    shot,
    resampler.placement,
    reference,
    outline.nearest(x, y),
    result,
  )

  (column, row) = outline.nearest(x, y)
  ours = reference[row * resampler.shot.width + column]
  (resampler.at(shot, column, row) else ours) - ours
}

// Glare isn't a difference of exposure, and blending it would leave a glow around the sharp glint.
// So each row of the difference goes straight across it.
fn leave_out(half: Frame, glare: [Patch], edit difference: [F32]) {
  for patch in glare {
    Patch { left, top, right, bottom } = patch.within(half, unmoved.into_cells(2))
    for y in top..bottom {
      pyramid.bridge(left, right, edit difference.chunk(y, half.width))
    }
  }
}

// Notes how much of a shot's coarse difference came along with each pixel that it supplied.
fn record_pasted(frame: Frame, difference: [F32], sources: [u16], shot: u16, edit pasted: [F32]) {
  pasted.parallel_chunks(frame.width, (start, edit row) => {
    row_sources = sources[start..start + row.size]
    if row_sources.has(shot) {
      var doubled = List.filled(row.size, F32(0))
      pyramid.add_doubled_row(frame, difference, start / frame.width, 1.0, edit doubled)
      copy_where(row_sources, shot, doubled, edit row)
    }
  })
}

simd fn copy_where(sources: [u16], shot: u16, values: [F32], edit row: [F32]) {
  require sources.size == row.size, values.size == row.size

  for x in 0..row.size {
    row[x] = if sources[x] == shot { values[x] } else { row[x] }
  }
}

// Fills a pyramid of the halved frame with the share of each area that a shot supplies, from 0
// to 1.
fn write_shares(frame: Frame, sources: [u16], shot: u16, edit shares: [F32]) {
  pyramid.halve(frame, edit shares, (y, weight, edit sums) => {
    add_where(sources.chunk(y, frame.width), shot, weight, edit sums)
  })

  pyramid.halve_repeatedly(frame.halved(), edit shares)
}

simd fn add_where(sources: [u16], shot: u16, weight: F32, edit sums: [F32]) {
  require sources.size == sums.size

  for x in 0..sums.size {
    sums[x] += if sources[x] == shot { weight } else { 0.0 }
  }
}

fn add_products(shares: [F32], bands: [F32], edit blended: [F32]) {
  blended.parallel_chunks(4096, (start, edit chunk) => {
    chunk_shares = shares[start..start + chunk.size]
    chunk_bands = bands[start..start + chunk.size]
    for at in 0..chunk.size { chunk[at] += chunk_shares[at] * chunk_bands[at] }
  })
}

// Swaps the coarse difference that was pasted for the blended one.
fn replace_coarse(frame: Frame, pasted: [F32], blended: [F32], channel: Int, edit merged: [u8]) {
  merged.parallel_chunks(3 * frame.width, (start, edit row) => {
    y = start / row.size
    var excess = copy pasted.chunk(y, frame.width)
    pyramid.add_doubled_row(frame, blended, y, -1.0, edit excess)
    subtract_from_channel(excess, channel, edit row)
  })
}

simd fn subtract_from_channel(values: [F32], channel: Int, edit rgb: [u8]) {
  require rgb.size == 3 * values.size, 0 <= channel < 3

  for x, value in values {
    at = 3 * x + channel
    rgb[at] = u8((F32(rgb[at]) - value + 0.5).to_int_clamped(0, 255))
  }
}
