// Decides which shot supplies each pixel: the sharpest of the accepted shots that cover it.

import parallel
import ./alignment { Alignment }
import ./buffers
import ./coverage { Span, is_inside }
import ./exposure
import ./frame { Frame }
import ./leads { Leads }
import ./patch { Patch }
import ./placement { Placement }
import ./pyramid
import ./resampler { Resampler }
import ./sharpness
import ./verdict { Verdict }

// Glare counts as this sharp. So it loses to any other shot, unless that's over about a stop off.
const glare_sharpness: F32 = -100.0

// The shot was accepted, and the center of the picture's pixel (x, y) falls inside its frame.
spec fn can_supply(frame: Frame, verdicts: [Verdict], shot: Int, x: Int, y: Int) -> Bool {
  0 <= shot < verdicts.size
    and verdicts[shot] is :accepted(placement)
    and is_inside(frame, placement, F64(x) + 0.5, F64(y) + 0.5)
}

pub spec fn is_valid(frame: Frame, verdicts: [Verdict], sources: [u16]) -> Bool {
  every at, source in sources {
    can_supply(frame, verdicts, source, at % frame.width, at / frame.width)
  }
}

pub fn workspace_size(frame: Frame) -> Size { frame.area() + sharpness.workspace_size(frame) }

pub fn choose(
  frame: Frame,
  shots: [[u8]],
  alignment: Alignment,
  glare: [List<Patch>],
  edit workspace: [F32],
  edit sources: [u16],
) {
  require sources.size == frame.area(), workspace.size >= workspace_size(frame)
  proved require alignment.is_sound(shots.size)
  claim is_valid(frame, alignment.verdicts, sources)

  // The reference bids first, so it keeps the pixels where there's a tie.
  area = frame.area()
  give_all_to_reference(frame, alignment, edit sources)
  buffers.fill(-F32.infinity(), edit workspace[..area])
  handicaps = exposure.handicaps(frame, shots, alignment)
  leads = Leads(frame, shots, alignment, handicaps)
  for index in alignment.accepted_in_order(shots) {
    // A bid only hands pixels to a shot that covers them.
    invariant is_valid(frame, alignment.verdicts, sources)

    placement = alignment.placement_of(index)
    patches = glare[index].flat_map(patch => patch.pieces_within(frame, placement))
    grid = sharpness.measure(frame, shots[index], patches, edit workspace[area..])
    held_back = leads.eased(handicaps[index], shots[index], placement, grid)
    pyramid.add_weighted(held_back, -1.0, edit workspace[area + grid.start..][..grid.cells.area()])

    bid(
      frame,
      u16(index),
      placement,
      glare[index],
      grid,
      workspace[area..],
      edit workspace[..area],
      edit sources,
    )
  }
}

// That's always a valid map, since the reference covers every pixel.
pub fn give_all_to_reference(frame: Frame, alignment: Alignment, edit sources: [u16]) {
  require sources.size == frame.area()
  proved require alignment.is_sound(alignment.verdicts.size)
  claim is_valid(frame, alignment.verdicts, sources)

  buffers.fill(u16(alignment.reference), edit sources)
}

// Gives a shot each pixel that it covers, where it's sharper than the best so far.
fn bid(
  frame: Frame,
  shot: u16,
  placement: Placement,
  glare: [Patch],
  grid: sharpness.Grid,
  measured: [F32],
  edit best: [F32],
  edit sources: [u16],
) {
  require sources.size == frame.area(), best.size == frame.area()
  claim every at, source in sources {
    source == (old sources)[at]
      or (source == shot and placement.mapping().covers(frame, at % frame.width, at / frame.width))
  }

  resampler = Resampler(grid.cells, placement.into_cells(grid.cell_side), frame.width)
  spans = coverage.of(frame, frame, placement)
  parallel.each_index(frame.height, y => {
    if not spans[y].is_empty() {
      var ours = List.filled(frame.width, F32(0))
      resampler.write_row(measured[grid.start..], y, edit ours)
      for patch in glare {
        if patch.top <= y < patch.bottom { ours[patch.left..patch.right].fill(glare_sharpness) }
      }

      bid_row(
        shot,
        spans[y],
        ours,
        edit best.chunk(y, frame.width),
        edit sources.chunk(y, frame.width),
      )
    }
  })
}

simd fn bid_row(shot: u16, covered: Span, ours: [F32], edit best: [F32], edit sources: [u16]) {
  require covered.end <= sources.size, ours.size == sources.size, best.size == sources.size
  claim every x, source in sources {
    source == (old sources)[x] or (source == shot and covered.start <= x < covered.end)
  }

  for x in covered.start..covered.end {
    wins = ours[x] > best[x]
    best[x] = if wins { ours[x] } else { best[x] }
    sources[x] = if wins { shot } else { sources[x] }
  }
}
