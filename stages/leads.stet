// Finds where a shot with an odd exposure is clearly the sharpest, in a frame that's too large for
// its finest bands to say so.
//
// A handicap is set to outweigh grain, which is as strong at any size. But the larger the frame,
// the more pixels a crumb covers, and the less of it those bands hold. So this looks at a small
// copy.

import ./alignment { Alignment }
import ./cells { Cells }
import ./frame { Frame }
import ./placement { Placement, unmoved }
import ./pyramid
import ./resampler { Resampler }
import ./sharpness { Grid }

// The copy has at most this many cells on its short side. A frame needs none unless it's over twice
// as large.
const most_cells = 256

// A stop of exposure makes detail nearly this many times as strong.
const clearly: F32 = 2.0

// `to_beat` is the most detail in each area, of the shots that have the least handicap. It's none
// if no handicap needs easing.
pub type Leads { cells: Cells, least_handicap: F32, to_beat: List<F32>? }

pub fn Leads.new(frame: Frame, shots: [[u8]], alignment: Alignment, handicaps: [F32]) -> Leads {
  cells = Cells { frame, side: frame.short_side().ceil_div(most_cells) }
  accepted = alignment.accepted()
  least_handicap = accepted.map(index => handicaps[index]).min_by(handicap => handicap)
    else panic("one is accepted")
  usual = accepted.filter(index => handicaps[index] == least_handicap)
  if cells.side <= 2 or usual == accepted { return Leads { cells, least_handicap, to_beat: none } }

  var to_beat = List.filled(areas(cells).area(), F32(0))
  for index in usual {
    for at, energy in detail(cells, shots[index], alignment.placement_of(index)) {
      to_beat[at] = max(to_beat[at], energy)
    }
  }

  Leads { cells, least_handicap, to_beat }
}

// What's left of a shot's handicap in each cell of its grid, once its lead has been taken off.
pub fn Leads.eased(self, handicap: F32, shot: [u8], placement: Placement, grid: Grid) -> List<F32> {
  whole = List.filled(grid.cells.area(), handicap)
  some(to_beat) = @to_beat else return whole
  if handicap == @least_handicap { return whole }

  var leads = detail(@cells, shot, placement)
  for at, edit lead in leads { lead = max(lead - clearly * to_beat[at], 0.0) }

  to_picture = unmoved.seen_from(placement.into_cells(grid.cell_side))
  Resampler(areas(@cells), to_picture.into_cells(4 * @cells.side), grid.cells.width)
    .plane(leads, grid.cells)
    .map(lead => max(handicap - lead, @least_handicap))
}

// An area is four cells across.
fn areas(cells: Cells) -> Frame { cells.shape().halved().halved() }

// The energy of the copy's finest band in each area. There's none where the shot doesn't reach.
fn detail(cells: Cells, shot: [u8], placement: Placement) -> List<F32> {
  shape = cells.shape()
  var planes = cells.levels(shot, placement)
  planes.grow_to(pyramid.size(shape), 0.0)
  pyramid.split(shape, edit planes)
  for edit value in planes {
    value = if value.is_nan() { 0.0 } else { value * value }
  }

  pyramid.halve_repeatedly(shape, edit planes)
  copy planes[shape.area() + shape.halved().area()..][..areas(cells).area()]
}
