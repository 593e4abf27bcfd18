// Measures how much fine detail a shot has around each point.
//
// It's measured before the shot is moved into place, since interpolation would soften some shots
// and not others.

import ./frame { Frame }
import ./luma { Mix }
import ./patch { Patch }
import ./placement { unmoved }
import ./pyramid

// The weight of the energy of the second and third bands. Coarser ones hardly change with focus.
const band_weights = [F32(0.5), 0.125]

// A grid has at most this many cells on its short side, so that a cell covers about the same part
// of a dish on any camera, and is wide enough to average out the sensor's noise.
const most_cells = 256

// How much each coarser plane adds to the one before it. A smooth area has no sharpness of its own,
// and this gives it that of the nearest detail. With less, outlines get a halo on a plain plate.
// With more, they soften faint detail behind them.
const spread_weight: F32 = 0.35

// A plane of the workspace, with a sharpness for each cell. A cell's side is
// in the shot's pixels.
pub data Grid { start: Size, cells: Frame, cell_side: Int }

pub fn workspace_size(frame: Frame) -> Size { pyramid.size(frame.halved()) + pyramid.size(frame) }

// The glare is in the shot's own pixels.
pub fn measure(frame: Frame, shot: [u8], glare: [Patch], edit workspace: [F32]) -> Grid {
  require shot.size == 3 * frame.area()

  workspace.edit_split(pyramid.size(frame.halved()), (edit energy, edit bands) => {
    luma.split(frame, shot, edit bands)
    erase(frame, glare, 0, edit bands)
    pyramid.halve(frame, edit energy, (y, weight, edit sums) => {
      add_squares(bands.chunk(y, frame.width), weight, edit sums)
    })

    // The finest band has been used, so its room is spare.
    if not pyramid.is_top(frame) {
      bands.edit_split(frame.area(), (edit spare, edit coarser) => {
        square_with_hues(frame, shot, glare, edit spare, edit coarser[..energy.size])
      })
    }

    pool_energy(frame, bands[frame.area()..], edit energy)
  })
}

// Squares the bands of the halved frame, and adds what brightness leaves out, so that an outline
// counts even if it's just as bright on both sides. A camera records little color that's finer.
fn square_with_hues(
  frame: Frame,
  shot: [u8],
  glare: [Patch],
  edit spare: [F32],
  edit bands: [F32],
) {
  bands.parallel_chunks(4096, (_, edit chunk) => square(edit chunk))
  for hue in [Mix.magenta, Mix.orange] {
    luma.halve(frame, shot, edit spare, hue, :as_shot)
    pyramid.split(frame.halved(), edit spare)
    erase(frame.halved(), glare, 1, edit spare)
    bands.parallel_chunks(4096, (start, edit chunk) => {
      add_squares(spare[start..start + chunk.size], 1.0, edit chunk)
    })
  }
}

// The rim of glare isn't detail, and mustn't lend its sharpness to what's around it. Each band
// shows a rim about a pixel further out.
fn erase(frame: Frame, glare: [Patch], level: Int, edit bands: [F32]) {
  for patch in glare {
    Patch { left, top, right, bottom } = patch.within(frame, unmoved.into_cells(1 << level))
    for y in max(top - 1, 0)..min(bottom + 1, frame.height) {
      bands.chunk(y, frame.width)[max(left - 1, 0)..min(right + 1, frame.width)].fill(0.0)
    }
  }

  if level < band_weights.size and not pyramid.is_top(frame) {
    erase(frame.halved(), glare, level + 1, edit bands[frame.area()..])
  }
}

// Fills a pyramid of the halved frame with the energy of the bands, averaged ever more widely. It
// starts with that of the finest band, and `squares` has the others'.
fn pool_energy(frame: Frame, squares: [F32], edit energy: [F32]) -> Grid {
  var grid = Grid { start: 0, cells: frame.halved(), cell_side: 2 }, level = 0
  while not pyramid.is_top(grid.cells) {
    (start, end) = (grid.start, grid.start + grid.cells.area())
    if band_weights[..].get(level) is some(weight) {
      pyramid.add_weighted(squares[start..end], weight, edit energy[start..end])
    } else if grid.cells.short_side() <= most_cells {
      break
    }

    pyramid.halve_plane(grid.cells, energy[start..end], edit energy[end..])
    grid = Grid { start: end, cells: grid.cells.halved(), cell_side: 2 * grid.cell_side }
    level += 1
  }

  spread(grid.cells, edit energy[grid.start..])
  grid
}

fn spread(frame: Frame, edit planes: [F32]) {
  if pyramid.is_top(frame) { return }
  area = frame.area()
  pyramid.halve_plane(frame, planes[..area], edit planes[area..])
  spread(frame.halved(), edit planes[area..])
  pyramid.add_doubled(frame, planes[area..], spread_weight, edit planes[..area])
}

simd fn square(edit values: [F32]) {
  for edit value in values { value *= value }
}

simd fn add_squares(values: [F32], weight: F32, edit sums: [F32]) {
  require values.size == sums.size

  for x in 0..sums.size { sums[x] += weight * values[x] * values[x] }
}
