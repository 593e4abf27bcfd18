// Finds each shot's glare: where it spreads a highlight wider than another shot does.
//
// A glint is far brighter than white, so it can still be white when it's blurred, and its rim then
// looks like detail. But a sharp glint loses more of its light to clipping. So around it, a blurred
// shot has more light in all. That tells it from a thin pale thing, whose light blur only moves.

import parallel
import ./alignment { Alignment }
import ./cells { Cells }
import ./exposure
import ./frame { Frame }
import ./patch { Patch }
import ./placement { unmoved }
import ./regions

// Cells are at least this wide, and there are at most this many on the short side.
const least_side = 4
const most_cells = 256

// Glare adds at least this share to the light that's there, and this much more, which grain
// doesn't.
const least_share: F32 = 0.04
const least_excess: F32 = 1.0

// It ends where it has fallen to this share of its peak.
const faded: F32 = 0.4

// It's looked for up to this fraction of the short side away.
const widest = 6

// There's a list for each shot, in the picture's pixels.
pub fn find(frame: Frame, shots: [[u8]], alignment: Alignment) -> List<List<Patch>> {
  cells = Cells { frame, side: max(least_side, frame.short_side().ceil_div(most_cells)) }
  highlights = highlights_of(cells, shots, alignment)
  if highlights.is_empty() { return List.filled(shots.size, []) }

  reference = cells.light(shots[alignment.reference], unmoved)
  maps = List.filled_by(shots.size, index => {
    :accepted(placement) = alignment.verdicts[index] else return none
    light = cells.light(shots[index], placement)
    some(LightMap {
      shape: cells.shape(),
      gain: exposure.gain(cells.shape(), reference, light),
      light,
    })
  })

  parallel.map(maps, map => match map {
    some(ours) => patches_of(cells, ours.glare(highlights, maps))
    none => List<Patch>()
  })
}

// A cell that's partly burnt out, or all burnt out by itself, and the shot in which that part is
// smallest.
type Highlight { x: Int, y: Int, shot: Int }

fn highlights_of(cells: Cells, shots: [[u8]], alignment: Alignment) -> List<Highlight> {
  shape = cells.shape()
  var smallest = List.filled(shape.area(), (F32.infinity(), 0))
  for shot in alignment.accepted_in_order(shots) {
    burnt = cells.burnt(shots[shot], alignment.placement_of(shot))
    for at, share in burnt {
      if 0.0 < share < smallest[at].0 and (share < 1.0 or is_alone(shape, burnt, at)) {
        smallest[at] = (share, shot)
      }
    }
  }

  var highlights = List<Highlight>()
  for at, (share, shot) in smallest {
    if share <= 1.0 {
      highlights.push(Highlight { x: at % shape.width, y: at / shape.width, shot })
    }
  }

  highlights
}

// Whether nothing is burnt out beside a cell, as when a small glint just fills it.
fn is_alone(shape: Frame, burnt: [F32], at: Int) -> Bool {
  not regions.is_at_edge(shape, at)
    and [-shape.width, -1, 1, shape.width].all(step => burnt[at + step] == 0.0)
}

// A shot's light in each cell, and its gain over the reference.
type LightMap { shape: Frame, light: List<F32>, gain: F32 }

// Which cells have glare.
fn LightMap.glare(self, highlights: [Highlight], maps: [LightMap?]) -> List<Bool> {
  var has_glare = List.filled(@shape.area(), false)
  for highlight in highlights {
    sharpest = maps[highlight.shot] else panic("only accepted shots have highlights")
    rings = @spread(sharpest, highlight.x, highlight.y) else continue

    // The rings are square, so round glare reaches past the last one that it mostly fills.
    regions.paint_disc(@shape, highlight.x, highlight.y, rings + rings / 4 + 1, edit has_glare)
  }

  has_glare
}

// Over how many rings of cells this shot spreads another's highlight, if it does.
fn LightMap.spread(self, other: LightMap, x: Int, y: Int) -> Int? {
  (center, first) = (@ring(other, x, y, 0), @ring(other, x, y, 1))
  if center.surplus() + first.surplus() <= 0.0 { return none }

  var rings = 0, surplus = center.surplus(), peak = center.excess, next = first
  while next.excess > faded * peak * F32(8 * (rings + 1)) {
    rings += 1
    if widest * rings > @shape.short_side() { return none }
    peak = max(peak, next.excess / F32(8 * rings))
    surplus += next.surplus()
    next = @ring(other, x, y, rings + 1)
  }

  surplus += next.excess

  // Light that was only moved is missing from somewhere near.
  for distance in rings + 2..=2 * rings + 3 {
    surplus -= @ring(other, x, y, distance).missing
    if surplus <= 0.0 { return none }
  }

  rings
}

// How much light the other shot has in some cells, and how much more this one has in all. `missing`
// is from just those cells in which it has less.
type Ring { count: Int = 0, light: F32 = 0.0, excess: F32 = 0.0, missing: F32 = 0.0 }

// The excess, beyond what's too little to count.
fn Ring.surplus(self) -> F32 { @excess - least_share * @light - least_excess * F32(@count) }

// The cells at this distance from one, along the sides of a square.
fn LightMap.ring(self, other: LightMap, x: Int, y: Int, distance: Int) -> Ring {
  gain = other.gain / @gain
  var ring = Ring {}
  for row in max(y - distance, 0)..min(y + distance + 1, @shape.height) {
    step = if (row - y).abs() == distance { 1 } else { 2 * distance }
    for column in x - distance..=x + distance by step {
      if not (0 <= column < @shape.width) { continue }
      at = row * @shape.width + column
      (ours, theirs) = (@light[at], other.light[at])
      if ours.is_nan() or theirs.is_nan() { continue }

      ring.count += 1
      ring.light += theirs
      ring.missing += max(theirs - gain * ours, 0.0)

      // A darker shot isn't brightened here, since its white would be more than the other can show.
      ring.excess += min(gain, 1.0) * ours - theirs
    }
  }

  ring
}

// A patch for each run of cells in a row.
fn patches_of(cells: Cells, has_glare: [Bool]) -> List<Patch> {
  var patches = List<Patch>()
  for y, row in has_glare.chunks(cells.shape().width).list() {
    (top, bottom) = (y * cells.side, min((y + 1) * cells.side, cells.frame.height))
    var left = 0
    for run in row.chunks_by(is_glare => is_glare) {
      right = min(left + run.size * cells.side, cells.frame.width)
      if run[0] { patches.push(Patch { left, top, right, bottom }) }
      left = right
    }
  }

  patches
}
