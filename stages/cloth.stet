// Tells a repeating cloth from the dish that stands on it, in a coarse band of one shot.
//
// A patch is cloth if it has a twin, one of the band's repeats away. All the rest counts as dish.

import math
import ./frame { Frame }
import ./overlaps { Overlaps, wide_reach }
import ./placement { Placement }
import ./pyramid
import ./resampler { Resampler }

// A shift is a repeat if the band agrees with itself this well there, where 1 is perfect.
const repeating_agreement: F32 = 0.3

// A plate's rim looks like itself for a few pixels along, so shorter repeats aren't used.
const shortest_repeat = 4

// With this many, some twin is likely to be in the frame, clear of the dish and in similar focus.
const most_repeats = 24

// A patch starts to count as cloth when its twin agrees this well, and is all cloth at the second.
const partly_cloth: F32 = 0.88
const wholly_cloth: F32 = 0.98

// A dish has at least this share of the band's energy, and this much energy a pixel. Bare cloth and
// a sensor's noise leave less behind.
const least_dish_share: F32 = 0.001
const least_dish_energy: F32 = 0.15

// So near an edge, a band depends on where the frame ends.
const margin = 2

// `cover` is a plane of the halved frame, with 1 where there's cloth and 0 where there's dish.
pub type Cloth { frame: Frame, band: [F32], cover: List<F32>, pub readonly is_seen: Bool }

pub fn Cloth.new(frame: Frame, band: [F32]) -> Cloth {
  require band.size == frame.area()

  repeats = repeats_of(frame, band)
  var cover = List.filled(frame.halved().area(), F32(0))
  energy = local_product(frame, band, band)
  for repeat in repeats {
    twin = Resampler(frame, repeat, frame.width).plane(band, frame)
    (product, twin_energy) = (local_product(frame, band, twin), local_product(frame, twin, twin))
    for at, edit share in cover {
      if product[at] <= 0.0 { continue }
      agreement = product[at] / (energy[at] * twin_energy[at]).sqrt()
      share = max(share, min((agreement - partly_cloth) / (wholly_cloth - partly_cloth), 1.0))
    }
  }

  Cloth { frame, band, cover, is_seen: not repeats.is_empty() }
}

// The same cloth, in the same band of another tone.
pub fn Cloth.over(self, band: [F32]) -> Cloth {
  require band.size == @frame.area()

  Cloth { frame: @frame, band, cover: @cover, is_seen: @is_seen }
}

// Whether it covers much of the frame. A cake's straight edges can pass for a small cloth.
pub fn Cloth.is_large(self) -> Bool { 4.0 * @cover.sum() > F32(@cover.size) }

// What there is besides the cloth. Crumbs are up to ten times too faint to be sure of.
pub type Extras = nothing | crumbs | dish

pub fn Cloth.extras(self) -> Extras {
  least = max(least_dish_share * @energy(1.0), least_dish_energy * F32(@frame.area()))
  left = @energy(0.0)
  if left >= least { :dish } else if left >= 0.1 * least { :crumbs } else { :nothing }
}

pub fn Cloth.dish(self) -> List<F32> { @faded(0.0) }

pub fn Cloth.whole(self) -> List<F32> { @faded(1.0) }

// The band, with the cloth turned down until it has about as much say as the dish. The dish then
// decides which check is which, and the cloth still steadies the scale.
pub fn Cloth.balanced(self) -> List<F32> {
  whole = @energy(1.0)
  @faded(if whole > 0.0 { (@energy(0.0) / whole).sqrt() } else { 1.0 })
}

fn Cloth.energy(self, cloth_strength: F32) -> F32 {
  plane = @faded(cloth_strength)
  math.dot(plane, plane)
}

// The result is softened, since checks of a pixel or two don't move as the scene does.
fn Cloth.faded(self, cloth_strength: F32) -> List<F32> {
  var plane = List.filled(@frame.area(), F32(1))
  pyramid.add_doubled(@frame, @cover, cloth_strength - 1.0, edit plane)
  for y in 0..@frame.height {
    for x in 0..@frame.width {
      at = y * @frame.width + x
      is_inside = margin <= x < @frame.width - margin and margin <= y < @frame.height - margin
      plane[at] *= if is_inside { @band[at] } else { 0.0 }
    }
  }

  soften(1, edit plane)
  soften(@frame.width, edit plane)
  plane
}

// Blurs by 1-2-1, between values that are `stride` apart. The plane has to be zero at its edges.
fn soften(stride: Int, edit plane: [F32]) {
  for at in 0..plane.size - stride { plane[at] = 0.5 * (plane[at] + plane[at + stride]) }
  for at in reverse stride..plane.size { plane[at] = 0.5 * (plane[at] + plane[at - stride]) }
}

// The shifts that lay the band on itself, best first.
fn repeats_of(frame: Frame, band: [F32]) -> List<Placement> {
  reach = wide_reach(frame)
  overlaps = Overlaps(frame, band, band, reach)
  var peaks = List<(F32, Placement)>()
  for down in 1 - reach.down..reach.down {
    for across in 1 - reach.across..reach.across {
      if across * across + down * down < shortest_repeat * shortest_repeat { continue }
      shared = F32((frame.width - across.abs()) * (frame.height - down.abs())) / F32(frame.area())
      product = overlaps.at(across, down)
      if product <= repeating_agreement * shared * overlaps.at(0, 0) { continue }
      if overlaps.peak(across, down) is some(repeat) { peaks.push((product, repeat)) }
    }
  }

  peaks.sort_by(peak => -peak.0)
  peaks.first_items(most_repeats).map(peak => peak.1)
}

// The product of two planes, averaged over a few pixels, as a plane of the halved frame.
fn local_product(frame: Frame, first: [F32], second: [F32]) -> List<F32> {
  var half = List.filled(frame.halved().area(), F32(0))
  pyramid.halve(frame, edit half, (y, weight, edit sums) => {
    if margin <= y < frame.height - margin {
      (ours, theirs) = (first.chunk(y, frame.width), second.chunk(y, frame.width))
      for x in margin..frame.width - margin { sums[x] += weight * ours[x] * theirs[x] }
    }
  })

  half
}
