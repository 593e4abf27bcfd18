// Finds a turn that a round dish hides, by reading two shots along rings about the dish's center.
//
// A rim outweighs what's in the bowl, and the steps of its pixels hold a fit near no turn. But
// what's round doesn't change along a ring, so there only the rest is left to be lined up.

import math
import parallel
import ./fit { Fit, Reading, compare, sample }
import ./frame { Frame }
import ./placement { Placement, unmoved }
import ./tones { Bands }
import ./turns

// With more leverage than this, what's round doesn't outweigh the rest, and the fit is the surer.
const most_leverage = 0.1

// A ring is read once in each degree.
const steps = 360

const directions =
  List.filled_by(steps, step => (F64(step).to_radians().cos(), F64(step).to_radians().sin()))

// A turn is plain if the rings agree this well at it, and at most one agrees better without it by
// the margin. A table that stayed put under a spun plate has more.
const least_agreement = 0.7
const opposing_margin = 0.05

// A ring through a few peas has a strength of about 0.3, and one along a rim has next to none.
const least_strength = 0.5

// The circle is cut into sectors, and the agreement has to be spread over about this many.
const sector_size = 15
const least_sectors = 3.5

// Two glints can swap places, and a table that's laid evenly can look the same upside down. That
// matches all the better if the shots are soft on opposite sides. So a turn of over this many
// degrees needs more sectors, and has to leave under this share of its agreement to the fit as it
// is.
const wide_turn = 10
const least_sectors_if_wide = 6.5
const most_unturned = 0.25

// A turn differs from the fit's if it's this many errors away.
const errors_from_fit = 3.0

// In degrees, however well the sectors agree.
const least_error = 0.02

// The fit with its turn put right, if the rings plainly show a larger one, or show it with less
// than `fit_error`. The bands are in the tone that the shots were blurred in, and both fits are in
// the shots' own pixels.
pub fn corrected(picture: Bands, shot: Bands, fit: Fit, fit_error: F64) -> (Fit, Reading)? {
  (frame, start) = (picture.frame, fit.resized(1.0 / picture.cell_side))
  sums =
    compare(frame.halved(), picture.coarser().planes, shot.coarser().planes, start.resized(0.5))
  if sums.leverage() > most_leverage { return none }

  (x, y) = try sums.pivot(frame.halved())
  center = (2.0 * x, 2.0 * y)
  (ours, theirs) = (picture.collapsed(), shot.collapsed())
  radii = List.filled_by(frame.short_side() * 3 / 4, index => F64(index + 1))
  rings = parallel.map(radii, radius => {
    once = slopes(frame, theirs, start.placement, center, radius)
    Ring { ours: slopes(frame, ours, unmoved, center, radius), theirs: once + once }
  })

  (further, error) = try plain_turn(rings)
  turned = start.turned_about(center, further).resized(picture.cell_side)
  reading = Reading { angle: turned.placement.turn, error, leverage: sums.leverage() }

  // A fit that a rim holds back can seem sure of itself. But if the rings have far less of a turn,
  // they've followed a table that stayed put under a spun plate.
  (size, fitted) = (reading.angle.abs(), fit.placement.turn.abs())
  is_better = size > fitted + errors_from_fit * error or (error < fit_error and size > 0.5 * fitted)
  if is_better and turns.weigh(reading) == :plain { (turned, reading) } else { none }
}

// How fast each shot changes along a ring. `theirs` goes round twice.
type Ring { ours: List<F32>, theirs: List<F32> }

// The shot's slopes, as they lie under the picture's once that's turned by whole degrees.
fn Ring.turned(self, step: Int) -> [F32] { @theirs[step..][..steps] }

fn Ring.product(self, step: Int) -> F64 { F64(math.dot(@ours, @turned(step))) }

// What the product would be if the shots matched perfectly, where both have the ring in their
// frame.
fn Ring.strength(self, step: Int) -> F64 {
  var ours = 0.0, theirs = 0.0
  for at, slope in @turned(step) {
    if slope == 0.0 or @ours[at] == 0.0 { continue }
    ours += F64(@ours[at]).powi(2)
    theirs += F64(slope).powi(2)
  }

  (ours * theirs).sqrt()
}

// The turn that lines the rings up and its standard error, both in degrees.
fn plain_turn(rings: [Ring]) -> (F64, F64)? {
  products = List.filled_by(steps, step => rings.sum(ring => ring.product(step)))
  best = try products.find_max_by(product => product)
  strength = rings.sum(ring => ring.strength(best))
  if strength < least_strength or products[best] < least_agreement * strength { return none }

  opposed = rings.count(ring => ring.product(0) > ring.product(best) + opposing_margin)
  if opposed > 1 { return none }

  is_wide = wide_turn < best < steps - wide_turn
  if is_wide and products[0] > most_unturned * products[best] { return none }

  sectors = List.filled_by(steps / sector_size, index => Sector(rings, best, index * sector_size))
  spread = products[best].powi(2) / sectors.sum(sector => sector.product.powi(2))
  needed = if is_wide { least_sectors_if_wide } else { least_sectors }
  curvature = sectors.sum(sector => sector.curvature)
  if spread < needed or curvature <= 0.0 { return none }

  // The error comes from how hard the sectors pull against each other.
  past = sectors.sum(sector => sector.slope) / curvature
  squares = sectors.sum(sector => (sector.slope - past * sector.curvature).powi(2))
  (
    F64(if best > steps / 2 { best - steps } else { best }) + past,
    least_error.hypot(squares.sqrt() / curvature),
  )
}

// The correlation in one sector of all the rings, with its slope and curvature for a further turn.
type Sector { product: F64 = 0.0, slope: F64 = 0.0, curvature: F64 = 0.0 }

fn Sector.new(rings: [Ring], step: Int, start: Int) -> Sector {
  var sector = Sector {}
  for ring in rings {
    for at in start..start + sector_size {
      (ours, our_next) = (F64(ring.ours[at]), F64(ring.ours[(at + 1) % steps]))
      (theirs, their_next) = (F64(ring.theirs[at + step]), F64(ring.theirs[at + step + 1]))
      sector.product += ours * theirs
      sector.slope += 0.5 * (ours * their_next - our_next * theirs)
      sector.curvature += (our_next - ours) * (their_next - theirs)
    }
  }

  sector
}

// A slope of under a level for each pixel may be grain.
const grain_energy = 1.0

// The slopes along one of the picture's rings, in a plane that the placement leads into. They're 0
// outside its frame. The more of a ring's slope runs across it, as on a rim, the weaker they're
// made.
fn slopes(
  frame: Frame,
  plane: [F32],
  placement: Placement,
  center: (F64, F64),
  radius: F64,
) -> List<F32> {
  mapping = placement.mapping()
  (middle_x, middle_y) = mapping.point(center.0, center.1)
  var along = List.filled(steps, F32(0)), energy = grain_energy * F64(steps)
  for step, (right, down) in directions {
    (x, y) = mapping.point(center.0 + radius * right, center.1 + radius * down)
    seen = sample(frame, plane, x, y) else continue
    along[step] = F32((seen.slope_y * (x - middle_x) - seen.slope_x * (y - middle_y)) / radius)
    energy += seen.slope_x.powi(2) + seen.slope_y.powi(2)
  }

  weight = math.dot(along, along).sqrt() / F32(energy)
  along.map(slope => weight * slope)
}
