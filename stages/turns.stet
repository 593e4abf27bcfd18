// Judges whether two shots' bands show that the camera was turned between them.

import math { tau }
import parallel
import ./fit { Fit, Reading, Sums, compare, compare_tiles }
import ./frame { Frame }
import ./placement { unmoved }

// What two shots show of a turn. The angle is in degrees, and so is its standard error, which it
// has only if it comes from a reading. A turn is too far if the shots' placement can't correct it.
pub data Turn { angle: F64, evidence: Evidence, error: F64? = none, is_too_far: Bool = false }

// Only a likely or a plain turn is corrected. Blur doesn't make a turn look likely, and glints
// don't make it plain. One that would be doubtful is negligible if no more than a slight one was
// measured.
pub type Evidence = negligible | doubtful | likely | plain

pub const no_turn = Turn { angle: 0.0, evidence: :negligible }

pub fn Turn.of(reading: Reading, evidence: Evidence) -> Turn {
  Turn { angle: reading.angle, evidence, error: reading.error }
}

pub fn Turn.is_believed(self) -> Bool { @evidence is :likely | :plain }

// The standard error, which is endless if there was no reading.
pub fn Turn.uncertainty(self) -> F64 { @error else F64.infinity() }

pub fn Evidence.or_stronger(self, other: Evidence) -> Evidence {
  if Int(other) > Int(self) { other } else { self }
}

// A turn is likely if it's this many of a reading's errors from none, and plain at the second.
const likely_errors = 4.0
const plain_errors = 8.0

// Unless some band has this much leverage, the readings may be of a round rim's pixels.
const telling_leverage = 0.06

// The mean of several bands' readings, in which the surer count for more. They see the same things,
// so it's no surer than the best of them.
pub fn pooled(readings: [Reading]) -> Reading? {
  if not readings.any(reading => reading.leverage >= telling_leverage) { return none }

  weight = readings.sum(reading => 1.0 / reading.error.powi(2))
  angle = readings.sum(reading => reading.angle / reading.error.powi(2)) / weight
  Reading { ..try readings.min_by(reading => reading.error), angle }
}

// Blur moves an edge by less in one tone than in the other, and a turn moves it alike. So the first
// match, which is in levels, has to have found this share of a turn that's only likely.
const share_in_levels = 0.33

pub fn Evidence.checked(self, angle: F64, angle_in_levels: F64) -> Evidence {
  if self == :likely and angle_in_levels / angle < share_in_levels { :doubtful } else { self }
}

// What a reading says for its turn, however slight that is.
pub fn weigh(reading: Reading) -> Evidence {
  errors = reading.angle.abs() / reading.error
  if errors >= plain_errors {
    :plain
  } else if errors >= likely_errors {
    :likely
  } else {
    :doubtful
  }
}

// The same band of two shots, with the best fit that has a turn and the best that has none.
pub data Trial { frame: Frame, picture: [F32], shot: [F32], turned: Fit, straight: Fit }

// With this much leverage, a band shows more than one dish.
pub const widespread_leverage = 0.187

// Blur makes a dish look a little turned, and a round one may fit at any angle. So a turn that
// rests on one dish has to shrink the mismatch by this factor.
const telling_gain = 1.15

// With less leverage than this, a dish is round, and only its rim's pixels prefer one angle.
const round_leverage = 0.03

// Glints on a few berries can mimic nearly this much, even once they've been painted over.
const plain_gain = 2.0

// A plate's rim or a glint can outweigh any number of crumbs, so the tiles vote too. A turn is
// plain if it leads by this many, counting those whose mismatch differs by over the margin.
const plain_lead = 5
const plain_margin = 0.02

// `coarse` is of the searched band, and `fine` of the next. The shots are painted if their glints
// have been painted over, which leaves a berry lopsided.
pub fn judge(coarse: Trial, fine: Trial?, is_painted: Bool) -> Evidence {
  (sums, gain) = coarse.outcome()
  is_plain = gain > plain_gain
    or coarse.votes(plain_margin).sum() >= plain_lead
    or (fine is some(trial) and trial.shows_finely())
  is_likely = if sums.leverage() > widespread_leverage {
    gain > 1.0
  } else {
    gain > telling_gain and not is_painted and sums.leverage() > round_leverage
  }

  if is_plain { :plain } else if is_likely { :likely } else { :doubtful }
}

// How the band compares with the turn, and by what factor that shrinks its mismatch.
fn Trial.outcome(self) -> (Sums, F64) {
  sums = compare(@frame, @picture, @shot, @turned)
  (sums, compare(@frame, @picture, @shot, @straight).mismatch() / sums.mismatch())
}

// A glint's spread pulls a coarse fit aside, but finer outlines don't follow. So those need less
// gain, if they match and aren't all round.
const fine_gain = 1.5
const fine_mismatch = 0.2
const fine_leverage = 0.05

fn Trial.shows_finely(self) -> Bool {
  (sums, gain) = @outcome()
  gain > fine_gain and sums.mismatch() < fine_mismatch and sums.leverage() > fine_leverage
}

// A tile abstains if neither fit gets it under this mismatch, or if it has under this share of the
// mean tile's detail.
const most_mismatch = 0.5
const least_detail = 0.001

// For each tile, 1 if it matches far better with the turn, and -1 if it does without.
fn Trial.votes(self, margin: F64) -> List<Int> {
  with_turn = compare_tiles(@frame, @picture, @shot, @turned)
  without = compare_tiles(@frame, @picture, @shot, @straight)
  least = least_detail * with_turn.sum(tile => tile.strength) / F64(with_turn.size)
  List.filled_by(with_turn.size, at => {
    (turned, straight) = (with_turn[at].mismatch(), without[at].mismatch())
    if with_turn[at].strength <= least or min(turned, straight) >= most_mismatch { return 0 }
    Int(straight > plain_gain * turned + margin) - Int(turned > plain_gain * straight + margin)
  })
}

// The same band of two shots, and a fit that lays one on the other.
pub data Overlay { frame: Frame, picture: [F32], shot: [F32], fit: Fit }

pub fn Overlay.sums(self) -> Sums { compare(@frame, @picture, @shot, @fit) }

// Two bands match mostly by what's round if they share less than this much of their leverage.
pub const shared_leverage = 0.7

// Some angle may lay one glint on another, or the soft half of a rim on the other shot's. So it
// takes a lead of this share of the tiles, and only those count that hardly matched without it.
const hidden_lead = 0.14
const hidden_margin = 0.3
const widest_unopposed = 45.0

// A round dish matches at any angle, and refining finds a turn only if it's small. So where the
// bands have more than that, and it doesn't line up, this tries a full circle about the dish.
pub fn search(overlay: Overlay) -> Turn? {
  Overlay { frame, picture, shot, fit: straight } = overlay
  sums = overlay.sums()
  own = [picture, shot].map(band => compare(frame, band, band, Fit { placement: unmoved }))
  if own.any(band => sums.leverage() >= shared_leverage * band.leverage()) { return none }

  pivot = try sums.pivot(frame)
  angle = try full_circle(frame).min_by(tried => {
    compare(frame, picture, shot, straight.turned_about(pivot, tried)).mismatch()
  })

  turned = straight.turned_about(pivot, angle)
  votes = Trial { frame, picture, shot, turned, straight }.votes(hidden_margin)

  // A few berries have few tiles, which are enough if no other is against them. But two
  // glints that are each sharp in one shot can swap places in a wide turn.
  is_unopposed = votes.sum() >= plain_lead and not votes.has(-1) and angle.abs() <= widest_unopposed
  if F64(votes.sum()) <= hidden_lead * F64(votes.size) and not is_unopposed { return none }
  Turn { angle: turned.placement.turn, evidence: :plain, is_too_far: true }
}

// A step moves nothing by over a pixel, within the short side's length of the pivot.
fn full_circle(frame: Frame) -> List<F64> {
  steps = (tau * F64(frame.short_side())).to_int_clamped()
  List.filled_by(steps, step => 360.0 * (F64(step) / F64(steps) - 0.5))
}

// Food outweighs a faint table, so a fit can follow a plate that was spun. The table then lines up
// at another turn.
pub fn is_spun(overlay: Overlay) -> Bool {
  Overlay { frame, picture, shot, fit } = overlay
  tiles = compare_tiles(frame, picture, shot, fit)
  least = least_detail * tiles.sum(tile => tile.strength) / F64(tiles.size)
  astray = tiles.count(tile => tile.strength > least and not is_in_line(tile))
  if F64(astray) <= hidden_lead * F64(tiles.size) { return false }

  pivot = overlay.sums().pivot(frame) else return false
  rivals = full_circle(frame).map(angle => fit.turned_about(pivot, angle))
  counts = parallel.map(
    rivals,
    rival => compare_tiles(frame, picture, shot, rival).count(tile => is_in_line(tile)),
  )
  best = counts.find_max_by(count => count) else return false

  // The food votes against it, so the table needs only to outnumber that.
  votes = Trial { frame, picture, shot, turned: rivals[best], straight: fit }.votes(hidden_margin)
  votes.sum() > 0 and F64(votes.count(vote => vote > 0)) > hidden_lead * F64(votes.size)
}

fn is_in_line(tile: Sums) -> Bool { tile.mismatch() <= hidden_margin }
