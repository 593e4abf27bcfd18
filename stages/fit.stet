// Improves a rough placement to a fraction of a pixel, by Newton's method on the correlation of one
// band of detail.
//
// The usual method shrinks the difference between two pictures. Here that difference is mostly
// focus and exposure. Neither moves the peak of the correlation, or changes the length of a step.

import parallel
import ./frame { Frame }
import ./placement { Placement, pixel_before }

pub data Fit { placement: Placement, may_turn: Bool = true }

// The same fit with another turn about the center, which refining then leaves as it is.
pub fn Fit.held_at(self, frame: Frame, turn: F64) -> Fit {
  Fit { placement: Placement { ..@placement, turn }, may_turn: false }.centered_like(frame, self)
}

pub fn Fit.resized(self, factor: F64) -> Fit {
  Fit { ..self, placement: @placement.resized(factor) }
}

// The same scale and turn, but with the frame's center where another fit puts it.
pub fn Fit.centered_like(self, frame: Frame, other: Fit) -> Fit {
  Fit {
    ..self,
    placement: @placement.pinned(frame.center(), other.placement.place_of(frame.center())),
  }
}

// The same fit, after the picture is turned about one of its points.
pub fn Fit.turned_about(self, pivot: (F64, F64), degrees: F64) -> Fit {
  turned = Placement { ..@placement, turn: @placement.turn + degrees }
  Fit { placement: turned.pinned(pivot, @placement.place_of(pivot)) }
}

const most_steps = 10
const settled = 0.01  // In pixels.

// Below this agreement, the shots have too little in common in this band to steer by.
const least_agreement = 0.4

// Returns the improved fit, and how well the bands then agree, where 1 is perfect. `start` has to
// be within about a pixel.
pub fn refine(
  frame: Frame,
  picture: [F32],
  shot: [F32],
  start: Fit,
  tiling: Tiling = :grid,
) -> (Fit, F64)? {
  var fit = start, agreement = 0.0
  for _ in 0..most_steps {
    sums = compare(frame, picture, shot, fit, tiling)
    if sums.strength == 0.0 { return none }
    agreement = sums.product / sums.strength
    if agreement < least_agreement { return none }

    // The correlation is only like a parabola within a pixel of its peak.
    var step = try sums.newton_step(fit.may_turn)
    length = step[..].sum(part => part.abs())
    for edit part in step { part /= max(length, 1.0) }
    fit = fit.moved(frame, step)
    if length < settled { break }
  }

  (fit, agreement)
}

// How well a band and the next coarser one agree, taken together. Both slices start with that band.
pub fn agreement_with_coarser(frame: Frame, picture: [F32], shot: [F32], fit: Fit) -> F64 {
  area = frame.area()
  fine = compare(frame, picture, shot, fit)
  coarse = compare(frame.halved(), picture[area..], shot[area..], fit.resized(0.5))

  // Each coarse pixel stands for four fine ones.
  (fine.product + 4.0 * coarse.product) / (fine.strength + 4.0 * coarse.strength)
}

// How well two planes agree as wholes. Here detail counts against them if only one has it.
pub fn strict_agreement(frame: Frame, picture: [F32], shot: [F32], fit: Fit) -> F64 {
  sums = compare(frame, picture, shot, fit)
  if sums.product > 0.0 {
    sums.product / (sums.picture_energy * sums.shot_energy).sqrt()
  } else {
    0.0
  }
}

// A fit can move in four ways, which are these indexes of a Motion. The last two are a change of
// scale and a turn, and are in pixels at a corner.
type Motion = [F64; motions]

const rightward = 0
const downward = 1
const outward = 2
const around = 3

// How many there are, and how many come before the turn.
const motions = 4
const motions_without_turn = 3

fn Fit.moved(self, frame: Frame, step: Motion) -> Fit {
  placement = Placement {
    ..@placement,
    scale: @placement.scale + step[outward] / frame.radius(),
    turn: @placement.turn + (step[around] / frame.radius() / @placement.scale).to_degrees(),
  }

  (x, y) = @placement.place_of(frame.center())
  Fit {
    ..self,
    placement: placement.pinned(frame.center(), (x + step[rightward], y + step[downward])),
  }
}

// `product` is the correlation, with its `slope` and `curvature` for each motion. `strength` is
// what it would be if the bands matched perfectly.
pub type Sums {
  product: F64 = 0.0,
  pub readonly strength: F64 = 0.0,
  picture_energy: F64 = 0.0,
  shot_energy: F64 = 0.0,
  slope: Motion = [0.0; motions],
  curvature: [Motion; motions] = [[0.0; motions]; motions],
}

fn Sums.add(edit self, other: Sums) {
  @product += other.product
  @strength += other.strength
  @picture_energy += other.picture_energy
  @shot_energy += other.shot_energy
  for i in 0..motions {
    @slope[i] += other.slope[i]
    for j in 0..motions { @curvature[i][j] += other.curvature[i][j] }
  }
}

fn Sums.shift_curvature(self) -> F64 {
  @curvature[rightward][rightward] + @curvature[downward][downward]
}

pub fn Sums.mismatch(self) -> F64 {
  if @strength > 0.0 { 1.0 - @product / @strength } else { 1.0 }
}

// How far a turn moves the detail that matches, for each pixel that it moves the corners. It's
// about 0.4 if there's detail everywhere, and 0.1 for one dish, since a shift can undo most of
// that. What's round has none.
pub fn Sums.leverage(self) -> F64 { @leverage_for(around) }

// The same for a motion that's `outward` or `around`.
fn Sums.leverage_for(self, motion: Int) -> F64 {
  (curvatures, _) = @untangled(motions_without_turn) else return 0.0
  max(curvatures[motion] / @shift_curvature() - stiffness, 0.0).sqrt()
}

// The point that a turn about would move the matching detail least.
pub fn Sums.pivot(self, frame: Frame) -> (F64, F64)? {
  (across, down) = (@curvature[rightward], @curvature[downward])
  determinant = across[rightward] * down[downward] - across[downward] * down[rightward]
  if determinant <= 0.0 { return none }

  unit = frame.radius() / determinant
  (
    frame.center().0 + unit * (across[rightward] * down[around] - down[rightward] * across[around]),
    frame.center().1 + unit * (across[downward] * down[around] - down[downward] * across[around]),
  )
}

// What one band says that the turn is, and the standard error of that. Both are in degrees.
pub data Reading { angle: F64, error: F64, leverage: F64 }

// A band has no reading if it matches worse than this, or has less leverage, as when it's all
// round.
const readable_mismatch = 0.4
const readable_leverage = 0.03

// However well the tiles agree, the band's own pixels can shift its detail by this share of one, as
// beside a fine cloth. A band that matches badly can also be off by more at the corners.
const least_error = 0.01
const error_of_mismatch = 0.4

// Each tile pulls the fit toward a turn of its own. The error comes from how hard they pull against
// each other, so it grows with whatever disturbs them, be it grain, blur or a glint.
pub fn read_turn(
  frame: Frame,
  picture: [F32],
  shot: [F32],
  fit: Fit,
  tiling: Tiling = :grid,
) -> Reading? {
  tiles = compare_tiles(frame, picture, shot, fit, tiling)
  var sums = Sums {}
  for tile in tiles { sums.add(tile) }
  if sums.mismatch() > readable_mismatch or sums.leverage() < readable_leverage { return none }

  var squares = 0.0
  for tile in tiles {
    (_, pulls) = try Sums { ..sums, slope: tile.slope }.untangled(motions_without_turn)
    squares += pulls[around] * pulls[around]
  }

  (curvatures, slopes) = try sums.untangled(motions_without_turn)
  curvature = curvatures[around] - stiffness * sums.shift_curvature()
  bias = (least_error / sums.leverage()).hypot(error_of_mismatch * sums.mismatch())
  Reading {
    leverage: sums.leverage(),
    angle: fit.placement.turn + (slopes[around] / curvature / frame.radius()).to_degrees(),
    error: ((squares.sqrt() / curvature).hypot(bias) / frame.radius()).to_degrees(),
  }
}

// A band doesn't settle a fit if it matches worse than this, or has less leverage for a change of
// scale. Nor does it if its detail is in fewer tiles than this, or has less energy in all than one
// tile that's a level off.
const settling_mismatch = 0.16
const settling_leverage = 0.07
const settling_tiles = 2.5
const settling_energy = F64(tile_side * tile_side)

// The standard error of where a fit's shift and scale put the corners, in pixels. It's worked out
// as a reading's is, and is none if the band doesn't settle them.
pub fn corner_error(frame: Frame, picture: [F32], shot: [F32], fit: Fit) -> F64? {
  tiles = compare_tiles(frame, picture, shot, fit)
  var sums = Sums {}
  for tile in tiles { sums.add(tile) }
  leverage = sums.leverage_for(outward)
  if sums.mismatch() > settling_mismatch
      or leverage < settling_leverage
      or sums.product.powi(2) < settling_tiles * tiles.sum(tile => tile.product.powi(2))
      or sums.product < settling_energy {
    return none
  }

  var squares = 0.0
  for tile in tiles {
    pull = try Sums { ..sums, slope: tile.slope }.newton_step(false)
    squares += pull[..].sum(part => part * part)
  }

  squares.sqrt().hypot(least_error / leverage).hypot(error_of_mismatch * sums.mismatch())
}

// Solves curvature * step = slope. Returns none if the correlation has no peak here.
fn Sums.newton_step(self, may_turn: Bool) -> Motion? {
  count = if may_turn { motions } else { motions_without_turn }
  (curvatures, slopes) = try @untangled(count)
  var step = [0.0; motions]
  for i in 0..count { step[i] = slopes[i] / curvatures[i] }
  step
}

// Stripes say nothing about motion along them, and a round plate nothing about turning. This share
// of a shift's curvature is added to each motion's, which keeps such a motion still.
const stiffness = 0.005

// The curvature and slope of each motion, less what the others among the first `count` account for.
fn Sums.untangled(self, count: Int) -> (Motion, Motion)? {
  var rows = @curvature, slopes = @slope
  added = stiffness * @shift_curvature()
  for i in 0..motions { rows[i][i] += added }

  for i in 0..count {
    if rows[i][i] <= 0.0 { return none }
    for other in 0..motions {
      if other == i { continue }
      factor = rows[other][i] / rows[i][i]
      for j in 0..motions { rows[other][j] -= factor * rows[i][j] }
      slopes[other] -= factor * slopes[i]
    }
  }

  var curvatures = [0.0; motions]
  for i in 0..motions { curvatures[i] = rows[i][i] }
  (curvatures, slopes)
}

// A large band is compared in about this many tiles, which are spread evenly over it. A grid of
// them can keep step with a cloth's checks, and so miss every edge.
pub table Tiling | tiles: Int {
  grid           | 400
  scattered      | 1600
}

const tile_side = 8

pub fn compare(
  frame: Frame,
  picture: [F32],
  shot: [F32],
  fit: Fit,
  tiling: Tiling = :grid,
) -> Sums {
  corners = tiling.corners(frame)
  parallel.fold(
    corners.size,
    16,
    Sums {},
    (edit sums, tile) => sums.add(compare_tile(frame, picture, shot, fit, corners[tile])),
    (edit sums, take part) => sums.add(part),
  )
}

// The same for each tile by itself.
pub fn compare_tiles(
  frame: Frame,
  picture: [F32],
  shot: [F32],
  fit: Fit,
  tiling: Tiling = :grid,
) -> List<Sums> {
  tiling.corners(frame).map(corner => compare_tile(frame, picture, shot, fit, corner))
}

fn Tiling.corners(self, frame: Frame) -> List<(Int, Int)> {
  spacing = max(tile_side, (frame.area() / @tiles).isqrt())
  (across, down) = (frame.width.ceil_div(spacing), frame.height.ceil_div(spacing))
  leeway = match self {
    :grid => 0
    :scattered => spacing - tile_side
  }

  List.filled_by(across * down, tile => {
    // Steps of these two fractions spread evenly over a square.
    (right, lower) = (tile * 755 % 1000 * leeway / 1000, tile * 570 % 1001 * leeway / 1001)
    (tile % across * spacing + right, tile / across * spacing + lower)
  })
}

fn compare_tile(frame: Frame, picture: [F32], shot: [F32], fit: Fit, corner: (Int, Int)) -> Sums {
  (radius, mapping) = (frame.radius(), fit.placement.mapping())
  var sums = Sums {}
  for row in corner.1..corner.1 + tile_side {
    for column in corner.0..corner.0 + tile_side {
      (x, y) = (F64(column) + 0.5, F64(row) + 0.5)
      (right, down) = (x - F64(frame.width) / 2.0, y - F64(frame.height) / 2.0)
      (shot_x, shot_y) = mapping.point(x, y)
      ours = sample(frame, picture, x, y) else continue
      theirs = sample(frame, shot, shot_x, shot_y) else continue

      // A band has NaN where part of it was left out.
      if (ours.value * theirs.value).is_nan() { continue }

      our_change = ours.change(right / radius, down / radius)
      their_change = theirs.change(right / radius, down / radius)
      for i in 0..motions {
        sums.slope[i] += ours.value * their_change[i] - theirs.value * our_change[i]
        for j in 0..motions {
          sums.curvature[i][j] += our_change[i] * their_change[j] + their_change[i] * our_change[j]
        }
      }

      sums.product += ours.value * theirs.value
      sums.picture_energy += ours.value * ours.value
      sums.shot_energy += theirs.value * theirs.value
    }
  }

  // This is taken tile by tile, since each shot is the weaker one somewhere.
  sums.strength = (sums.picture_energy * sums.shot_energy).sqrt()

  // A tile that matches badly, as at the rim of a blurred edge or where steam drifted, steers less.
  trust = if sums.product > 0.0 { (sums.product / sums.strength).powi(4) } else { 0.0 }
  for i in 0..motions {
    sums.slope[i] *= trust
    for j in 0..motions { sums.curvature[i][j] *= trust }
  }

  sums
}

pub data Sample { value: F64, slope_x: F64, slope_y: F64 }

// How fast the value changes with each motion, at this offset from the center.
fn Sample.change(self, right: F64, down: F64) -> Motion {
  [@slope_x, @slope_y, @slope_x * right + @slope_y * down, @slope_y * right - @slope_x * down]
}

// Reads a quadratic B-spline, which is about equally smooth on and between pixels. Returns none
// near an edge, where a band depends on where the frame ends.
pub inline fn sample(frame: Frame, plane: [F32], x: F64, y: F64) -> Sample? {
  if not (2.0 <= x < F64(frame.width - 2) and 2.0 <= y < F64(frame.height - 2)) { return none }

  (left, past_x) = pixel_before(x - 0.5)
  (top, past_y) = pixel_before(y - 0.5)
  (weights_x, slopes_x) = spline(F64(past_x))
  (weights_y, slopes_y) = spline(F64(past_y))
  var total = Sample { value: 0.0, slope_x: 0.0, slope_y: 0.0 }
  for j in 0..3 {
    for i in 0..3 {
      value = F64(plane[(top + j) * frame.width + left + i])
      total.value += weights_y[j] * weights_x[i] * value
      total.slope_x += weights_y[j] * slopes_x[i] * value
      total.slope_y += slopes_y[j] * weights_x[i] * value
    }
  }

  total
}

fn spline(t: F64) -> ([F64; 3], [F64; 3]) {
  ([0.5 * (1.0 - t) * (1.0 - t), 0.5 + t * (1.0 - t), 0.5 * t * t], [t - 1.0, 1.0 - 2.0 * t, t])
}
