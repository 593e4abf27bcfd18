// A shot that's darker or brighter than the rest leaves no seam, and changes no plain backdrop.

import ../stages/dinners { Dinner, Take, five_berries, white }
import ../stages/frame { Frame }
import ../stages/lenses { developed }
import ../stages/plates { Backdrop }
import ../stages/scenes { Camera }
import ./outcomes { outcome_of }
import ./shots { SeriesSize, small_view, thumbnail, view }

// The mean level of the first ten columns, where a thumbnail has only its backdrop.
fn backdrop_level(picture: [u8]) -> F64 {
  F64(picture.chunks(3 * 120).list().sum(row => row[..30].sum(level => Int(level)))) / F64(30 * 80)
}

// Merges two shots of the berries on plain grays, each soft on its own side of a column. Returns
// the largest step between neighboring pixels of the backdrop.
fn seam_between(frame: Frame, grays: [Int; 2], column: Int) -> Int {
  shots = List.filled_by(2, index => {
    Dinner { backdrop: [grays[index]; 3], discs: five_berries() }.half_soft(
      frame,
      column,
      4.0,
    )[index]
  })

  outcome = outcome_of(frame, shots)
  expect outcome.accepted() == [true, true]

  food = five_berries()
  is_backdrop =
    List.filled_by(frame.area(), at => food.all(disc => disc.distance(frame, at) > 22.0))

  var worst = 0
  for at, level in outcome.merged {
    for stride in [1, frame.width] {
      next = at / 3 + stride
      if next >= frame.area() or (stride == 1 and next % frame.width == 0) { continue }
      if is_backdrop[at / 3] and is_backdrop[next] {
        worst = max(worst, (Int(level) - outcome.merged[at + 3 * stride]).abs())
      }
    }
  }

  worst
}

test "a shot whose flash didn't fire doesn't turn a white backdrop gray" {
  scene = Backdrop { color: [250, 250, 250], has_plate: true }.photograph(thumbnail)
  shots = List.filled_by(5, index => {
    developed(scene, Camera { exposure: if index == 3 { 0.35 } else { 1.05 }, noise: 2.0 }, index)
  })

  expect backdrop_level(outcome_of(thumbnail, shots).merged) > 254.0
}

test "a named shot whose flash didn't fire doesn't turn a white backdrop gray" {
  scene = Backdrop { color: [250, 250, 250], has_plate: true }.photograph(thumbnail)
  shots = List.filled_by(each(2, 4), index => {
    developed(scene, Camera { exposure: if index == 0 { 0.35 } else { 1.05 }, noise: 2.0 }, index)
  })

  outcome = outcome_of(thumbnail, shots, named: 0)
  expect outcome.aligned.reference == 0 and backdrop_level(outcome.merged) > 254.0
}

// The exposures are in percent of the scene's levels. The odd one is at least 30% off.
data Mishap {
  backdrop: Int where 120 <= it <= 255,
  usual: Int where 70 <= it <= 110,
  odd: Int where 20 <= it <= 150,
  count: SeriesSize,
  position: u8,
  noise: Int where 0 <= it <= 4,
} where 10 * (odd - usual).abs() >= 3 * usual

test "a plain backdrop looks as it does in most shots, whatever one's exposure" (mishap: Mishap) {
  set_time_limit(120s)
  scene = Backdrop { color: [mishap.backdrop; 3], has_plate: true }.photograph(thumbnail)
  odd_one = Int(mishap.position) % mishap.count
  shots = List.filled_by(mishap.count, index => {
    percent = if index == odd_one { mishap.odd } else { mishap.usual }
    developed(scene, Camera { exposure: 0.01 * F64(percent), noise: F64(mishap.noise) }, index)
  })

  usual = backdrop_level(shots[(odd_one + 1) % mishap.count])
  expect backdrop_level(outcome_of(thumbnail, shots).merged).is_near(usual, 2.0)
}

test "of two shots, a dark one doesn't turn a white backdrop gray" {
  set_time_limit(120s)
  (light, blur) = (each(0.1, 0.5), each(0.0, 4.0))
  scene = Dinner { backdrop: white, discs: five_berries() }
  takes = [Take { blur }, Take { blur: 4.0 - blur, light, grain: 2 }]
  outcome = outcome_of(view, takes.map(how => scene.photograph(view, how)))
  expect outcome.accepted() == [true, true]
  for (x, y) in [(20, 20), (579, 20), (20, 379), (579, 379)] {
    expect outcome.merged.chunk(600 * y + x, 3).all(level => level >= 250)
  }
}

// The darker shot's exposure is in percent of the other's.
data Uneven {
  backdrop: Int where 120 <= it <= 255,
  darker: Int where 20 <= it <= 85,
  is_darker_first: Bool,
  noise: Int where 0 <= it <= 4,
}

test "of two shots that differ clearly, a plain backdrop looks as in the brighter" (
  uneven: Uneven,
) {
  set_time_limit(120s)
  scene = Backdrop { color: [uneven.backdrop; 3], has_plate: true }.photograph(thumbnail)
  sensor = Camera { noise: F64(uneven.noise) }
  brighter = developed(scene, sensor, 1)
  darker = developed(scene, Camera { ..sensor, exposure: 0.01 * F64(uneven.darker) }, 2)
  shots = if uneven.is_darker_first { [darker, brighter] } else { [brighter, darker] }
  expect backdrop_level(outcome_of(thumbnail, shots).merged).is_near(backdrop_level(brighter), 2.0)
}

test "a backdrop that's six levels brighter in one shot gets no seam" {
  set_time_limit(120s)
  expect seam_between(view, [200, 206], 315) <= 2
}

data Flicker {
  gray: Int where 150 <= it <= 240,
  change: Int where -12 <= it <= 12,
  column: Int where 270 <= it <= 360,
}

test "the picture has no seam, wherever two shots meet and whichever is brighter" (
  flicker: Flicker,
) {
  set_time_limit(300s)
  grays = [flicker.gray, flicker.gray + flicker.change]
  expect seam_between(small_view, grays, flicker.column) <= 2
}
