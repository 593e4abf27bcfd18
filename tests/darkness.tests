// Nearly black shots have no say in which shots are accepted.

import random
import ../stages/dinners { Dinner, Disc, plate }
import ../stages/frame { Frame }
import ../stages/lenses { developed }
import ../stages/scenes { Camera, photograph }
import ./outcomes { outcome_of }
import ./shots { good_pair, small_view, thumbnail, view }

// Light leaks in at the top left corner, where it reaches the given level.
fn lens_cap(frame: Frame, brightest: Int, grain: Int, seed: Int) -> List<u8> {
  corner = Disc { ..plate, x: 0.0, y: 0.0 }
  levels = List.filled_by(3 * frame.area(), at => {
    share = max(1.0 - corner.distance(frame, at / 3) / 300.0, 0.0)
    u8((2.0 + F64(brightest - 2) * share).round().to_int_clamped(0, 255))
  })

  developed(levels, Camera { noise: F64(grain) }, seed)
}

test "three shots of a leaking lens cap don't beat two of the food" {
  set_time_limit(120s)
  good = good_pair(view)
  outcome = outcome_of(view, List.filled_by(3, seed => lens_cap(view, 25, 1, seed)) + good)
  expect outcome.accepted() == [false, false, false, true, true]
  expect outcome_of(view, good).is_same_as(outcome, [3, 4])
}

// A nearly black shot is of a lens cap, or of the food when the flash didn't fire.
data Blackout {
  brightest: Int where 10 <= it <= 40,
  grain: Int where 0 <= it <= 3,
  hot_pixels: Int where 0 <= it <= 5,
  shows_food: Bool,
  dark_count: Int where 1 <= it <= 4,
  good_count: Int where 1 <= it <= 2,
  seed: u8,
}

fn Blackout.dim(self, good: [u8], seed: Int) -> List<u8> {
  var shot = if @shows_food {
    developed(good, Camera { exposure: F64(@brightest) / 235.0, noise: F64(@grain) }, seed)
  } else {
    lens_cap(thumbnail, @brightest, @grain, seed)
  }

  for index in 0..@hot_pixels { shot.chunk(1234 + 1717 * index, 3).fill(255) }
  shot
}

test "nearly black shots change neither which good ones are accepted nor the picture's brightness" (
  blackout: Blackout,
) {
  set_time_limit(300s)
  good = good_pair(thumbnail)
  var shots = List.filled_by(blackout.good_count, index => (true, good[index]))
  for seed in 0..blackout.dark_count { shots.push((false, blackout.dim(good[0], seed))) }
  var rng = random.new(blackout.seed)
  rng.shuffle(edit shots)

  outcome = outcome_of(thumbnail, shots.map(shot => shot.1))
  for index, (is_good, _) in shots { expect outcome.accepted()[index] or not is_good }
  expect outcome.merged.chunk(40 * 120 + 60, 3).all(level => level >= 225)
}

test "a dim shot outvotes others if anything in it is brighter than level 40" {
  berry_on_black = Dinner {
    backdrop: [2; 3],
    discs: [Disc { ..plate, radius: 12.0, color: [44; 3] }],
  }

  dim = each(berry_on_black.photograph(small_view), lens_cap(small_view, 46, 1, 0))
  caps = List.filled_by(2, seed => developed(dim, Camera { noise: 1.0 }, seed))
  expect outcome_of(small_view, caps + [photograph(small_view, 1)]).accepted()
    == [true, true, false]
}

test "of shots that are all nearly black, the largest group wins" {
  caps = List.filled_by(2, seed => lens_cap(small_view, 36, 1, seed))
  food = developed(good_pair(small_view)[0], Camera { exposure: 0.16 }, 0)
  expect outcome_of(small_view, caps + [food]).accepted() == [true, true, false]
}
