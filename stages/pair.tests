import random
import ./luma
import ./scenes { Camera, misplacement, photograph }

const shape = Frame { width: 120, height: 80 }

fn bands_of(shot: [u8]) -> List<F32> {
  var bands = List.filled(pyramid.size(shape), F32(0))
  luma.split(shape, shot, edit bands)
  bands
}

fn verdict_of(picture: [u8], shot: [u8]) -> Verdict {
  align(shape, bands_of(picture), bands_of(shot))
}

type Hundredths = Int where -100 <= it <= 100

test "small moves are found between shots with opposite focus" (
  seed: u8,
  zoom: Hundredths,
  across: Hundredths,
  down: Hundredths,
) {
  set_time_limit(120s)
  picture = Camera { left_blur: 2.0, noise: 2.0 }
  shot = Camera {
    zoom: 1.0 + 0.001 * F64(zoom),
    shift_x: 0.12 * F64(across),
    shift_y: 0.08 * F64(down),
    right_blur: 2.0,
    exposure: 0.9,
    noise: 2.0,
  }

  found = verdict_of(photograph(shape, seed, picture), photograph(shape, seed, shot))
  :accepted(placement) = found else panic("excluded: {found}")
  expect misplacement(shape, placement, picture, shot) < 0.5
}

test "another scene doesn't match" {
  seed = each(2..20)
  expect verdict_of(photograph(shape, 1), photograph(shape, seed)) == :excluded(:no_match)
}

test "a blank or snowy shot doesn't match, either way round" {
  var rng = random.new(1)
  levels = each(1, 256)
  junk = List.filled_by(3 * shape.area(), _ => u8(rng.below(levels)))
  expect verdict_of(photograph(shape, 1), junk) == :excluded(:no_match)
  expect verdict_of(junk, photograph(shape, 1)) == :excluded(:no_match)
}

test "a shot that moved too far is excluded, and not misplaced" {
  camera = each(Camera { shift_x: 40.0 }, Camera { shift_y: -25.0 }, Camera { zoom: 1.5 })
  expect verdict_of(photograph(shape, 1), photograph(shape, 1, camera)) == :excluded(:no_match)
}

test "a turned shot is excluded, unless the turn is too slight to see" {
  picture = photograph(shape, 1)
  expect verdict_of(picture, photograph(shape, 1, Camera { turn: 0.03 })) == :excluded(:turned)
  expect verdict_of(picture, photograph(shape, 1, Camera { turn: 0.005 })) is :accepted(_)
}

// So few waves are fine enough for the searched band that it often looks alike in two places.
test "a pattern that nearly repeats doesn't lead to the wrong place" {
  small = Frame { width: 72, height: 48 }
  (seed, far) = (each(1..7), Camera { shift_x: each(-24.0, -18.0, -12.0, 12.0, 18.0, 24.0) })
  var picture = List.filled(pyramid.size(small), F32(0)), shot = copy picture
  luma.split(small, photograph(small, seed), edit picture)
  luma.split(small, photograph(small, seed, far), edit shot)
  expect align(small, picture, shot) == :excluded(:no_match)
}
