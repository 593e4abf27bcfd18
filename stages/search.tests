import ./planes { finest_band }
import ./scenes { Camera, misplacement, photograph }

const band = Frame { width: 60, height: 40 }

fn waves(camera: Camera) -> List<F32> { finest_band(band, photograph(band, 1, camera)) }

// Half a step in each direction is 0.71 pixels, and half a step of scale is 0.45 more at a corner.
test "the search lands within half a step of the truth" {
  camera = Camera {
    zoom: each(0.92, 1.0, 1.06),
    shift_x: each(-5.3, 0.0, 2.6),
    shift_y: each(-3.0, 1.4),
    left_blur: 1.0,
  }

  found = best_placement(band, waves(Camera {}), waves(camera), unturned)
  expect misplacement(band, found, Camera {}, camera) < 1.16
}

// Half a step of turn is 0.47 pixels more, at a right angle to the scale's.
test "the search finds a turn, along with a shift and a change of scale" {
  camera = Camera {
    zoom: each(0.92, 1.06),
    shift_x: each(-5.3, 2.6),
    shift_y: 1.4,
    turn_tangent: each(-0.052, 0.03, 0.052),
  }

  found = best_placement(band, waves(Camera {}), waves(camera), turned)
  expect misplacement(band, found, Camera {}, camera) < 1.36
}

test "a repeating pattern gets the shortest shift that matches" {
  checks = List.filled_by(band.area(), at => F32((at % 60 / 2 + at / 60 / 2) % 2) - 0.5)
  expect best_placement(band, checks, checks, unturned) == unmoved
}

test "a blank shot stays where it is" {
  expect best_placement(band, waves(Camera {}), List.filled(band.area(), F32(0)), unturned)
    == unmoved
}
