import ./placement { unmoved }
import ./planes { finest_band }
import ./scenes { Camera, misplacement, photograph }

const band = Frame { width: 72, height: 48 }

fn waves(seed: Int, camera: Camera) -> List<F32> {
  finest_band(band, photograph(band, seed, camera))
}

fn refined(picture: [F32], shot: [F32]) -> (Fit, F64)? {
  refine(band, picture, shot, Fit { placement: unmoved })
}

test "a band fits itself exactly" {
  plane = waves(1, Camera {})
  (fit, agreement) = try refined(plane, plane)
  expect fit == Fit { placement: unmoved }
  expect agreement.is_near(1.0, 1e-9)
}

test "a fit is good to a tenth of a pixel, whatever the focus and exposure" {
  picture = Camera { left_blur: each(0.0, 1.2) }
  shot = Camera {
    zoom: 1.01,
    shift_x: 0.6,
    shift_y: -0.3,
    right_blur: picture.left_blur,
    exposure: each(0.5, 1.0),
  }

  (fit, agreement) = try refined(waves(1, picture), waves(1, shot))
  expect misplacement(band, fit.placement, picture, shot) < 0.1
  expect agreement > 0.8
}

test "a turn is measured" {
  turn_tangent = each(-0.015, 0.01)
  (fit, _) = try refined(waves(1, Camera {}), waves(1, Camera { turn_tangent }))
  expect fit.placement.turn.to_radians().is_near(turn_tangent, 0.001)
}

fn reading_of(seed: Int, shot: Camera) -> Reading? {
  (ours, theirs) = (waves(seed, Camera {}), waves(seed, shot))
  read_turn(band, ours, theirs, (try refined(ours, theirs)).0)
}

test "a reading is within a few errors of the turn, and grain makes its error larger" {
  (seed, turn_tangent) = (each(1..9), each(-0.01, 0.0, 0.004))
  clean = try reading_of(seed, Camera { turn_tangent, shift_x: 0.3 })
  grainy = try reading_of(seed, Camera { turn_tangent, shift_x: 0.3, noise: 25.0 })
  for reading in [clean, grainy] {
    expect reading.angle.is_near(turn_tangent.to_degrees(), 3.0 * reading.error)
  }

  expect clean.error < 0.04 and clean.error < grainy.error < 0.2
}

test "rings give no reading of a turn" {
  rings = List.filled_by(band.area(), at => F32(F64(at % 72 - 30).hypot(F64(at / 72 - 20)).sin()))
  expect read_turn(band, rings, rings, Fit { placement: unmoved }) is none
}

test "a straightened fit stays straight" {
  (picture, shot) = (waves(1, Camera {}), waves(1, Camera { turn_tangent: 0.01, shift_x: 0.5 }))
  turned = Fit { placement: unmoved }.turned_about(band.center(), 0.6)
  (fit, _) = try refine(band, picture, shot, turned.held_at(band, 0.0))
  expect fit.placement.turn == 0.0 and fit.placement.shift_x.is_near(0.5, 0.2)
}

test "stripes are fitted across, and left alone along their length" {
  picture = List.filled_by(band.area(), at => F32(at % 72).sin())
  shot = List.filled_by(band.area(), at => (F32(at % 72) - 0.4).sin())
  (fit, _) = try refined(picture, shot)
  expect fit.placement.shift_x.is_near(0.4, 0.03) and fit.placement.shift_y.is_near(0.0, 0.03)
}

test "a blank band has no fit" {
  expect refined(waves(1, Camera {}), List.filled(band.area(), F32(0))) is none
}
