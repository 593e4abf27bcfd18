import ./placement { unmoved }

const shot = Frame { width: 4, height: 2 }
const plane: List<F32> = [0.0, 10.0, 20.0, 30.0, 100.0, 110.0, 120.0, 130.0]

// Pixels that aren't written show as -1.
fn row_of(placement: Placement, y: Int) -> List<F32> {
  var row = List.filled(4, F32(-1))
  Resampler(shot, placement, 4).write_row(plane, y, edit row)
  row
}

test "an unmoved shot is copied" { expect row_of(unmoved, 0) + row_of(unmoved, 1) == plane }

test "a position between pixels mixes them" {
  expect row_of(Placement { scale: 1.0, shift_x: 0.5, shift_y: 0.25 }, 0)
    == [30.0, 40.0, 50.0, 55.0]
  expect row_of(Placement { scale: 0.5, shift_x: 1.0, shift_y: 0.25 }, 0) == [7.5, 12.5, 17.5, 22.5]
}

test "nothing is read from outside the shot" {
  expect row_of(Placement { ..unmoved, shift_x: -1.0 }, 0) == [-1.0, 0.0, 10.0, 20.0]
  expect row_of(Placement { ..unmoved, shift_x: 2.0 }, 0) == [20.0, 30.0, -1.0, -1.0]
  expect row_of(Placement { ..unmoved, shift_x: 9.0 }, 0) == [-1.0, -1.0, -1.0, -1.0]
  expect row_of(Placement { ..unmoved, shift_y: 0.75 }, 1) == [-1.0, -1.0, -1.0, -1.0]
}

test "a turned shot is read along its slope, and nowhere outside it" {
  upside_down = Placement { scale: 1.0, shift_x: 3.25, shift_y: 1.75, turn: 180.0 }
  expect row_of(upside_down, 0) == [97.5, 87.5, 77.5, -1.0]

  quarter = Placement { scale: 1.0, shift_x: 3.0, shift_y: 0.0, turn: 90.0 }
  expect row_of(quarter, 0) + row_of(quarter, 1)
    == [20.0, 120.0, -1.0, -1.0, 10.0, 110.0, -1.0, -1.0]
}
