import ./scenes { any_placement }

const shape = Frame { width: 60, height: 40 }

fn are_near(point: (F64, F64), other: (F64, F64)) -> Bool {
  (point.0 - other.0).hypot(point.1 - other.1) < 1e-9
}

test "a turn is clockwise and in degrees, and comes before the shift" {
  quarter = Placement { scale: 2.0, shift_x: 100.0, shift_y: 10.0, turn: 90.0 }
  expect are_near(quarter.mapping().point(3.0, 0.0), (100.0, 16.0))
  expect are_near(quarter.mapping().point(0.0, 3.0), (94.0, 10.0))
}

test "placements can be joined and taken apart again" (seed: u8, x: u8, y: u8) {
  (first, second) = (any_placement(shape, seed), any_placement(shape, 256 + Int(seed)))
  between = first.mapping().point(F64(x), F64(y))
  end = second.mapping().point(between.0, between.1)
  joined = first.then(second)
  expect are_near(joined.mapping().point(F64(x), F64(y)), end)
  expect are_near(joined.seen_from(first).mapping().point(between.0, between.1), end)
  expect joined.turn.abs() <= 180.0
}
