// Shots on a repeating cloth line up on the dish.

import ../stages/dinners { Take, five_berries }
import ../stages/scenes { Camera, difference }
import ../stages/tables { Table, berries, berry }
import ./outcomes { Outcome, outcome_of }
import ./shots { fine, still, view }

// Whether the picture has each berry whole and sharp where the reference shows it, and no other.
fn Outcome.has_three_sharp_berries(self, reference: Camera) -> Bool {
  for at in 0..view.area() {
    (x, y) = (F64(at % 600) - reference.shift_x, F64(at / 600) - reference.shift_y)
    distances = berries.map(((left, top)) => (x - F64(left)).hypot(y - F64(top)))
    is_blue = [0, 1, 2].all(channel => (@merged[3 * at + channel] - berry[channel]).abs() < 25)
    if not is_blue and distances.any(distance => distance < 11.0) { return false }
    if is_blue and distances.all(distance => distance > 13.0) { return false }
  }

  true
}

test "a dish on a checked cloth isn't doubled by a move of two checks" {
  set_time_limit(120s)
  pair = [still, Camera { shift_x: 40.0 }]
  shots = pair.map(camera => Table {}.photograph(view, camera))
  outcome = outcome_of(view, shots)
  expect outcome.places(1, pair[1])
  expect outcome.has_three_sharp_berries(pair[outcome.aligned.reference])
  expect difference(outcome.merged, shots[outcome.aligned.reference]) < 2.0
}

test "a shot is placed by its dish, on checks of several sizes" {
  set_time_limit(120s)
  (square, shift_x, shift_y) = each(
    (20.0, 55.0, 0.0),
    (20.0, 20.0, 20.0),
    (15.0, 37.0, 0.0),
    (30.0, 58.0, 0.0),
    (10.0, 20.0, 0.0),
  )

  moved = Camera { shift_x, shift_y }
  shots = [still, moved].map(camera => Table { square }.photograph(view, camera))
  expect outcome_of(view, shots).places(1, moved)
}

test "shots on a checked cloth with opposite focus give three sharp berries" {
  set_time_limit(120s)
  pair = [still, Camera { shift_x: -40.0 }]
  shots = [Table {}.photograph(view, pair[0], :top), Table {}.photograph(view, pair[1], :bottom)]
  outcome = outcome_of(view, shots)
  expect outcome.places(1, pair[1])
  expect outcome.has_three_sharp_berries(pair[outcome.aligned.reference])
}

test "shots with opposite focus are placed on checks of every size" {
  set_time_limit(120s)
  (scene, moved) = (Table { square: F64(each(4..50)) }, Camera { shift_x: -52.0, shift_y: 29.0 })
  shots = [scene.photograph(view, still, :top), scene.photograph(view, moved, :bottom)]
  expect outcome_of(view, shots).places(1, moved)
}

test "a shot that moved eight checks doesn't spoil the two beside it" {
  set_time_limit(120s)
  far = each(0..3)
  var moves: List<Camera> = [still, Camera { shift_x: 3.0 }]
  moves.insert(far, Camera { shift_x: 160.0 })
  outcome = outcome_of(view, moves.map(camera => Table {}.photograph(view, camera)))
  is_left_out = outcome.aligned.verdicts[far] is :excluded(_) and not outcome.sources.has(u16(far))
  for index, camera in moves {
    expect outcome.places(index, camera, unmoved: Int(far == 0)) or (index == far and is_left_out)
  }

  expect outcome.has_three_sharp_berries(moves[outcome.aligned.reference])
}

test "a bare cloth that moved a little is placed" {
  set_time_limit(120s)
  (square, shift_x, shift_y) = each((20.0, 6.0, 0.0), (13.0, 1.0, 3.0), (36.0, 3.0, -3.0))
  moved = Camera { shift_x, shift_y }
  shots = [still, moved].map(camera => Table { square, dish: :nothing }.photograph(view, camera))
  expect outcome_of(view, shots).places(1, moved)
}

test "a turned shot on a cloth isn't a whole check off" {
  set_time_limit(120s)
  takes = [fine, Take { ..fine, degrees: 2.0, right: 45.0, blur: 2.0 }]
  shots = takes.map(how => dinners.on_cloth(five_berries()).photograph(view, how))
  expect outcome_of(view, shots).places_all(takes)
}
