// A turned shot is straightened or excluded, and blur isn't taken for a turn.

import ../stages/crop { Rectangle }
import ../stages/dinners { Dinner, Disc, Mottle, Slab, Tabletop, Take, five_berries, plate, tart }
import ../stages/scenes { difference }
import ./outcomes { Outcome, inner_part, most_covered, outcome_of }
import ./shots { breakfast, fine, sharp_in_thirds, small_view, view }

fn soup_turned_by(top: Tabletop, degrees: F64) -> Outcome {
  shots = [fine, Take { ..fine, degrees }][..].map(how => top.with_soup().photograph(view, how))
  outcome_of(view, shots, named: 0)
}

test "a fifth of a degree is corrected" {
  set_time_limit(120s)
  takes = [Take {}, Take { degrees: 0.2, blur: 2.0 }]
  outcome = outcome_of(view, takes.map(how => breakfast(how)))
  expect outcome.places_all(takes)
  (first, second) = (outcome.turns()[0], outcome.turns()[1])
  expect if outcome.aligned.reference == 0 {
    first == 0.0 and second.is_near(0.2, 0.05)
  } else {
    second == 0.0 and first.is_near(-0.2, 0.05)
  }
}

test "a turn of three degrees is corrected, along with a move and a change of scale" {
  set_time_limit(120s)
  takes = [Take { blur: 2.0 }, Take { degrees: 3.0, scale: 0.95, right: 30.0, down: -20.0 }]
  outcome = outcome_of(view, takes.map(how => breakfast(how)))
  expect outcome.aligned.reference == 0 and outcome.places_all(takes)

  :accepted(found) = outcome.aligned.verdicts[1] else panic("the shot was excluded")
  expect found.turn.is_near(3.0, 0.05) and found.scale.is_near(0.95, 0.001)
  expect found.shift_x.is_near(55.3, 0.5) and found.shift_y.is_near(-24.7, 0.5)
  expect outcome.is_cropped_near(Rectangle { left: 0, top: 26, width: 576, height: 374 })

  part = try outcome.aligned.crop
  expect part.width * part.height == most_covered([found])
}

test "three shots by hand, each sharp in its own third, give a sharp picture" {
  set_time_limit(120s)
  takes = [-2.0, 0.0, 2.0][..].map(degrees => Take { degrees })
  outcome = outcome_of(view, sharp_in_thirds(takes))
  expect outcome.places_all(takes)

  sharp = breakfast(takes[outcome.aligned.reference])
  expect difference(inner_part(outcome.merged), inner_part(sharp)) < 6.0
}

test "of two shots of a layer cake, one that's turned by a degree is placed" {
  set_time_limit(120s)
  (cake, degrees) = (dinners.layer_cake(), each(0.0, 1.0))
  left = cake.half_soft(view, 350, 6.0, fine)[0]
  right = cake.half_soft(view, 350, 6.0, Take { ..fine, degrees })[1]
  camera = Take { degrees }.camera(view)
  expect outcome_of(view, [left, right]).places(1, camera)
  expect outcome_of(view, [right, left]).places(0, camera, unmoved: 1)
}

// A scene, and how the third of its shots is taken.
fn scene_and_turn(number: Int) -> (Dinner, Take) {
  match number {
    0 => (dinners.on_cloth(five_berries()), Take { ..fine, degrees: 2.0, blur: 2.0 })
    1 => (dinners.on_cloth(dinners.glazed_tart()), Take { ..fine, degrees: 1.0, blur: 2.0 })
    2 => (dinners.on_cloth(dinners.glazed_tart()), Take { ..fine, degrees: 2.0, blur: 2.0 })
    3 => (dinners.among_crumbs(dinners.glazed_tart()), Take { ..fine, degrees: 2.0, blur: 8.0 })
    else => (dinners.layer_cake(), Take { ..fine, degrees: 1.0, blur: 6.0 })
  }
}

test "among white checks, crumbs or cream a turned shot is placed, or excluded if it's far turned" {
  set_time_limit(300s)
  (scene, third) = scene_and_turn(each(0..5))
  good = [fine, Take { ..fine, blur: 4.0 }][..].map(how => scene.photograph(view, how))
  (alone, turned) =
    (outcome_of(view, good), scene.photograph(view, Take { ..third, degrees: 12.0 }))
  (near, straight) =
    (scene.photograph(view, third), scene.photograph(view, Take { ..third, degrees: 0.0 }))
  for position in 0..3 {
    var shots = copy good
    shots.insert(position, turned)
    outcome = outcome_of(view, shots)
    expect outcome.aligned.verdicts[position] is :excluded(_)
    expect alone.is_same_as(outcome, [0, 1, 2][..].filter(index => index != position))

    shots[position] = near
    placed = outcome_of(view, shots)
    expect placed.accepted() == [true, true, true]
    expect placed.places(position, third.camera(view), unmoved: Int(position == 0))

    shots[position] = straight
    expect outcome_of(view, shots).turns() == [0.0, 0.0, 0.0]
  }
}

test "a cake that's turned by ten degrees is excluded for its turn" {
  set_time_limit(120s)
  cake = Slab { left: 200.0, top: 130.0, right: 400.0, bottom: 270.0, color: [230, 200, 140] }
  takes = [fine, Take { ..fine, blur: 2.0 }, Take { ..fine, degrees: 10.0 }]
  outcome =
    outcome_of(view, takes.map(how => Dinner { slabs: [cake], discs: [] }.photograph(view, how)))
  expect outcome.accepted() == [true, true, false]
  expect outcome.aligned.verdicts[2] == :excluded(:turned)
}

test "shots that drift through a wide angle are all placed, and one with a spun plate isn't" {
  set_time_limit(300s)
  scene = each(dinners.among_crumbs(five_berries()), dinners.on_cloth(five_berries()))
  takes =
    [4, 0, 7, 2, 5, 1, 6, 3][..].map(step => Take { degrees: 2.9 * F64(step), blur: F64(step % 3) })
  var shots = takes.map(how => scene.photograph(small_view, how))
  expect outcome_of(small_view, shots).places_all(takes)

  var spun = copy scene
  spun.discs = scene.discs[..scene.discs.size - 5] + dinners.turned(five_berries(), -20.0)
  shots.push(spun.photograph(small_view, Take { degrees: 22.0 }))
  expect outcome_of(small_view, shots).accepted() == List.filled_by(9, index => index < 8)
}

test "blur isn't a turn" {
  set_time_limit(120s)
  shots = [0.0, 4.0, 8.0][..].map(blur => breakfast(Take { blur }))
  expect outcome_of(view, shots).turns() == [0.0, 0.0, 0.0]
}

test "a round tart on a round plate has a turn of exactly 0" {
  set_time_limit(120s)
  scene = Dinner { discs: [plate] + each([tart][..], dinners.glazed_tart()[..]) }
  takes = [
    fine,
    Take { ..fine, degrees: each(0.0, 2.0), blur: each(0.0, 4.0), right: 7.3, scale: 0.99 },
  ]
  expect outcome_of(view, takes.map(how => scene.photograph(view, how))).turns() == [0.0, 0.0]
}

test "a bowl of soup that's turned by up to three degrees is straightened" {
  set_time_limit(120s)
  (top, degrees) = each(
    (Tabletop.plain, 1.0),
    (Tabletop.plain, 2.0),
    (Tabletop.plain, 3.0),
    (Tabletop.wood, 1.5),
    (Tabletop.wood, 2.0),
    (Tabletop.wood, 2.5),
    (Tabletop.wood, 3.0),
  )

  expect soup_turned_by(top, degrees).places(1, Take { degrees }.camera(view))
}

test "a bowl of soup that's turned further is straightened or excluded" {
  set_time_limit(120s)
  (top, degrees) = (each(Tabletop.all), each(5.0, 10.0, 20.0, 45.0, 90.0))
  outcome = soup_turned_by(top, degrees)
  expect outcome.places(1, Take { degrees }.camera(view)) or outcome.accepted().has(false)
}

test "a turned bowl of soup is straightened between shots with opposite focus" {
  set_time_limit(120s)
  (scene, turned) = (Tabletop.plain.with_soup(), Take { ..fine, degrees: 3.0 })
  shots = [scene.half_soft(view, 300, 3.0, fine)[0], scene.half_soft(view, 300, 3.0, turned)[1]]
  expect outcome_of(view, shots, named: 0).places_all([fine, turned], 2.0)
}

test "a turned bowl with small peas is straightened on coarse wood" {
  set_time_limit(120s)
  peas = dinners.twenty_peas().map(pea => Disc { ..pea, radius: 5.0 })
  scene = Dinner {
    ..Tabletop.wood.with_soup(peas),
    mottle: Mottle { depth: 0.3, width: 32.0, height: 4.0 },
  }

  takes = [fine, Take { ..fine, degrees: each(1.5, 2.0, 2.5, 3.0) }]
  expect outcome_of(view, takes.map(how => scene.photograph(view, how))).places_all(takes)
}

test "a blurred bowl of soup isn't taken for a turned one" {
  set_time_limit(120s)
  takes = [0.0, 4.0, 8.0][..].map(blur => Take { ..fine, blur })
  outcome =
    outcome_of(view, takes.map(how => Tabletop.plain.with_soup().photograph(view, how)), named: 0)
  expect outcome.places_all(takes) and outcome.turns() == [0.0, 0.0, 0.0]
}
