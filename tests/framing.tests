// Which shot frames the picture, and where to crop it.

import ../stages/crop { Rectangle }
import ../stages/dinners { Take, five_berries }
import ../stages/placement { Placement }
import ../stages/scenes { Camera, difference, photograph, snow }
import ./outcomes { inner_part, most_covered, outcome_of }
import ./shots { Stray, breakfast, series, shape, sharp_in_thirds, trio, view, wide_and_tight }

const whole_view = Rectangle { left: 0, top: 0, width: 600, height: 400 }

test "the rectangle leaves out what a moved shot lacks" {
  set_time_limit(120s)
  aligned =
    outcome_of(view, [breakfast(Take {}), breakfast(Take { right: 10.0, down: 6.0 })]).aligned
  (left, top) = if aligned.reference == 0 { (0, 0) } else { (10, 6) }
  expect aligned.crop == Rectangle { left, top, width: 590, height: 394 }
}

test "copies of a shot, or a lone accepted one, give the whole frame" {
  set_time_limit(120s)
  shot = breakfast(Take {})
  expect outcome_of(view, [shot, shot, shot]).aligned.crop == whole_view
  expect outcome_of(view, [snow(view, 1), shot]).aligned.crop == whole_view
}

test "shots that drift until they share no pixel are merged, with no rectangle" {
  set_time_limit(120s)
  drifting = List.filled_by(14, index => photograph(shape, 1, Camera { shift_x: 8.0 * F64(index) }))
  outcome = outcome_of(shape, drifting)
  expect not outcome.accepted().has(false) and outcome.aligned.crop is none
}

test "identical frames give that frame back, all from the named one" {
  (shot, named) = (snow(shape, 1), each(0..3))
  outcome = outcome_of(shape, [shot, shot, shot], named: named)
  expect outcome.merged == shot and outcome.sources.all(source => source == named)
}

test "the named shot wins its ties with a copy" {
  (named, twin) = each((0, 3), (3, 0))
  outcome = outcome_of(shape, trio() + [trio()[0]], named: named)
  expect outcome.sources[32 * 96 + 76] == named and not outcome.sources.has(u16(twin))
  expect outcome.sources[32 * 96 + 20] == 2
}

test "neither reversing nor a stray changes a picture that's framed like a named shot" {
  (good, named) = (series(4), each(0..4))
  outcome = outcome_of(shape, good, named: named)
  expect outcome.is_same_as(outcome_of(shape, good.reversed(), named: 3 - named), [3, 2, 1, 0])

  with_stray = [each(Stray.black, Stray.other_scene).draw()] + good
  expect outcome.is_same_as(outcome_of(shape, with_stray, named: named + 1), [1, 2, 3, 4])
}

test "naming the shot that would have framed the picture changes nothing" {
  set_time_limit(120s)
  shots = wide_and_tight.map(how => breakfast(how))
  unnamed = outcome_of(view, shots)
  expect unnamed.aligned.reference == 1 and unnamed.aligned.crop == whole_view
  expect outcome_of(view, shots, named: 1) == unnamed
}

test "the level one of three shots by hand gives a level picture" {
  set_time_limit(120s)
  takes = [-2.0, 0.0, 2.0][..].map(degrees => Take { degrees })
  outcome = outcome_of(view, sharp_in_thirds(takes), named: 1)
  expect outcome.aligned.reference == 1 and outcome.places_all(takes)
  expect outcome.placements()[1] == Placement { scale: 1.0, shift_x: 0.0, shift_y: 0.0, turn: 0.0 }
  expect outcome.turns()[0].is_near(-2.0, 0.05) and outcome.turns()[2].is_near(2.0, 0.05)
  expect outcome.is_cropped_near(Rectangle { left: 6, top: 10, width: 588, height: 380 }, 3)
  expect difference(inner_part(outcome.merged), inner_part(breakfast(Take {}))) < 6.0
}

test "a soft, wide shot frames the picture, and supplies the border that the sharp one lacks" {
  set_time_limit(120s)
  outcome = outcome_of(view, wide_and_tight.map(how => breakfast(how)), named: 0)
  expect outcome.aligned.reference == 0 and outcome.places_all(wide_and_tight)

  Placement { scale, shift_x, shift_y, .. } = outcome.placements()[1]
  expect scale.is_near(1.05, 0.002) and shift_x.is_near(-15.0, 0.5) and shift_y.is_near(-10.0, 0.5)
  expect outcome.is_cropped_near(Rectangle { left: 14, top: 10, width: 572, height: 380 })

  Rectangle { left, top, width, height } = try outcome.aligned.crop
  food = five_berries()
  for at, source in outcome.sources {
    is_inside = left <= at % 600 < left + width and top <= at / 600 < top + height
    if not is_inside { expect source == 0 }
    if food.any(disc => disc.distance(view, at).is_near(disc.radius, 2.0)) { expect source == 1 }
  }
}

test "the end of a stack that drifts through ten degrees frames the picture" {
  set_time_limit(120s)
  takes = [-5.0, -2.5, 0.0, 2.5, 5.0][..].map(degrees => Take { degrees })
  shots = takes.map(how => breakfast(how))
  outcome = outcome_of(view, shots, named: 0)
  expect outcome.aligned.reference == 0 and outcome.places_all(takes)
  for index, turn in outcome.turns() { expect turn.is_near(2.5 * F64(index), 0.05) }
  expect outcome.is_cropped_near(Rectangle { left: 22, top: 46, width: 556, height: 308 }, 3)

  part = try outcome.aligned.crop
  expect part.width * part.height == most_covered(outcome.placements())
  expect outcome.is_same_as(outcome_of(view, shots.reversed(), named: 4), [4, 3, 2, 1, 0])
}

test "a named shot frames the picture even if others drifted right out of it" {
  set_time_limit(120s)
  drifting = List.filled_by(14, index => photograph(shape, 1, Camera { shift_x: 8.0 * F64(index) }))
  named = each(0, 13)
  outcome = outcome_of(shape, drifting, named: named)
  expect outcome.aligned.reference == named and outcome.aligned.crop is none
  expect difference(outcome.merged, drifting[named]) < 1.5
}
