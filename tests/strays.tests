// Strays and shots whose food has moved are left out, and the order of the rest doesn't matter.

import ../stages/crop { Rectangle }
import ../stages/dinners { Dinner, Take, five_berries, plate }
import ../stages/scenes { Camera, photograph, snow }
import ./outcomes { outcome_of }
import ./shots { SeriesSize, Stray, breakfast, fine, good_pair, series, shape, trio, view }

test "an excluded shot is named, and what it shows doesn't matter" {
  stray = each(0..4)
  outcomes = [photograph(shape, 2), snow(shape, 1)].map(shot => {
    var shots = trio()
    shots.insert(stray, shot)
    outcome_of(shape, shots)
  })

  expect outcomes[0] == outcomes[1]
  for index, verdict in outcomes[0].aligned.verdicts {
    expect (verdict is :excluded(:no_match)) == (index == stray)
  }

  expect not outcomes[0].sources.has(u16(stray))
}

test "two black frames before six good shots don't change the picture" {
  good = series(6)
  outcome = outcome_of(shape, [Stray.black.draw(), Stray.black.draw()] + good)
  expect outcome_of(shape, good).is_same_as(outcome, [2, 3, 4, 5, 6, 7])
}

type Strays = List<(Stray, u8)> where it.size <= 4

test "strays are excluded wherever they are, and the picture is as it was without them" (
  count: SeriesSize,
  strays: Strays,
) {
  set_time_limit(300s)
  good = series(count)
  var shots = copy good, places = List.filled_by(count, index => index)

  // As many strays as good shots could be the larger group.
  for (stray, position) in strays.first_items(count - 1) {
    at = Int(position) % (shots.size + 1)
    shots.insert(at, stray.draw())
    for edit place in places { place += Int(place >= at) }
  }

  outcome = outcome_of(shape, shots)
  expect outcome.aligned.verdicts.count(verdict => verdict is :accepted(_)) == count
  expect outcome_of(shape, good).is_same_as(outcome, places)
}

test "a plate that was turned, or that holds other food, is excluded" {
  set_time_limit(120s)
  food = each(
    dinners.turned(five_berries(), 30.0),
    dinners.turned(five_berries(), 180.0),
    dinners.berries_at([(300, 200), (300, 100), (370, 280)]),
  )

  (good, odd) = (good_pair(view), Dinner { discs: [plate] + food }.photograph(view))
  alone = outcome_of(view, good)
  for position in 0..3 {
    var shots = copy good
    shots.insert(position, odd)
    outcome = outcome_of(view, shots)
    expect outcome.accepted() == List.filled_by(3, index => index != position)
    expect alone.is_same_as(outcome, [0, 1, 2][..].filter(index => index != position))
  }
}

test "a stray changes neither the picture nor the rectangle of a turned pair" {
  set_time_limit(300s)
  takes = [Take {}, Take { degrees: 2.0, blur: 4.0 }]
  good = takes.map(how => breakfast(how))
  alone = outcome_of(view, good)
  expect alone.places_all(takes)
  expect alone.is_cropped_near(Rectangle { left: 6, top: 10, width: 588, height: 380 })

  (degrees, spin) = each((30.0, 0.0), (180.0, 0.0), (1.0, 30.0))
  stray = dinners.among_crumbs(dinners.turned(five_berries(), spin))
    .photograph(view, Take { ..fine, degrees })
  for position in 0..3 {
    var shots = copy good
    shots.insert(position, stray)
    outcome = outcome_of(view, shots)
    expect outcome.accepted() == List.filled_by(3, index => index != position)
    expect alone.is_same_as(outcome, [0, 1, 2][..].filter(index => index != position))
  }
}

test "a reversed stack gives the same picture" {
  shots = series(each(2..8))
  places = List.filled_by(shots.size, index => shots.size - 1 - index)
  expect outcome_of(shape, shots).is_same_as(outcome_of(shape, shots.reversed()), places)
}

test "drifting shots that are out of order are all accepted" {
  set_time_limit(120s)
  shifts = [-100.0, -50.0, 50.0, 100.0, 0.0]
  discs = [plate] + five_berries()
  shots =
    shifts[..].map(shift => Dinner { discs: dinners.moved(discs, shift, 0.0) }.photograph(view))
  outcome = outcome_of(view, shots)
  for index, shift_x in shifts { expect outcome.places(index, Camera { shift_x }, unmoved: 4) }
}
