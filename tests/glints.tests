// A glint comes from the shot where it's smallest, and costs no shot.

import random
import ../stages/dinners { Dinner, Disc, Take, five_berries, plate, tart, white }
import ../stages/frame { Frame }
import ./outcomes { outcome_of }
import ./shots { fine, small_view, view }

// The most levels by which a picture differs from another, within some distance of a disc's center.
// That leaves out two pixels either side of its outline, where a twentieth of a pixel's shift makes
// 12 levels.
fn worst_near(frame: Frame, disc: Disc, distance: F64, picture: [u8], other: [u8]) -> Int {
  var worst = 0
  for at, level in picture {
    away = disc.distance(frame, at / 3)
    is_outline = (away - disc.radius).abs() * F64(frame.width) / 600.0 < 2.0
    if away <= distance and not is_outline { worst = max(worst, (Int(level) - other[at]).abs()) }
  }

  worst
}

// Two glints lie on either side of a tart's middle, and each is sharp in its own shot.
data Glaze {
  gray: Int where 20 <= it <= 200,
  glow: Int where 8 <= it <= 200,
  radius: Int where 2 <= it <= 6,
  blur: Int where 4 <= it <= 12,
  across: Int where 35 <= it <= 55,
  down: Int where -30 <= it <= 30,
}

fn Glaze.check(self) {
  glints = [-@across, @across][..].map(across => Disc {
    ..tart.glint(F64(@glow)),
    x: F64(300 + across),
    y: F64(200 + @down),
    radius: F64(@radius),
  })

  scene = Dinner { discs: [plate, Disc { ..tart, color: [@gray; 3] }] + glints }
  shots = scene.half_soft(small_view, 300, F64(@blur))
  outcome = outcome_of(small_view, shots)
  expect outcome.accepted() == [true, true]
  for index, glint in glints {
    expect worst_near(small_view, glint, F64(@radius + @blur + 4), outcome.merged, shots[index])
      <= 12
  }
}

test "a bright glint on a dark tart doesn't swell" {
  set_time_limit(120s)
  scene = Dinner { discs: [plate, tart, tart.glint(each(16.0, 64.0))] }
  blurs: List<F64> = each([0.0, 8.0], [0.0, 4.0, 8.0])
  outcome = outcome_of(view, blurs.map(blur => scene.photograph(view, Take { blur })))
  expect not outcome.accepted().has(false)
  expect outcome.merged.chunk(600 * 200 + 300, 3).all(level => level >= 250)
  for at in 0..view.area() {
    if not (5.0 <= tart.distance(view, at) <= 40.0) { continue }
    for channel, level in tart.color {
      expect (outcome.merged[3 * at + channel] - level).abs() <= 12
    }
  }
}

test "any glint, and the food under its spread, look as in the shot where it's smallest" (
  glaze: Glaze,
) {
  set_time_limit(300s)
  glaze.check()
}

test "the faintest glint on pale food doesn't swell, nor a wide one near the tart's edge" {
  each(
    Glaze { gray: 185, glow: 8, radius: 2, blur: 4, across: 35, down: 0 },
    Glaze { gray: 20, glow: 27, radius: 4, blur: 12, across: 55, down: -27 },
  ).check()
}

test "two glints that would swap places upside down aren't taken for a turn" {
  Glaze { gray: 20, glow: 10, radius: 5, blur: 12, across: 36, down: 0 }.check()
}

test "a glint that just fills one of the cells doesn't swell" {
  Glaze { gray: 20, glow: 8, radius: 4, blur: 5, across: 48, down: 4 }.check()
}

test "a glint on a berry doesn't swell, on a white backdrop or at another exposure" {
  set_time_limit(120s)
  glints = five_berries().map(disc => disc.glint(64.0))
  scene = Dinner { backdrop: each(white, [25, 25, 28]), discs: five_berries() + glints }
  takes = [Take {}, Take { blur: 4.0, light: each(0.9, 1.0, 1.1) }]
  shots = takes.map(how => scene.photograph(view, how))
  outcome = outcome_of(view, shots)
  for glint in glints {
    expect worst_near(view, glint, 8.0, outcome.merged, shots[0]) <= 12
  }
}

test "a glint doesn't swell in a turned stack" {
  set_time_limit(120s)
  (scene, blur) = (dinners.among_crumbs(dinners.glazed_tart()), each(0.0, 8.0))
  takes = [Take { ..fine, blur }, Take { ..fine, degrees: 2.0, blur: 8.0 - blur }]
  outcome = outcome_of(view, takes.map(how => scene.photograph(view, how)))
  expect outcome.accepted() == [true, true]

  glint = dinners.turned(dinners.glazed_tart(), takes[outcome.aligned.reference].degrees)[1]
  for at in 0..view.area() {
    if not (6.0 <= glint.distance(view, at) <= 40.0) { continue }
    for channel, level in tart.color {
      expect (outcome.merged[3 * at + channel] - level).abs() <= 12
    }
  }
}

test "a named shot's own glare doesn't swell a glint" {
  set_time_limit(120s)
  scene = dinners.among_crumbs(dinners.glazed_tart())
  takes = [Take { ..fine, blur: 8.0 }, Take { ..fine, degrees: each(0.0, 2.0), scale: 1.05 }]
  outcome = outcome_of(view, takes.map(how => scene.photograph(view, how)), named: 0)
  expect outcome.aligned.reference == 0 and outcome.accepted() == [true, true]

  glint = dinners.glazed_tart()[1]
  expect worst_near(view, glint, 40.0, outcome.merged, scene.photograph(view, fine)) <= 12
}

test "a line of icing stays sharp, beside a glint that's sharp in the other shot" {
  set_time_limit(120s)
  (level, blur) = (each(240, 255), each(4.0, 8.0))
  icing =
    List.filled_by(100, at => Disc { x: 320.0, y: F64(150 + at), radius: 1.5, color: [level; 3] })
  glint = Disc { ..tart.glint(64.0), x: 285.0 }
  scene = Dinner { discs: [plate, tart, glint] + icing }
  outcome = outcome_of(view, scene.half_soft(view, 305, blur))
  sharp = scene.photograph(view)
  for disc in [glint, icing[10], icing[50], icing[90]] {
    expect worst_near(view, disc, 12.0, outcome.merged, sharp) <= 12
  }
}

type ModerateBlur = Int where 4 <= it <= 10

// Blur moves a white thing's light about, but adds none. A little more exposure does add some.
test "white things that are in focus aren't taken for glare" (seed: u16, blur: ModerateBlur) {
  set_time_limit(300s)
  var rng = random.new(seed), discs = [plate, tart][..].map(disc => Disc { ..disc, color: white })
  if rng.below(2) == 0 { discs[1] = tart }
  for _ in 0..30 {
    (x, y) = (240.0 + 120.0 * rng.float(), 140.0 + 120.0 * rng.float())
    color = if rng.below(3) == 0 { tart.color } else { white }
    discs.push(Disc { x, y, radius: 2.0 + 14.0 * rng.float(), color })
  }

  takes = [Take { light: 1.0 + 0.3 * rng.float() }, Take { blur: F64(blur) }]
  shots = takes.map(how => Dinner { discs }.photograph(small_view, how))
  for at, source in outcome_of(small_view, shots).sources {
    if tart.distance(small_view, at) < 70.0 {
      expect shots[source].chunk(at, 3) == shots[0].chunk(at, 3)
    }
  }
}

test "glossy berries that are blurred are all accepted" {
  set_time_limit(120s)
  scene = Dinner { discs: [plate] + five_berries() + five_berries().map(disc => disc.glint(64.0)) }
  shots = [0.0, 4.0, 8.0][..].map(blur => scene.photograph(view, Take { blur }))
  expect outcome_of(view, shots).accepted() == [true, true, true]
}

test "glossy berries on a dark table aren't taken for turned ones" {
  set_time_limit(120s)
  scene = Dinner { discs: dinners.glossy(five_berries(), 16.0) }
  shots = [0.0, 4.0, 6.0][..].map(blur => scene.photograph(view, Take { ..fine, blur }))
  expect outcome_of(view, shots).turns() == [0.0, 0.0, 0.0]
}
