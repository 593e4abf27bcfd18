// Food of any color is placed and comes from the sharp shot, even on what's pale or burnt out.

import ../stages/dinners { Dinner, Disc, Take, five_berries, plate }
import ../stages/lenses { Blur }
import ../stages/plates { Backdrop }
import ../stages/scenes { difference }
import ./outcomes { outcome_of }
import ./shots { fine, small_view, still, view }

type Level = Int where 20 <= it <= 240

// Two colors that are at least 60 levels apart in red. The second is given the green that makes it
// as bright as the first, in levels or in light, or as near to that as it can be. Then it's made
// `lighter` by some levels.
data Pairing {
  red: Level,
  green: Level,
  blue: Level,
  other_red: Level,
  other_blue: Level,
  tone: Blur,
  lighter: Int where -20 <= it <= 20,
} where (red - other_red).abs() >= 60

fn Pairing.colors(self) -> [[Int; 3]; 2] {
  amounts = [@red, @green, @blue, @other_red, @other_blue].map(level => F64(level).pow(@tone.power))
  green = amounts[1] + 0.5 * (amounts[0] - amounts[3] + amounts[2] - amounts[4])
  level = max(green, 0.0).pow(1.0 / @tone.power).round().to_int_clamped() + @lighter
  [[@red, @green, @blue], [@other_red, level.clamp(0, 240), @other_blue]]
}

type LensBlur = Int where 2 <= it <= 8

test "tomatoes that are as bright as their leaves are placed, and come out sharp" {
  set_time_limit(120s)
  (scene, blur) = (dinners.tomatoes_on_leaves(), each(2.0, 4.0, 8.0))
  sharp = scene.photograph(view, fine)
  whole: List<List<u8>> = [sharp, scene.photograph(view, Take { ..fine, blur })]
  for shots in [whole, scene.half_soft(view, 300, blur, fine)] {
    outcome = outcome_of(view, shots, named: 0)
    expect outcome.places(1, still)
    expect difference(outcome.merged, sharp) < 1.5
  }
}

test "in any two colors, food that fills the frame is placed and comes out sharp" (
  pairing: Pairing,
  blur: LensBlur,
  is_half_soft: Bool,
) {
  set_time_limit(300s)
  scene = dinners.tomatoes_on_leaves(pairing.colors()[0], pairing.colors()[1])
  sharp = scene.photograph(small_view)
  shots: List<List<u8>> = if is_half_soft {
    scene.half_soft(small_view, 300, F64(blur))
  } else {
    [sharp, scene.photograph(small_view, Take { blur: F64(blur) })]
  }

  outcome = outcome_of(small_view, shots, named: 0)
  expect outcome.places_all([Take {}, Take {}])
  expect difference(outcome.merged, sharp) < 1.5
}

// The plate's rim is enough to align by, so this is only about which shot is chosen.
test "berries of any color on a plate of any other come from the sharp shot" (
  pairing: Pairing,
  blur: LensBlur,
) {
  set_time_limit(300s)
  [color, under] = pairing.colors()
  food = five_berries().map(disc => Disc { ..disc, color })
  scene = Dinner { discs: [plate, Disc { ..plate, radius: 135.0, color: under }] + food }
  shots = [Take {}, Take { blur: F64(blur) }][..].map(how => scene.photograph(small_view, how))
  outcome = outcome_of(small_view, shots, named: 0)
  expect outcome.accepted() == [true, true]
  for at, source in outcome.sources {
    if source != 0 {
      expect food.all(disc => disc.distance(small_view, at) > disc.radius + 4.0)
    }
  }
}

// How many pixels are nearer to the cake's green than to the backdrop's or a berry's.
fn cake_area(picture: [u8]) -> Int { picture.chunks(3).filter(pixel => pixel[1] > 112).size }

test "a pale cake on a dark table keeps its size, whichever way it's blurred" {
  set_time_limit(120s)
  (sharp, blur) = (Backdrop {}.photograph(view), each(Blur.all))
  shots = [
    blur.soften(view, sharp, 3, (x, _) => x < 327),
    blur.soften(view, sharp, 3, (x, _) => x >= 327),
  ]
  outcome = outcome_of(view, shots)
  expect outcome.places(1, still)
  expect (cake_area(outcome.merged) - 100 * 80).abs() <= 40
}

test "blur on a burnt-out backdrop isn't taken for a change of scale, and doesn't hide one" {
  set_time_limit(120s)
  scene = dinners.tart_on_white(each(350, 300))
  (how, tolerance) = each(
    (Take { ..fine, blur: 4.0 }, 1.0),
    (Take { ..fine, blur: 8.0 }, 2.0),
    (Take { ..fine, blur: 4.0, scale: 0.97 }, 1.0),
  )

  shots = [scene.photograph(view, fine), scene.photograph(view, how)]
  expect outcome_of(view, shots, named: 0).places_all([fine, how], tolerance)
}

test "a burnt-out backdrop doesn't squash a tart that's sharp from back to front by turns" {
  set_time_limit(120s)
  takes = [100.0, 200.0, 300.0][..].map(sharp_row => Take { ..fine, sharp_row })
  shots = takes.map(how => dinners.tart_on_white(350).photograph(view, how))
  expect outcome_of(view, shots, named: 0).places_all(takes)
}

test "all of a burnt-out plate's rim comes from the sharp shot" {
  set_time_limit(120s)
  scene = Dinner { discs: dinners.crumbs() + [Disc { ..plate, color: [350; 3] }] + five_berries() }
  shots = [0.0, each(3.0, 4.0, 5.0)][..].map(blur => scene.photograph(view, Take { ..fine, blur }))
  outcome = outcome_of(view, shots, named: 0)
  expect outcome.accepted() == [true, true]
  for at, level in outcome.merged { expect (Int(level) - shots[0][at]).abs() <= 2 }
}
