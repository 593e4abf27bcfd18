import random
import ./dinners { Dinner, five_berries }
import ./lenses { Blur, developed }
import ./placement { Placement, unmoved }
import ./plates { Backdrop, Food, dark }
import ./scenes { Camera, misplacement, photograph }
import ./tables { Dish, Soft, Table, Weave }
import ./verdict { Verdict }

const shape = Frame { width: 120, height: 80 }

fn bands_of(frame: Frame, shot: [u8]) -> List<F32> {
  var bands = List.filled(tones.size(frame), F32.nan())
  tones.split(frame, shot, edit bands)
  bands
}

// What the bands alone say, before the food is compared.
fn verdict_of(picture: [u8], shot: [u8], frame: Frame = shape) -> Verdict {
  (ours, theirs) = (bands_of(frame, picture), bands_of(frame, shot))
  split = SplitPair {
    frame,
    picture: Split { pixels: picture, planes: ours },
    shot: Split { pixels: shot, planes: theirs },
  }

  Estimate { found, turn } = split.align()
  matched = found else return :excluded(if turn.is_too_far { :turned } else { :no_match })
  :accepted(matched.fit.placement)
}

type Hundredths = Int where -100 <= it <= 100

test "small moves are found between shots with opposite focus" (
  seed: u8,
  zoom: Hundredths,
  across: Hundredths,
  down: Hundredths,
) {
  set_time_limit(120s)
  picture = Camera { left_blur: 2.0, noise: 2.0 }
  shot = Camera {
    zoom: 1.0 + 0.001 * F64(zoom),
    shift_x: 0.12 * F64(across),
    shift_y: 0.08 * F64(down),
    right_blur: 2.0,
    exposure: 0.9,
    noise: 2.0,
  }

  found = verdict_of(photograph(shape, seed, picture), photograph(shape, seed, shot))
  :accepted(placement) = found else panic("excluded: {found}")
  expect misplacement(shape, placement, picture, shot) < 0.5
}

test "another scene doesn't match" {
  seed = each(2..20)
  expect verdict_of(photograph(shape, 1), photograph(shape, seed)) == :excluded(:no_match)
}

test "a blank or snowy shot doesn't match, either way round" {
  var rng = random.new(1)
  levels = each(1, 256)
  junk = List.filled_by(3 * shape.area(), _ => u8(rng.below(levels)))
  expect verdict_of(photograph(shape, 1), junk) == :excluded(:no_match)
  expect verdict_of(junk, photograph(shape, 1)) == :excluded(:no_match)
}

test "a shot that moved too far is excluded, and not misplaced" {
  camera = each(Camera { shift_x: 40.0 }, Camera { shift_y: -25.0 }, Camera { zoom: 1.5 })
  expect verdict_of(photograph(shape, 1), photograph(shape, 1, camera)) == :excluded(:no_match)
}

// How far a shot of the waves is placed from the truth, in pixels. It's none if it's excluded.
fn error_between(seed: Int, picture: Camera, shot: Camera) -> F64? {
  :accepted(placement) =
    verdict_of(photograph(shape, seed, picture), photograph(shape, seed, shot)) else return none
  misplacement(shape, placement, picture, shot)
}

test "a turned shot is placed, even if the turn is slight" {
  expect error_between(1, Camera {}, Camera { turn_tangent: each(0.03, 0.005) }) is some(error)
    and error < 0.1
}

test "a turn of up to three degrees is found, together with any small move" (
  seed: u8,
  zoom: Hundredths,
  across: Hundredths,
  down: Hundredths,
  turn: Hundredths,
) {
  set_time_limit(120s)
  shot = Camera {
    zoom: 1.0 + 0.001 * F64(zoom),
    shift_x: 0.12 * F64(across),
    shift_y: 0.08 * F64(down),
    turn_tangent: 0.000525 * F64(turn),
    right_blur: 2.0,
    noise: 2.0,
  }

  // A turn that moves the corners by under a pixel may be in doubt, and is then left as it is.
  tolerance = if shot.turn_tangent.abs() * shape.radius() < 1.0 { 1.0 } else { 0.5 }
  expect error_between(seed, Camera { left_blur: 2.0, noise: 2.0 }, shot) is some(error)
    and error < tolerance
}

test "a shot that's turned further is placed or excluded, and past ten degrees it's excluded" {
  (seed, degrees) = (each(1..5), F64(each(-30..31)) / 2.0)
  if error_between(seed, Camera {}, Camera { turn_tangent: degrees.to_radians().tan() })
      is some(error) {
    expect error < 0.5 and degrees.abs() <= 10.0
  }
}

// So few waves are fine enough for the searched band that it often looks alike in two places.
test "a pattern that nearly repeats doesn't lead to the wrong place" {
  small = Frame { width: 72, height: 48 }
  (seed, far) = (each(1..7), Camera { shift_x: each(-24.0, -18.0, -12.0, 12.0, 18.0, 24.0) })
  expect verdict_of(photograph(small, seed), photograph(small, seed, far), small)
    == :excluded(:no_match)
}

const view = Frame { width: 300, height: 200 }

// How many levels a sensor's noise may add or take away.
type Noise = Int where 0 <= it <= 4

// A table, and how its two shots are taken. A square's side is in the scene's pixels. The second
// shot's exposure is in percent of the first's levels, and at 108 it just fills their range.
data Setting {
  weave: Weave,
  square: Int where 4 <= it <= 100,
  dish: Dish,
  is_half_soft: Bool = true,
  is_swapped: Bool = false,
  blur: Blur = :in_levels,
  noise: Noise = 0,
  exposure: Int where 80 <= it <= 108 = 100,
}

// How far a moved shot is placed from the truth, in pixels. It's none if the shot is excluded.
fn Setting.error(self, moved: Camera) -> F64? {
  scene = Table { weave: @weave, square: F64(@square), dish: @dish }
  (first, second) = if @is_swapped { (moved, Camera {}) } else { (Camera {}, moved) }
  (top, bottom) = if @is_half_soft { (Soft.top, Soft.bottom) } else { (Soft.nowhere, Soft.nowhere) }
  sensor = Camera { noise: F64(@noise) }
  picture = developed(scene.photograph(view, first, top, @blur), sensor, 1)
  shot = developed(
    scene.photograph(view, second, bottom, @blur),
    Camera { ..sensor, exposure: 0.01 * F64(@exposure) },
    2,
  )
  :accepted(placement) = verdict_of(picture, shot, view) else return none
  misplacement(view, placement, first, second)
}

// The searched band can't resolve such a cloth, which costs some accuracy. README.md has the limit.
fn Setting.is_fine(self) -> Bool { @square < 16 }

// Either is less than the distance from one repeat of the cloth to the next.
fn Setting.tolerance(self) -> F64 {
  if @is_fine() { 3.0 } else { 1.0 }
}

type Plated = Setting where it.dish is :cake | :macarons

test "on any cloth, a small move is placed where the dish lines up" (
  setting: Plated,
  zoom: Hundredths,
  across: Hundredths,
  down: Hundredths,
) {
  set_time_limit(300s)
  moved = Camera {
    zoom: 1.0 + 0.001 * F64(zoom),
    shift_x: 0.3 * F64(across),
    shift_y: 0.2 * F64(down),
  }

  expect setting.error(moved) is some(error) and error <= setting.tolerance()
}

// These moves go as far as leaving the dish out of the frame.
test "on any cloth, a shot that moved any distance is placed or excluded" (
  setting: Plated,
  across: Hundredths,
  down: Hundredths,
) {
  set_time_limit(300s)
  moved = Camera { shift_x: 2.4 * F64(across), shift_y: 1.6 * F64(down) }
  if setting.error(moved) is some(error) { expect error <= setting.tolerance() }
}

test "wide stripes that are soft above or below aren't taken for turned ones" {
  setting = Setting { weave: :stripes, square: 100, dish: :cake, exposure: 80 }
  expect setting.error(Camera { shift_x: 28.8 }) is some(error) and error <= 1.0
}

test "a fit doesn't slide along fine stripes" {
  setting = Setting { weave: :diagonals, square: 5, dish: :cake, is_swapped: true }
  expect setting.error(Camera { zoom: 1.002, shift_y: 0.4 }) is some(error) and error <= 1.0
}

test "on any cloth, a small tart is enough to tell one check from the next" {
  set_time_limit(120s)
  setting = Setting { weave: each(Weave.all), square: each(14, 25, 40), dish: :tart }
  expect setting.error(Camera { shift_x: 28.0, shift_y: -19.0 }) is some(error) and error < 3.0
  expect setting.error(Camera { shift_x: 80.0 }) is none
}

test "on any cloth, a turned shot is placed, unless it's turned too far" {
  set_time_limit(120s)
  setting = Setting { weave: each(Weave.all), square: each(10, 20), dish: each(:cake, :macarons) }
  moved = each(
    Camera { turn_tangent: 0.02 },
    Camera { turn_tangent: -0.052, zoom: 0.94, shift_x: 26.0, shift_y: -15.0 },
  )
  expect setting.error(moved) is some(error) and error <= setting.tolerance()
  expect setting.error(Camera { ..moved, turn_tangent: 0.2 }) is none
}

// Finer squares are past the limit that README.md gives.
type ResolvedSquare = Int where 16 <= it <= 100

// A move of under half a square each way is the shortest that matches. The next is 11 pixels or
// more away from it.
test "on a bare cloth, the shortest shift that matches wins" (
  square: ResolvedSquare,
  across: Hundredths,
  down: Hundredths,
  is_gingham: Bool,
  noise: Noise,
  blur: Blur,
) {
  set_time_limit(300s)
  setting = Setting {
    weave: if is_gingham { :gingham } else { :checks },
    square,
    dish: :nothing,
    noise,
    blur,
  }

  moved = Camera { shift_x: F64(square * across) / 500.0, shift_y: F64(square * down) / 500.0 }
  expect setting.error(moved) is some(error) and error < 2.0
}

test "what's left of a bare cloth isn't taken for a dish" {
  set_time_limit(120s)
  (weave, square, shift_x, shift_y) = each(
    (Weave.checks, 43, -1.3, -0.3),
    (Weave.gingham, 30, -1.0, -0.3),
    (Weave.gingham, 98, 0.0, 3.528),
    (Weave.gingham, 98, 0.588, 1.568),
    (Weave.gingham, 99, 1.188, -1.188),
  )

  setting = Setting { weave, square, dish: :nothing }
  expect setting.error(Camera { shift_x, shift_y }) is some(error) and error <= 1.0
}

test "what's left of large squares under a lens's blur isn't taken for a dish" {
  setting = Setting { weave: :gingham, square: 98, dish: :nothing, blur: :in_light }
  (shift_x, shift_y) = each((1.568, 0.0), (2.156, 0.588))
  expect setting.error(Camera { shift_x, shift_y }) is some(error) and error <= 1.0
}

test "nearly every shot on a fine cloth is placed within a pixel, despite noise and exposure" {
  set_time_limit(300s)
  var rng = random.new(1), rough = 0
  for weave in Weave.all {
    for square in 4..16 {
      setting = Setting { weave, square, dish: :cake, blur: :in_light, noise: 4, exposure: 85 }
      moved = Camera {
        zoom: 0.9 + 0.2 * rng.float(),
        shift_x: 60.0 * rng.float() - 30.0,
        shift_y: 40.0 * rng.float() - 20.0,
      }

      error = setting.error(moved) else panic("excluded: {setting}, {moved}")
      rough += Int(error > 1.0)
    }
  }

  expect rough <= 2
}

// The error at the corners of the box that the cake and the berries fill.
fn misplacement_of_food(found: Placement, shot: Camera) -> F64 {
  box = Frame { width: 82, height: 42 }
  corner = Placement { scale: 1.0, shift_x: 109.0, shift_y: 79.0 }
  misplacement(box, corner.then(found).then(unmoved.seen_from(corner)), Camera {}, shot)
}

// Up to 1.5% of the short side.
type BlurRadius = Int where 1 <= it <= 3

// The cake is soft in the first shot, and the berries in the moved one.
fn error_on_dark_table(radius: BlurRadius, moved: Camera) -> F64? {
  (scene, gap) = (Backdrop {}, 150.0 + moved.shift_x + 13.5 * moved.zoom)
  picture = Blur.in_light.soften(view, scene.photograph(view), radius, (x, _) => x < 164)
  shot = Blur.in_light.soften(view, scene.photograph(view, moved), radius, (x, _) => F64(x) >= gap)
  :accepted(placement) = verdict_of(picture, shot, view) else return none
  misplacement_of_food(placement, moved)
}

test "on a tripod, a lens's blur isn't taken for a change of scale" {
  expect error_on_dark_table(each(1, 2, 3), Camera {}) is some(error) and error < 0.5
}

test "a slight zoom doesn't make a lens's blur look like an editor's" {
  expect error_on_dark_table(2, Camera { zoom: 1.019 }) is some(error) and error < 1.0
}

test "a pale dish on a dark table is placed after any small move" (
  radius: BlurRadius,
  zoom: Hundredths,
  across: Hundredths,
  down: Hundredths,
) {
  set_time_limit(300s)
  moved = Camera {
    zoom: 1.0 + 0.001 * F64(zoom),
    shift_x: 0.3 * F64(across),
    shift_y: 0.2 * F64(down),
  }

  // Blur can keep the finer bands out of the fit. So few outlines then leave it up to a third of
  // the searched band's pixel off, and that's 4 of the frame's.
  expect error_on_dark_table(radius, moved) is some(error) and error < 4.0 / 3.0
}

test "stripes that the searched band can't resolve don't overrule the dish" {
  setting = Setting { weave: :stripes, square: 8, dish: :cake, is_half_soft: false }
  moved = Camera { zoom: 1.007, shift_x: 3.0, shift_y: 1.8 }
  expect setting.error(moved) is some(error) and error <= 1.0
}

type Shade = black | gray | white
type Offset = Int where -50 <= it <= 50

// A plate on a plain backdrop, and a line through it with one shot soft on each side.
data Tripod {
  backdrop: Shade,
  food: Food,
  across: Offset,
  down: Offset,
  line: Offset,
  is_line_upright: Bool,
  radius: BlurRadius,
  noise: Noise,
}

fn Tripod.verdict(self, turn_tangent: F64 = 0.0) -> Verdict {
  color = [dark, [120, 115, 110], [250, 250, 250]][Int(@backdrop)]
  scene = Backdrop { color, has_plate: true, food: @food }
  camera = Camera { shift_x: F64(@across), shift_y: 0.6 * F64(@down) }
  shots = [0.0, turn_tangent].map(tangent => scene.photograph(view, Camera {
    ..camera,
    turn_tangent: tangent,
  }))

  picture = Blur.in_light.soften(view, shots[0], @radius, (x, y) => @is_near(x, y))
  shot = Blur.in_light.soften(view, shots[1], @radius, (x, y) => not @is_near(x, y))
  sensor = Camera { noise: F64(@noise) }
  verdict_of(developed(picture, sensor, 1), developed(shot, sensor, 2), view)
}

fn Tripod.is_near(self, x: Int, y: Int) -> Bool {
  @line < if @is_line_upright { x - 150 - @across } else { y - 100 - @down * 6 / 10 }
}

test "on a tripod, a blurred plate on a plain backdrop isn't taken for a turned one" (
  tripod: Tripod,
) {
  set_time_limit(300s)
  expect tripod.verdict() is :accepted(placement) and placement.turn == 0.0
}

test "a turn that matches no better than none isn't believed" {
  tripod = Tripod {
    backdrop: :white,
    food: :cake,
    across: 41,
    down: -43,
    line: 16,
    is_line_upright: true,
    radius: 3,
    noise: 4,
  }

  expect tripod.verdict() is :accepted(placement) and placement.turn == 0.0
}

// A degree moves the food's far corner by under a pixel.
test "a plate on a plain backdrop that was turned by three degrees is straightened" (
  tripod: Tripod,
) {
  set_time_limit(300s)
  expect Tripod { ..tripod, food: :cake }.verdict(0.05) is :accepted(placement)
    and placement.turn.is_near(2.86, 1.0)
}

test "heavy blur doesn't hide a slight turn, if there's detail everywhere" {
  (seed, turn_tangent) = (each(1..5), each(-0.02, 0.02))
  (picture, shot) =
    (Camera { left_blur: 3.0, noise: 4.0 }, Camera { turn_tangent, right_blur: 3.0, noise: 4.0 })
  expect error_between(seed, picture, shot) is some(error) and error < 0.5
}

test "berries that look alike aren't taken for a cloth" {
  set_time_limit(120s)
  frame = Frame { width: 600, height: 400 }
  scene = Dinner { backdrop: [200; 3], discs: dinners.moved(five_berries(), 0.5, 0.5) }
  shots = scene.half_soft(frame, 315, 4.0)
  expect verdict_of(shots[0], shots[1], frame) is :accepted(_)
}

test "alike berries on a plain backdrop are placed, wherever they lie and whichever are soft" (
  across: Offset,
  down: Offset,
  line: Offset,
  blur: BlurRadius,
) {
  set_time_limit(300s)
  discs = dinners.moved(five_berries(), 0.3 * F64(across), 0.3 * F64(down))
  shots = Dinner { backdrop: [200; 3], discs }.half_soft(view, 310 + line, 2.0 * F64(blur))
  :accepted(placement) = verdict_of(shots[0], shots[1], view) else panic("a shot was excluded")
  expect misplacement(view, placement, Camera {}, Camera {}) < 1.0
}
