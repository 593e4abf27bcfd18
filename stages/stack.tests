import random
import ./dinners { Dinner, Disc, Tabletop, Take, plate }
import ./lenses { Blur }
import ./placement { Placement, unmoved }
import ./scenes { Camera, misplacement, photograph, snow }
import ./tables { Table }

const shape = Frame { width: 72, height: 48 }
const dinner_view = Frame { width: 300, height: 200 }

const cameras = [
  Camera { zoom: 0.98, shift_x: 1.5, left_blur: 1.0 },
  Camera { left_blur: 0.5, right_blur: 0.5 },
  Camera { zoom: 1.03, shift_y: -0.7, right_blur: 1.0 },
]

fn aligned(shots: [List<u8>], frame: Frame = shape, named: Size? = none) -> Alignment {
  var workspace = List.filled(workspace_size(frame), F32.nan())
  align(frame, shots.map(shot => shot[..]), edit workspace, named)
}

fn accepted(alignment: Alignment) -> List<Bool> {
  alignment.verdicts.map(verdict => verdict is :accepted(_))
}

// Leads from one accepted shot into another.
fn Alignment.between(self, picture: Int, shot: Int) -> Placement {
  @placement_of(shot).seen_from(@placement_of(picture))
}

fn blank() -> List<u8> { List.filled(3 * shape.area(), u8(7)) }

// What became of a shot. One that's crooked was accepted, but with a corner over a pixel off.
type Fate = placed | crooked | excluded

// Each shot gets a grain of its own. They're judged from the sharpest one that's accepted.
fn fates_of(scene: Dinner, takes: [Take]) -> List<Fate> {
  shots =
    List.filled_by(takes.size, seed => scene.photograph(dinner_view, Take { ..takes[seed], seed }))
  alignment = aligned(shots, dinner_view)
  origin = alignment.accepted().min_by(index => takes[index].blur) else panic("none was accepted")
  List.filled_by(takes.size, index => {
    if alignment.verdicts[index] is :excluded(_) { return Fate.excluded }
    (picture, shot) = (takes[origin].camera(dinner_view), takes[index].camera(dinner_view))
    error = misplacement(dinner_view, alignment.between(origin, index), picture, shot)
    if error <= 1.0 { :placed } else { :crooked }
  })
}

// Framing.

test "the picture is framed like the most magnified shot" {
  alignment = aligned(cameras.map(camera => photograph(shape, 1, camera)))
  expect alignment.reference == 2 and alignment.verdicts[2] == :accepted(unmoved)
  for index, verdict in alignment.verdicts {
    :accepted(placement) = verdict else panic("shot {index} was excluded")
    expect misplacement(shape, placement, cameras[2], cameras[index]) < 0.2
  }
}

test "a named shot frames the picture, however little it's magnified" {
  named = each(0..3)
  alignment = aligned(cameras.map(camera => photograph(shape, 1, camera)), named: named)
  expect alignment.reference == named and alignment.verdicts[named] == :accepted(unmoved)
  for index, camera in cameras {
    expect misplacement(shape, alignment.placement_of(index), cameras[named], camera) < 0.2
  }
}

test "a named shot that's a stray is still excluded, and changes nothing" {
  var shots = cameras.map(camera => photograph(shape, 1, camera))
  stray = each(0..4)
  shots.insert(stray, each(photograph(shape, 2), blank()))
  alignment = aligned(shots, named: stray)
  expect alignment.verdicts[stray] is :excluded(_) and alignment == aligned(shots)
}

test "a named shot that's nearly black frames the picture, if it lines up" {
  shots = (cameras[..] + [Camera { exposure: 0.15 }]).map(camera => photograph(shape, 1, camera))
  expect darkness.voters(shape, shots.map(shot => shot[..]), [0, 1, 2, 3]) == [0, 1, 2]
  alignment = aligned(shots, named: 3)
  expect alignment.reference == 3 and not accepted(alignment).has(false)
}

// Choosing the group, in any order.

test "a stray shot is the only one excluded, wherever it is" {
  var shots = cameras.map(camera => photograph(shape, 1, camera))
  stray = each(0..4)
  shots.insert(stray, each(photograph(shape, 2), blank()))
  expect accepted(aligned(shots)) == List.filled_by(4, index => index != stray)
}

test "the largest group wins, even if it's less than half" {
  good = cameras.map(camera => photograph(shape, 1, camera))
  shots = [good[0], photograph(shape, 2), photograph(shape, 3), blank(), good[2]]
  expect accepted(aligned(shots)) == [true, false, false, false, true]
}

test "one real shot wins over any number of blank ones" {
  var shots = List.filled(each(1, 3), blank())
  real = each(0, 1)
  shots.insert(real, photograph(shape, 1))
  expect accepted(aligned(shots)) == List.filled_by(shots.size, index => index == real)
}

test "one real shot wins over a lens cap, or over pure noise" {
  real = photograph(shape, 1)
  cap = each(photograph(shape, 1, Camera { exposure: 0.0, noise: 4.0 }), snow(shape, 1))
  expect accepted(aligned([real, cap])) == [true, false]
  expect accepted(aligned([cap, real])) == [false, true]
}

test "copies of a blank shot are all accepted" {
  expect aligned([blank(), blank()]).verdicts == [:accepted(unmoved), :accepted(unmoved)]
}

test "shots that are too far from the anchor are reached through their neighbors" {
  drifting = List.filled_by(7, index => Camera { shift_x: 6.0 * F64(index) })
  alignment = aligned(drifting.map(camera => photograph(shape, 1, camera)))
  for index, verdict in alignment.verdicts {
    :accepted(placement) = verdict else panic("shot {index} was excluded")
    expect misplacement(shape, placement, drifting[alignment.reference], drifting[index]) < 0.2
  }
}

test "the shots may be in any order" {
  shuffled = [7.0, -7.0, 0.0, 7.0, -7.0].map(shift_x => photograph(shape, 1, Camera { shift_x }))
  expect accepted(aligned(shuffled)).all(is_accepted => is_accepted)
}

test "in any order, every shot is accepted and lines up" {
  set_time_limit(120s)
  var rng = random.new(each(0..20))
  var shuffled = List.filled_by(5, index => Camera {
    zoom: 1.0 + 0.01 * F64(index),
    shift_x: 6.0 * rng.float() - 3.0,
    left_blur: 0.3 * F64(index),
    right_blur: 0.3 * F64(4 - index),
  })

  rng.shuffle(edit shuffled)
  alignment = aligned(shuffled.map(camera => photograph(shape, 1, camera)))
  for index, verdict in alignment.verdicts {
    :accepted(placement) = verdict else panic("shot {index} was excluded")
    expect misplacement(shape, placement, shuffled[alignment.reference], shuffled[index]) < 0.3
  }
}

test "drifting shots that are out of order are all placed" {
  steps = each([0, 6, 2, 3, 4, 1, 5], [6, 0, 1, 3, 5, 2, 4], [3, 2, 1, 0, 6, 5, 4])
  drifting = steps[..].map(step => Camera { shift_x: 6.0 * F64(step) })
  alignment = aligned(drifting.map(camera => photograph(shape, 1, camera)))
  for index, verdict in alignment.verdicts {
    :accepted(placement) = verdict else panic("shot {index} was excluded")
    expect misplacement(shape, placement, drifting[alignment.reference], drifting[index]) < 0.2
  }
}

// Each shot has drifted about as far from the last as can be reached. Some have turned by about as
// much as can be corrected, and some show another scene.
fn wandering(edit rng: random.Rng) -> List<List<u8>> {
  List.filled_by(4 + rng.below(2), index => {
    turn_tangent = if rng.below(3) == 0 { 0.3 * rng.float() - 0.15 } else { 0.0 }
    camera = Camera { shift_x: 6.0 * F64(index) + 3.0 * rng.float(), turn_tangent }
    photograph(shape, if rng.below(6) == 0 { 2 } else { 1 }, camera)
  })
}

test "the order never decides which shots are accepted" (seed: u16) {
  set_time_limit(300s)
  var rng = random.new(seed)
  shots = wandering(edit rng)
  var order = List.filled_by(shots.size, index => index)
  rng.shuffle(edit order)
  is_accepted = accepted(aligned(shots))
  expect accepted(aligned(order.map(at => shots[at]))) == order.map(at => is_accepted[at])
}

// The smaller step moves the corners by two thirds of a pixel, and the larger is three degrees.
test "turns add up through a line of neighbors" {
  step = each(0.015, 0.052)
  turning = List.filled_by(7, index => Camera { turn_tangent: step * F64(index) })
  alignment = aligned(turning.map(camera => photograph(shape, 1, camera)))
  for index, verdict in alignment.verdicts {
    :accepted(placement) = verdict else panic("shot {index} was excluded")
    expect misplacement(shape, placement, turning[alignment.reference], turning[index]) < 0.2
  }
}

test "a middle shot that was bumped doesn't cost the shots beside it" {
  shots = [4.0, -2.0, 11.0, -2.5, 4.5].map(shift_x => photograph(shape, 1, Camera { shift_x }))
  expect accepted(aligned(shots)).all(is_accepted => is_accepted)
}

type Accident = bumped | turned | zoomed

// At a share of 1, the shot is out of every other's reach.
fn Accident.befall(self, camera: Camera, share: F64) -> Camera {
  match self {
    :bumped => Camera { ..camera, shift_x: 14.0 * share }
    :turned => Camera { ..camera, turn_tangent: 0.18 * share }
    :zoomed => Camera { ..camera, zoom: 1.0 + 0.3 * share }
  }
}

// The hard cases are at the edge of reach, where the shot matches only some of the others.
test "whatever befalls one shot, the good ones are all accepted" (
  accident: Accident,
  is_middle: Bool,
  seed: u16,
) {
  set_time_limit(300s)
  var rng = random.new(seed)
  var trembling = List.filled_by(5, _ => Camera {
    zoom: 0.98 + 0.04 * rng.float(),
    shift_x: 6.0 * rng.float() - 3.0,
    turn_tangent: 0.016 * rng.float() - 0.008,
  })

  unlucky = if is_middle { 2 } else { rng.below(5) }
  trembling[unlucky] = accident.befall(trembling[unlucky], 0.5 + 0.5 * rng.float())
  alignment = aligned(trembling.map(camera => photograph(shape, 1, camera)))
  for index, verdict in alignment.verdicts { expect verdict is :accepted(_) or index == unlucky }
}

test "a good shot that lines up only with a nearly black one stays excluded" {
  set_time_limit(120s)
  light = each(0.015, 1.0)
  views = [(0.0, Take {}), (0.0, Take { blur: 4.0 }), (55.0, Take { light }), (110.0, Take {})]
  shots = views[..].map(((shift, how)) => {
    Dinner { discs: dinners.moved([plate] + dinners.five_berries(), shift, 0.0) }.photograph(
      dinner_view, how,
    )
  })

  expect accepted(aligned(shots, dinner_view)) == [true, true, true, light == 1.0]
}

// Shots that missed focus.

// It has bands that are finer than the searched one.
const view = Frame { width: 192, height: 128 }

// Photographs a stack, with each shot blurred all over by its radius. Returns how far the sharp
// ones are placed from each other, in pixels at the worst.
fn error_among_sharp(seed: Int, radii: [Int]) -> F64 {
  var rng = random.new(seed)
  breathing = List.filled_by(radii.size, index => Camera {
    zoom: 1.0 + 0.01 * F64(index),
    shift_x: 4.0 * rng.float() - 2.0,
    shift_y: 4.0 * rng.float() - 2.0,
  })

  shots = List.filled_by(radii.size, index => {
    sharp = photograph(view, seed, breathing[index])
    if radii[index] == 0 {
      sharp
    } else {
      Blur.in_light.soften(view, sharp, radii[index], (_, _) => true)
    }
  })

  verdicts = aligned(shots, view).verdicts
  good = List.filled_by(radii.size, index => index).filter(index => radii[index] == 0)
  :accepted(origin) = verdicts[good[0]] else panic("shot {good[0]} was excluded")
  var worst = 0.0
  for index in good {
    :accepted(placement) = verdicts[index] else panic("shot {index} was excluded")
    found = placement.seen_from(origin)
    worst = max(worst, misplacement(view, found, breathing[good[0]], breathing[index]))
  }

  worst
}

test "a middle shot that missed focus doesn't put the others out of line" {
  expect error_among_sharp(1, [0, 0, 4, 0, 0]) < 0.05
}

// A blur of about 2 to 5% of the short side.
data Miss { position: Int where 0 <= it <= 4, radius: Int where 3 <= it <= 6 }

test "sharp shots line up with each other, whichever others missed focus" (
  first: Miss,
  second: Miss,
  seed: u8,
) {
  set_time_limit(300s)
  var radii = [0; 5]
  for miss in [first, second] { radii[miss.position] = miss.radius }
  expect error_among_sharp(seed, radii) < 0.05
}

// Food that moved.

// Berries on a plate. A glossy one has a glint with `glow` times the light of white.
data Serving {
  count: Int where 4 <= it <= 7,
  table: Int where 10 <= it <= 160,
  is_glossy: Bool,
  glow: Int where 8 <= it <= 64,
  grain: Int where 0 <= it <= 3,
  seed: u16,
}

// Places on the plate that are well apart. There are enough for two servings.
fn Serving.places(self) -> List<Disc> {
  var rng = random.new(@seed), places = List<(Int, Int)>()
  for x in [-90, -45, 0, 45, 90] {
    for y in [-90, -45, 0, 45, 90] {
      if x.abs() + y.abs() < 180 {
        places.push((296 + x + rng.below(9), 196 + y + rng.below(9)))
      }
    }
  }

  rng.shuffle(edit places)
  dinners.berries_at(places)
}

fn Serving.photograph(self, berries: [Disc], how: Take) -> List<u8> {
  var discs = [plate] + berries
  if @is_glossy { discs.extend(berries.map(berry => berry.glint(F64(@glow)))) }
  Dinner { backdrop: [@table; 3], discs }.photograph(dinner_view, Take { ..how, grain: @grain })
}

type SlightBlur = Int where 0 <= it <= 6
type Position = Int where 0 <= it <= 2

test "a shot is excluded if its food is elsewhere or gone, wherever it is in the stack" (
  serving: Serving,
  is_empty: Bool,
  blur: SlightBlur,
  position: Position,
) {
  set_time_limit(300s)
  places = serving.places()
  takes = [Take { seed: 1 }, Take { blur: F64(blur), seed: 2 }]
  var shots = takes.map(how => serving.photograph(places[..serving.count], how))
  other = if is_empty { places[..0] } else { places.last_items(serving.count) }
  shots.insert(position, serving.photograph(other, Take {}))
  expect accepted(aligned(shots, dinner_view)) == List.filled_by(3, index => index != position)
}

test "it takes most of the food to exclude a shot, on a plate or on a tart" {
  set_time_limit(120s)
  (count, berries) = (each(1, 2, 4, 5), dinners.five_berries())
  under = each([plate, plate], [plate, Disc { ..plate, radius: 125.0, color: [200, 160, 100] }])
  rolled = dinners.turned(berries[..count], 30.0) + berries[count..]
  shots = [berries, rolled].map(food => Dinner { discs: under[..] + food }.photograph(dinner_view))
  expect accepted(aligned(shots, dinner_view)).has(false) == (count > 2)
}

test "food that moved is noticed on a cloth that's as white as the plate" {
  set_time_limit(120s)
  cloth = Table { weave: each(:checks, :stripes), square: each(12.0, 40.0), dish: :nothing }
  shots = [0.0, 30.0][..].map(degrees => {
    dish = Dinner { discs: [plate] + dinners.turned(dinners.five_berries(), degrees) }
    layers = [dish.photograph(dinner_view), cloth.photograph(dinner_view)]
    List.filled_by(layers[0].size, at => {
      layers[Int(plate.distance(dinner_view, at / 3) > plate.radius - 2.0)][at]
    })
  })

  expect accepted(aligned(shots, dinner_view)).has(false)
}

test "glints that are off center don't cost a blurred shot" {
  set_time_limit(120s)
  berries = dinners.five_berries()
  glints = berries.map(berry => berry.glint(64.0))
  scene = each(
    Dinner { discs: [plate] + berries + dinners.turned(glints, 4.0) },
    Dinner { backdrop: [200; 3], discs: berries + dinners.moved(glints, -3.0, -3.0) },
  )

  shots = [0.0, 8.0][..].map(blur => scene.photograph(dinner_view, Take { blur }))
  expect accepted(aligned(shots, dinner_view)) == [true, true]
}

// What may differ between two good shots. The light is in percent, and the blur goes up to the
// limit that README.md gives.
data Difference {
  blur: Int where 0 <= it <= 12,
  light: Int where 10 <= it <= 200,
  has_rolled: Bool,
}

test "blur, glints, exposure or one berry that rolled cost no shot" (
  serving: Serving,
  difference: Difference,
) {
  set_time_limit(300s)
  (places, first) = (serving.places(), Int(difference.has_rolled))
  how = Take { blur: F64(difference.blur), light: 0.01 * F64(difference.light), seed: 1 }
  shots = [
    serving.photograph(places[..serving.count], Take {}),
    serving.photograph(places[first..first + serving.count], how),
  ]

  expect accepted(aligned(shots, dinner_view)) == [true, true]
}

test "a glint that's far from white in a dark shot doesn't cost it" {
  serving = Serving { count: 5, table: 11, is_glossy: true, glow: 62, grain: 0, seed: 44 }
  takes = [Take {}, Take { blur: 8.0, light: 0.14 }]
  shots = takes.map(how => serving.photograph(serving.places()[..5], how))
  expect accepted(aligned(shots, dinner_view)) == [true, true]
}

type HeavyBlur = Int where 12 <= it <= 22

// A shot that missed focus shows too little of the food to disagree with either.
test "a blurred shot doesn't vouch for a turned plate" (blur: HeavyBlur, seed: u8) {
  set_time_limit(300s)
  berries = dinners.five_berries()
  (good, odd) =
    (Dinner { discs: [plate] + berries }, Dinner { discs: [plate] + dinners.turned(berries, 30.0) })
  shots = [0.0, 4.0, F64(blur)][..].map(radius => good.photograph(dinner_view, Take {
    blur: radius,
  })) + [odd.photograph(dinner_view)]

  var rng = random.new(seed), order: List<Int> = [0, 1, 2, 3]
  rng.shuffle(edit order)
  expect accepted(aligned(order.map(at => shots[at]), dinner_view)) == order.map(at => at != 3)
}

// The berries outweigh the table, so a fit would follow them and put the table out of line.
test "a plate that was spun a little on a faint table isn't taken for a turned camera" {
  set_time_limit(120s)
  (berries, degrees) = (dinners.five_berries(), each(-6.0, 5.0))
  shots = [berries, dinners.turned(berries, degrees)].map(food => {
    dinners.among_crumbs(food, [70, 60, 50]).photograph(dinner_view)
  })

  expect accepted(aligned(shots, dinner_view)).has(false)
}

test "a far turned shot doesn't get in by a plate that was spun most of the way back" {
  set_time_limit(120s)
  (berries, degrees) = (dinners.five_berries(), each(-16.0, 22.0, 35.0))
  table =
    each(dinners.on_cloth([]), dinners.among_crumbs([]), dinners.among_crumbs([], [70, 60, 50]))
  shots = [(0.0, 0.0), (degrees, 2.0 - degrees)][..].map(((turn, spin)) => {
    scene = Dinner { ..table, discs: table.discs + dinners.turned(berries, spin) }
    scene.photograph(dinner_view, Take { degrees: turn })
  })

  expect accepted(aligned(shots, dinner_view)).has(false)
}

// Turns.

// Each has something white or pale that shows how the camera was held.
type Pale = checks | crumbs | sugar | cream | icing

fn Pale.scene(self, is_glossy: Bool) -> Dinner {
  food = if is_glossy { dinners.glazed_tart() } else { [dinners.tart] }
  var scene = match self {
    :checks => dinners.on_cloth(food)
    :crumbs => dinners.among_crumbs(food)
    :sugar => dinners.among_crumbs(food, dinners.white)
    :cream => dinners.layer_cake()
    :icing => dinners.layer_cake(dinners.white)
  }

  if is_glossy and self is :cream | :icing { scene.discs = dinners.glossy(scene.discs, 16.0) }
  scene
}

// The turn is in tenths of a degree.
data Twist {
  pale: Pale,
  is_glossy: Bool,
  tenths: Int where 15 <= it <= 40,
  is_clockwise: Bool,
  blur: Int where 0 <= it <= 4,
  grain: Int where 0 <= it <= 3,
  position: Position,
}

test "a plainly turned shot is straightened, whatever pale things it shows" (twist: Twist) {
  set_time_limit(300s)
  degrees = F64(twist.tenths) * if twist.is_clockwise { 0.1 } else { -0.1 }
  var takes: List<Take> = [Take { grain: twist.grain }, Take { blur: 4.0, grain: twist.grain }]
  takes.insert(twist.position, Take { degrees, blur: F64(twist.blur), grain: twist.grain })
  for index, fate in fates_of(twist.pale.scene(twist.is_glossy), takes) {
    expect fate == :placed or (fate == :excluded and index == twist.position and twist.tenths > 30)
  }
}

// Only the round plate and the tart are left once the white has been painted over.
test "a shot that's turned too far to match doesn't get in by its plate" {
  set_time_limit(120s)
  (pale, degrees) =
    each((Pale.checks, -30.0), (Pale.checks, 5.0), (Pale.checks, 20.0), (Pale.sugar, -5.0))
  takes = [Take {}, Take { blur: 2.0 }, Take { degrees }]
  fates = fates_of(pale.scene(true), takes)
  expect fates == [:placed, :placed, :excluded] or (degrees.abs() <= 10.0 and fates == [:placed; 3])
}

test "a tart's glint doesn't hide that its crumbs are turned by a degree" {
  set_time_limit(120s)
  takes = [Take {}, Take { blur: 4.0 }, Take { degrees: 1.0, blur: 8.0 }]
  expect fates_of(Pale.crumbs.scene(true), takes) == [:placed; 3]
}

test "blur and glints hide no turn of over a degree, and make none" {
  set_time_limit(300s)
  scene = each(Pale.all).scene(true)
  (degrees, blur) = (each(-1.5, 0.0, 1.2, 3.0), each(4.0, 6.0, 8.0))
  takes = [Take {}, Take { degrees, blur, seed: 1 }]
  turn =
    aligned(takes.map(how => scene.photograph(dinner_view, how)), dinner_view).between(0, 1).turn
  expect if degrees == 0.0 { turn == 0.0 } else { turn.is_near(degrees, 0.3) }
}

test "a round tart doesn't hide that its crumbs are turned by ten degrees" {
  set_time_limit(120s)
  takes = [Take {}, Take { blur: 4.0 }, Take { degrees: 10.0, blur: 2.0 }]
  expect fates_of(Pale.crumbs.scene(true), takes) == [:placed, :placed, :excluded]
}

test "a shot is excluded however far it's turned, and wherever its round dish stands" {
  set_time_limit(300s)
  (pale, offset) = (each(Pale.checks, Pale.crumbs, Pale.sugar), each(0.0, 45.0))
  var scene = pale.scene(true)
  scene.discs = dinners.moved(scene.discs, offset, -0.5 * offset)
  degrees = each(-7.0, -10.5, 12.0, -30.0, 65.0, 170.0)

  // The camera turns about the dish, so that stays where it is.
  center = dinners.moved([plate], offset, -0.5 * offset)[0]
  swung = dinners.turned([center], -degrees)[0]
  turned = Dinner {
    ..scene,
    discs: dinners.moved(scene.discs, swung.x - center.x, swung.y - center.y),
  }

  shots = [
    scene.photograph(dinner_view),
    turned.photograph(dinner_view, Take { degrees, blur: 4.0 }),
  ]
  alignment = aligned(shots, dinner_view)
  expect accepted(alignment).has(false)
    or (degrees == -7.0 and alignment.between(0, 1).turn.is_near(degrees, 0.3))
}

test "a middle shot that missed focus doesn't hide that another is turned" {
  set_time_limit(120s)
  takes = [Take {}, Take { blur: 18.0 }, Take { degrees: 1.5, blur: 2.0 }, Take { blur: 4.0 }]
  fates = fates_of(Pale.cream.scene(false), takes)
  expect [fates[0], fates[2], fates[3]] == [:placed; 3] and fates[1] != :excluded
}

test "a blurred shot doesn't vouch for a turned one, in any order" {
  set_time_limit(300s)
  (pale, blur) = (each(Pale.crumbs, Pale.cream, Pale.icing), each(12.0, 15.0, 18.0))
  degrees = each(1.5, 12.0)
  takes = [Take { degrees }, Take {}, Take { blur }, Take { blur: 2.0 }]
  order: List<Int> = each([0, 2, 1], [2, 1, 0], [1, 3, 2, 0], [3, 0, 2, 1])
  for index, fate in fates_of(pale.scene(false), order.map(at => takes[at])) {
    match order[index] {
      0 if degrees > 10.0 => expect fate == :excluded
      2 => expect fate != :excluded
      else => expect fate == :placed
    }
  }
}

// Their glints excuse the berries for being out of place, so shots that are far apart seem to
// match.
test "glossy berries on a plate are placed through their neighbors, however far they drift" {
  set_time_limit(300s)
  scene = Dinner { discs: [plate] + dinners.glossy(dinners.five_berries(), 64.0) }
  steps = each([0, 1, 2, 3, 4, 5, 6, 7, 8], [4, 8, 1, 6, 0, 3, 7, 2, 5])
  takes =
    steps[..].map(step => Take { degrees: 2.5 * F64(step), blur: F64(step % 2 * 4), fineness: 2 })
  alignment = aligned(takes.map(how => scene.photograph(dinner_view, how)), dinner_view)
  for index, how in takes {
    expect alignment.between(0, index).turn.is_near(how.degrees - takes[0].degrees, 0.5)
  }
}

test "glossy berries on a plate don't hide that a shot is far turned" {
  set_time_limit(120s)
  scene = Dinner { discs: [plate] + dinners.glossy(dinners.five_berries(), 64.0) }
  takes = [Take {}, Take { degrees: each(-14.0, 20.0, 30.0, -42.0), blur: each(0.0, 4.0) }]
  expect fates_of(scene, takes).has(:excluded)
}

// Round bowls.

// Matte pieces, strewn over a round bowl that needn't be in the middle of the frame.
data Bowl {
  top: Tabletop,
  soup: Int where 0 <= it <= 2,
  count: Int where 12 <= it <= 30,
  radius: Int where 7 <= it <= 11,
  right: Int where -50 <= it <= 50,
  blur: Int where 0 <= it <= 4,
  grain: Int where 0 <= it <= 3,
  seed: u16,
}

fn Bowl.scene(self) -> Dinner {
  (soup, color) = [
    ([225, 120, 40], [50, 110, 40]),
    ([230, 200, 120], [90, 60, 30]),
    ([170, 50, 30], [220, 190, 120]),
  ][@soup]

  var rng = random.new(@seed)
  pieces = List.filled_by(@count, _ => {
    piece = Disc { ..plate, x: plate.x + 125.0 * rng.float().sqrt(), radius: F64(@radius), color }
    dinners.turned([piece], 360.0 * rng.float())[0]
  })

  scene = @top.with_soup(pieces, soup)
  Dinner { ..scene, discs: dinners.moved(scene.discs, F64(@right), 0.0) }
}

// The camera turns about the bowl, so that stays where it is.
fn Bowl.turned_by(self, degrees: F64) -> Take {
  (offset, angle) = (F64(@right), degrees.to_radians())
  (right, down) = (offset - offset * angle.cos(), -offset * angle.sin())
  Take { degrees, right, down, blur: F64(@blur), grain: @grain }
}

type SmallTenths = Int where 10 <= it <= 30
type FarDegrees = Int where 4 <= it <= 120

test "whatever is strewn over a round bowl shows a turn, and blur shows none" (
  bowl: Bowl,
  tenths: SmallTenths,
  is_clockwise: Bool,
) {
  set_time_limit(300s)
  degrees = F64(tenths) * if is_clockwise { 0.1 } else { -0.1 }
  takes = [Take { grain: bowl.grain }, bowl.turned_by(degrees), bowl.turned_by(0.0)]
  expect fates_of(bowl.scene(), takes) == [:placed; 3]
}

test "a round bowl that's far turned is never merged crooked" (
  bowl: Bowl,
  degrees: FarDegrees,
  is_clockwise: Bool,
) {
  set_time_limit(300s)
  turned = bowl.turned_by(F64(if is_clockwise { degrees } else { -degrees }))
  expect not fates_of(bowl.scene(), [Take { grain: bowl.grain }, turned]).has(:crooked)
}

test "a shot that has blurred the peas away doesn't vouch for a turned bowl, in any order" {
  set_time_limit(120s)
  takes = [Take { degrees: each(12.0, -60.0) }, Take {}, Take { blur: 16.0 }, Take { blur: 2.0 }]
  order: List<Int> = each([0, 1, 2, 3], [1, 2, 0, 3], [2, 3, 1, 0], [3, 0, 2, 1])
  for index, fate in fates_of(Tabletop.plain.with_soup(), order.map(at => takes[at])) {
    expect (fate == :excluded) == (order[index] == 0)
  }
}

// Burnt-out backdrops and plates.

// A tart with berries, and something around it that's from just white to nearly two stops over: the
// backdrop, or a plate on a dark table. The scale is in thousandths.
data Whiteout {
  level: Int where 250 <= it <= 450,
  is_plate: Bool,
  spin: Int where 0 <= it <= 359,
  right: Int where -60 <= it <= 60,
  blur: Int where 0 <= it <= 6,
  is_graded: Bool,
  scale: Int where 970 <= it <= 1030,
  grain: Int where 0 <= it <= 3,
}

fn Whiteout.scene(self) -> Dinner {
  var scene = dinners.tart_on_white(@level, dinners.turned(dinners.five_berries(), F64(@spin)))
  if @is_plate {
    scene = Dinner { discs: [Disc { ..plate, radius: 170.0, color: [@level; 3] }] + scene.discs }
  }

  Dinner { ..scene, discs: dinners.moved(scene.discs, F64(@right), 0.0) }
}

fn Whiteout.takes(self) -> List<Take> {
  (first, second) = (Take { grain: @grain }, Take { grain: @grain, scale: 0.001 * F64(@scale) })
  if @is_graded {
    [Take { ..first, sharp_row: 150.0 }, Take { ..second, sharp_row: 250.0 }]
  } else {
    [first, Take { ..second, blur: F64(@blur) }]
  }
}

test "nothing that's burnt out changes where a blurred shot is placed" (whiteout: Whiteout) {
  set_time_limit(300s)
  expect fates_of(whiteout.scene(), whiteout.takes()) == [:placed, :placed]
}

test "on a burnt-out backdrop, a tart with nothing on it is placed by its outline" {
  scene = Dinner { backdrop: [350; 3], discs: [Disc { ..dinners.tart, radius: 120.0 }] }
  takes = [Take { grain: 2 }, Take { scale: each(0.97, 1.02), right: 9.0, grain: 2 }]
  expect fates_of(scene, takes) == [:placed, :placed]
}
