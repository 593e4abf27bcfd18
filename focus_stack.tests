import random
import ./stages/crop { Rectangle }
import ./stages/dinners {
  Dinner, Disc, Mottle, Slab, Tabletop, Take, five_berries, plate, tart, white,
}
import ./stages/lenses { Blur, developed }
import ./stages/placement { Placement }
import ./stages/plates { Backdrop }
import ./stages/scenes { Camera, difference, is_covered, misplacement, photograph, snow }
import ./stages/tables { Table, berries, berry }

const shape = Frame { width: 96, height: 64 }

const cameras = [
  Camera { zoom: 0.98, shift_x: 0.4, left_blur: 2.0 },
  Camera { left_blur: 1.0, right_blur: 1.0 },
  Camera { zoom: 1.02, shift_y: -0.3, right_blur: 2.0 },
]

data Outcome { frame: Frame, aligned: Alignment, merged: List<u8>, sources: List<u16> }

// Calls `merge`, or `merge_framed_like` if a shot is named. The buffers start full of rubbish,
// which would show in the outcome if it were ever read.
fn outcome_of(
  frame: Frame,
  shots: [List<u8>],
  named: Int? = none,
  rubbish: F32 = F32.nan(),
) -> Outcome {
  var workspace = List.filled(workspace_size(frame), rubbish)
  var merged = snow(frame, 99), sources = List.filled(frame.area(), u16(999))
  slices = shots.map(shot => shot[..])
  aligned = match named {
    some(index) =>
      merge_framed_like(frame, slices, index, edit workspace, edit merged, edit sources)
    none => merge(frame, slices, edit workspace, edit merged, edit sources)
  }

  Outcome { frame, aligned, merged, sources }
}

fn trio() -> List<List<u8>> { cameras.map(camera => photograph(shape, 1, camera)) }

test "the merged picture is far nearer to a sharp one than any shot is" {
  outcome = outcome_of(shape, trio())
  expect outcome.aligned.reference == 2

  sharp = photograph(shape, 1, Camera { ..cameras[2], right_blur: 0.0 })
  expect difference(trio()[2], sharp) > 8.0
  expect difference(outcome.merged, sharp) < 1.5
  expect outcome.sources[32 * 96 + 20] == 2 and outcome.sources[32 * 96 + 76] == 0
}

type SmallSide = Int where 1 <= it <= 40

test "identical frames give that frame back" (width: SmallSide, height: SmallSide, seed: u8) {
  frame = Frame { width, height }
  shot = snow(frame, seed)
  outcome = outcome_of(frame, List.filled(1 + seed % 4, shot))
  expect outcome.merged == shot
  expect outcome.aligned.crop == Rectangle { left: 0, top: 0, width, height }
  expect outcome.aligned.verdicts.all(verdict => verdict is :accepted(_))
}

test "an excluded shot is named, and what it shows doesn't matter" {
  stray = each(0..4)
  outcomes = [photograph(shape, 2), snow(shape, 1)].map(shot => {
    var shots = trio()
    shots.insert(stray, shot)
    outcome_of(shape, shots)
  })

  expect outcomes[0] == outcomes[1]
  for index, verdict in outcomes[0].aligned.verdicts {
    expect (verdict is :excluded(:no_match)) == (index == stray)
  }

  expect not outcomes[0].sources.has(u16(stray))
}

// The lens doesn't breathe, so the slightest change in the fits would pick another reference.
fn series(count: Int) -> List<List<u8>> {
  List.filled_by(count, index => {
    (depth, tremble) = (2.0 * F64(index) / F64(count - 1), F64(index * 7 % 5) - 2.0)
    camera = Camera {
      shift_x: 0.7 * tremble + 0.01 * depth,
      left_blur: depth,
      right_blur: 2.0 - depth,
      noise: 2.0,
    }

    photograph(shape, 1, camera)
  })
}

// The same outcome, for a stack in which `places[i]` is where shot i now is.
fn Outcome.is_same_as(self, other: Outcome, places: [Int]) -> Bool {
  other.merged == @merged
    and other.aligned.crop == @aligned.crop
    and other.aligned.reference == places[@aligned.reference]
    and other.sources == @sources.map(source => u16(places[source]))
    and places.map(place => other.aligned.verdicts[place]) == @aligned.verdicts
}

type Stray = black | static | other_scene | turned | far
type Strays = List<(Stray, u8)> where it.size <= 4
type SeriesSize = Int where 3 <= it <= 6

fn Stray.draw(self) -> List<u8> {
  match self {
    :black => List.filled(3 * shape.area(), u8(0))
    :static => snow(shape, 1)
    :other_scene => photograph(shape, 2)
    :turned => photograph(shape, 1, Camera { turn_tangent: 0.2 })
    :far => photograph(shape, 1, Camera { shift_x: 35.0 })
  }
}

test "two black frames before six good shots don't change the picture" {
  good = series(6)
  outcome = outcome_of(shape, [Stray.black.draw(), Stray.black.draw()] + good)
  expect outcome_of(shape, good).is_same_as(outcome, [2, 3, 4, 5, 6, 7])
}

test "strays are excluded wherever they are, and the picture is as it was without them" (
  count: SeriesSize,
  strays: Strays,
) {
  set_time_limit(300s)
  good = series(count)
  var shots = copy good, places = List.filled_by(count, index => index)

  // As many strays as good shots could be the larger group.
  for (stray, position) in strays.first_items(count - 1) {
    at = Int(position) % (shots.size + 1)
    shots.insert(at, stray.draw())
    for edit place in places { place += Int(place >= at) }
  }

  outcome = outcome_of(shape, shots)
  expect outcome.aligned.verdicts.count(verdict => verdict is :accepted(_)) == count
  expect outcome_of(shape, good).is_same_as(outcome, places)
}

test "a reversed stack gives the same picture" {
  shots = series(each(2..8))
  places = List.filled_by(shots.size, index => shots.size - 1 - index)
  expect outcome_of(shape, shots).is_same_as(outcome_of(shape, shots.reversed()), places)
}

test "what the workspace held doesn't matter" {
  expect outcome_of(shape, trio(), rubbish: 0.0)
    == outcome_of(shape, trio(), rubbish: each(F32.nan(), 1e30))
}

fn merge_with_sizes(
  shots: [Int],
  workspace: Int = 99,
  merged: Int = 18,
  sources: Int = 6,
  frame: Frame = Frame { width: 3, height: 2 },
) {
  pictures = shots.map(size => List.filled(size, u8(1)))
  var scratch = List.filled(workspace, F32(0))
  var picture = List.filled(merged, u8(0)), indexes = List.filled(sources, u16(0))
  _ = merge(frame, pictures.map(shot => shot[..]), edit scratch, edit picture, edit indexes)
}

test "buffers of the wrong size are refused" {
  needed = workspace_size(Frame { width: 3, height: 2 })
  expect merge_with_sizes([18, 18], workspace: needed) succeeds
  expect merge_with_sizes([]) fails :no_shots
  expect merge_with_sizes([18, each(0, 17, 19)]) fails :wrong_shot_size(1)
  expect merge_with_sizes([18], workspace: needed - 1) fails :workspace_too_small(_)
  expect merge_with_sizes([18], merged: each(17, 19)) fails :wrong_merged_size(18)
  expect merge_with_sizes([18], sources: each(5, 7)) fails :wrong_sources_size(6)
}

test "a stack can have as many shots as the source map can name" {
  expect merge_with_sizes(List.filled(65_536, 18)) succeeds
  expect merge_with_sizes(List.filled(65_537, 18)) fails :too_many_shots
}

// Why a call with a frame of 2 by 2 is refused, in the words that a caller would print.
fn refusal_text(shots: [Int], workspace: Int = 99, merged: Int = 12, sources: Int = 4) -> Text? {
  merge_with_sizes(shots, workspace, merged, sources, Frame { width: 2, height: 2 }) catch refusal {
    return refusal.text()
  }

  none
}

test "each refusal says what's wrong" {
  needed = workspace_size(Frame { width: 2, height: 2 })
  expect refusal_text([]) == "there are no shots to merge"
  expect refusal_text(List.filled(65_537, 12)) == "a stack can have at most 65536 shots"
  expect refusal_text([12, 11]) == "the shot at index 1 isn't the size of the frame"
  expect refusal_text([12], merged: 11) == "the merged picture needs exactly 12 bytes"
  expect refusal_text([12], sources: 3) == "the source map needs exactly 4 items"
  expect refusal_text([12], workspace: 0) == "the workspace needs at least {needed} items"
}

type Pattern = blank | dot | stripes | checks | ramp | waves | static
data OddShot { pattern: Pattern, offset: Int where -6 <= it <= 6, brightness: u8 }
type OddStack = List<OddShot> where 1 <= it.size <= 5
type OddSide = Int where 1 <= it <= 70

fn OddShot.draw(self, frame: Frame) -> List<u8> {
  List.filled_by(3 * frame.area(), at => {
    (x, y) = (at / 3 % frame.width + @offset + 6, at / 3 / frame.width)
    level = match @pattern {
      :blank => 255
      :dot => 255 * Int(x == 12 and y == 7)
      :stripes => 255 * (x / 3 % 2)
      :checks => 255 * ((x + y) % 2)
      :ramp => x + y
      :waves => (128.0 + 127.0 * (F64(x * x + 2 * y * y) / 90.0).sin()).to_int_clamped()
      :static => (x * x * 31 + y * y * 17 + x * y * 7) % 251
    }

    u8(level * @brightness / 255)
  })
}

test "odd stacks merge from accepted shots, whatever the workspace held" (
  width: OddSide,
  height: OddSide,
  odd_shots: OddStack,
) {
  set_time_limit(120s)
  frame = Frame { width, height }
  shots = odd_shots.map(shot => shot.draw(frame))
  outcome = outcome_of(frame, shots)
  expect outcome == outcome_of(frame, shots, rubbish: 1e30)
  expect outcome.sources.all(source => outcome.aligned.verdicts[source] is :accepted(_))
}

const view = Frame { width: 600, height: 400 }
const still = Camera {}

// How many pixels one shot is from the truth as it's seen from another, at the worst corner. Each
// is an index and the camera that took it. It's endless if either was excluded.
fn Outcome.error_between(self, picture: (Int, Camera), shot: (Int, Camera)) -> F64 {
  :accepted(origin) = @aligned.verdicts[picture.0] else return F64.infinity()
  :accepted(placement) = @aligned.verdicts[shot.0] else return F64.infinity()
  misplacement(@frame, placement.seen_from(origin), picture.1, shot.1)
}

// Whether a shot is within a pixel, as it's seen from the unmoved one.
fn Outcome.places(self, shot: Int, camera: Camera, unmoved: Int = 0) -> Bool {
  @error_between((unmoved, still), (shot, camera)) <= 1.0
}

// Whether every shot is within the tolerance, as it's seen from the one that frames the picture.
fn Outcome.places_all(self, takes: [Take], tolerance: F64 = 1.0) -> Bool {
  picture = (@aligned.reference, takes[@aligned.reference].camera(@frame))
  for index in 0..@aligned.verdicts.size {
    if not (@error_between(picture, (index, takes[index].camera(@frame))) <= tolerance) {
      return false
    }
  }

  true
}

// Whether the picture has each berry whole and sharp where the reference shows it, and no other.
fn Outcome.has_three_sharp_berries(self, reference: Camera) -> Bool {
  for at in 0..view.area() {
    (x, y) = (F64(at % 600) - reference.shift_x, F64(at / 600) - reference.shift_y)
    distances = berries.map(((left, top)) => (x - F64(left)).hypot(y - F64(top)))
    is_blue = [0, 1, 2].all(channel => (@merged[3 * at + channel] - berry[channel]).abs() < 25)
    if not is_blue and distances.any(distance => distance < 11.0) { return false }
    if is_blue and distances.all(distance => distance > 13.0) { return false }
  }

  true
}

test "a dish on a checked cloth isn't doubled by a move of two checks" {
  set_time_limit(120s)
  pair = [still, Camera { shift_x: 40.0 }]
  shots = pair.map(camera => Table {}.photograph(view, camera))
  outcome = outcome_of(view, shots)
  expect outcome.places(1, pair[1])
  expect outcome.has_three_sharp_berries(pair[outcome.aligned.reference])
  expect difference(outcome.merged, shots[outcome.aligned.reference]) < 2.0
}

test "a shot is placed by its dish, on checks of several sizes" {
  set_time_limit(120s)
  (square, shift_x, shift_y) = each(
    (20.0, 55.0, 0.0),
    (20.0, 20.0, 20.0),
    (15.0, 37.0, 0.0),
    (30.0, 58.0, 0.0),
    (10.0, 20.0, 0.0),
  )

  moved = Camera { shift_x, shift_y }
  shots = [still, moved].map(camera => Table { square }.photograph(view, camera))
  expect outcome_of(view, shots).places(1, moved)
}

test "shots on a checked cloth with opposite focus give three sharp berries" {
  set_time_limit(120s)
  pair = [still, Camera { shift_x: -40.0 }]
  shots = [Table {}.photograph(view, pair[0], :top), Table {}.photograph(view, pair[1], :bottom)]
  outcome = outcome_of(view, shots)
  expect outcome.places(1, pair[1])
  expect outcome.has_three_sharp_berries(pair[outcome.aligned.reference])
}

test "shots with opposite focus are placed on checks of every size" {
  set_time_limit(120s)
  (scene, moved) = (Table { square: F64(each(4..50)) }, Camera { shift_x: -52.0, shift_y: 29.0 })
  shots = [scene.photograph(view, still, :top), scene.photograph(view, moved, :bottom)]
  expect outcome_of(view, shots).places(1, moved)
}

test "a shot that moved eight checks doesn't spoil the two beside it" {
  set_time_limit(120s)
  far = each(0..3)
  var moves: List<Camera> = [still, Camera { shift_x: 3.0 }]
  moves.insert(far, Camera { shift_x: 160.0 })
  outcome = outcome_of(view, moves.map(camera => Table {}.photograph(view, camera)))
  is_left_out = outcome.aligned.verdicts[far] is :excluded(_) and not outcome.sources.has(u16(far))
  for index, camera in moves {
    expect outcome.places(index, camera, unmoved: Int(far == 0)) or (index == far and is_left_out)
  }

  expect outcome.has_three_sharp_berries(moves[outcome.aligned.reference])
}

test "a bare cloth that moved a little is placed" {
  set_time_limit(120s)
  (square, shift_x, shift_y) = each((20.0, 6.0, 0.0), (13.0, 1.0, 3.0), (36.0, 3.0, -3.0))
  moved = Camera { shift_x, shift_y }
  shots = [still, moved].map(camera => Table { square, dish: :nothing }.photograph(view, camera))
  expect outcome_of(view, shots).places(1, moved)
}

// How many pixels are nearer to the cake's green than to the backdrop's or a berry's.
fn cake_area(picture: [u8]) -> Int { picture.chunks(3).filter(pixel => pixel[1] > 112).size }

test "a pale cake on a dark table keeps its size, whichever way it's blurred" {
  set_time_limit(120s)
  (sharp, blur) = (Backdrop {}.photograph(view), each(Blur.all))
  shots = [
    blur.soften(view, sharp, 3, (x, _) => x < 327),
    blur.soften(view, sharp, 3, (x, _) => x >= 327),
  ]
  outcome = outcome_of(view, shots)
  expect outcome.places(1, still)
  expect (cake_area(outcome.merged) - 100 * 80).abs() <= 40
}

const thumbnail = Frame { width: 120, height: 80 }

// The mean level of the first ten columns, where a thumbnail has only its backdrop.
fn backdrop_level(picture: [u8]) -> F64 {
  F64(picture.chunks(3 * 120).list().sum(row => row[..30].sum(level => Int(level)))) / F64(30 * 80)
}

test "a shot whose flash didn't fire doesn't turn a white backdrop gray" {
  scene = Backdrop { color: [250, 250, 250], has_plate: true }.photograph(thumbnail)
  shots = List.filled_by(5, index => {
    developed(scene, Camera { exposure: if index == 3 { 0.35 } else { 1.05 }, noise: 2.0 }, index)
  })

  expect backdrop_level(outcome_of(thumbnail, shots).merged) > 254.0
}

// The exposures are in percent of the scene's levels. The odd one is at least 30% off.
data Mishap {
  backdrop: Int where 120 <= it <= 255,
  usual: Int where 70 <= it <= 110,
  odd: Int where 20 <= it <= 150,
  count: SeriesSize,
  position: u8,
  noise: Int where 0 <= it <= 4,
} where 10 * (odd - usual).abs() >= 3 * usual

test "a plain backdrop looks as it does in most shots, whatever one's exposure" (mishap: Mishap) {
  set_time_limit(120s)
  scene = Backdrop { color: [mishap.backdrop; 3], has_plate: true }.photograph(thumbnail)
  odd_one = Int(mishap.position) % mishap.count
  shots = List.filled_by(mishap.count, index => {
    percent = if index == odd_one { mishap.odd } else { mishap.usual }
    developed(scene, Camera { exposure: 0.01 * F64(percent), noise: F64(mishap.noise) }, index)
  })

  usual = backdrop_level(shots[(odd_one + 1) % mishap.count])
  expect backdrop_level(outcome_of(thumbnail, shots).merged).is_near(usual, 2.0)
}

fn Outcome.accepted(self) -> List<Bool> {
  @aligned.verdicts.map(verdict => verdict is :accepted(_))
}

// Merges two shots of the berries on plain grays, each soft on its own side of a column. Returns
// the largest step between neighboring pixels of the backdrop.
fn seam_between(frame: Frame, grays: [Int; 2], column: Int) -> Int {
  shots = List.filled_by(2, index => {
    Dinner { backdrop: [grays[index]; 3], discs: five_berries() }.half_soft(
      frame,
      column,
      4.0,
    )[index]
  })

  outcome = outcome_of(frame, shots)
  expect outcome.accepted() == [true, true]

  food = five_berries()
  is_backdrop =
    List.filled_by(frame.area(), at => food.all(disc => disc.distance(frame, at) > 22.0))

  var worst = 0
  for at, level in outcome.merged {
    for stride in [1, frame.width] {
      next = at / 3 + stride
      if next >= frame.area() or (stride == 1 and next % frame.width == 0) { continue }
      if is_backdrop[at / 3] and is_backdrop[next] {
        worst = max(worst, (Int(level) - outcome.merged[at + 3 * stride]).abs())
      }
    }
  }

  worst
}

// Those of the accepted shots.
fn Outcome.placements(self) -> List<Placement> {
  @aligned.verdicts.filter_map(verdict => if verdict is :accepted(placement) {
    some(placement)
  } else {
    none
  })
}

fn Outcome.turns(self) -> List<F64> { @placements().map(placement => placement.turn) }

test "a backdrop that's six levels brighter in one shot gets no seam" {
  set_time_limit(120s)
  expect seam_between(view, [200, 206], 315) <= 2
}

const small_view = Frame { width: 300, height: 200 }

data Flicker {
  gray: Int where 150 <= it <= 240,
  change: Int where -12 <= it <= 12,
  column: Int where 270 <= it <= 360,
}

test "the picture has no seam, wherever two shots meet and whichever is brighter" (
  flicker: Flicker,
) {
  set_time_limit(300s)
  grays = [flicker.gray, flicker.gray + flicker.change]
  expect seam_between(small_view, grays, flicker.column) <= 2
}

test "of two shots, a dark one doesn't turn a white backdrop gray" {
  set_time_limit(120s)
  (light, blur) = (each(0.1, 0.5), each(0.0, 4.0))
  scene = Dinner { backdrop: white, discs: five_berries() }
  takes = [Take { blur }, Take { blur: 4.0 - blur, light, grain: 2 }]
  outcome = outcome_of(view, takes.map(how => scene.photograph(view, how)))
  expect outcome.accepted() == [true, true]
  for (x, y) in [(20, 20), (579, 20), (20, 379), (579, 379)] {
    expect outcome.merged.chunk(600 * y + x, 3).all(level => level >= 250)
  }
}

// The darker shot's exposure is in percent of the other's.
data Uneven {
  backdrop: Int where 120 <= it <= 255,
  darker: Int where 20 <= it <= 85,
  is_darker_first: Bool,
  noise: Int where 0 <= it <= 4,
}

test "of two shots that differ clearly, a plain backdrop looks as in the brighter" (
  uneven: Uneven,
) {
  set_time_limit(120s)
  scene = Backdrop { color: [uneven.backdrop; 3], has_plate: true }.photograph(thumbnail)
  sensor = Camera { noise: F64(uneven.noise) }
  brighter = developed(scene, sensor, 1)
  darker = developed(scene, Camera { ..sensor, exposure: 0.01 * F64(uneven.darker) }, 2)
  shots = if uneven.is_darker_first { [darker, brighter] } else { [brighter, darker] }
  expect backdrop_level(outcome_of(thumbnail, shots).merged).is_near(backdrop_level(brighter), 2.0)
}

test "drifting shots that are out of order are all accepted" {
  set_time_limit(120s)
  shifts = [-100.0, -50.0, 50.0, 100.0, 0.0]
  discs = [plate] + five_berries()
  shots =
    shifts[..].map(shift => Dinner { discs: dinners.moved(discs, shift, 0.0) }.photograph(view))
  outcome = outcome_of(view, shots)
  for index, shift_x in shifts { expect outcome.places(index, Camera { shift_x }, unmoved: 4) }
}

// Light leaks in at the top left corner, where it reaches the given level.
fn lens_cap(frame: Frame, brightest: Int, grain: Int, seed: Int) -> List<u8> {
  corner = Disc { ..plate, x: 0.0, y: 0.0 }
  levels = List.filled_by(3 * frame.area(), at => {
    share = max(1.0 - corner.distance(frame, at / 3) / 300.0, 0.0)
    u8((2.0 + F64(brightest - 2) * share).round().to_int_clamped(0, 255))
  })

  developed(levels, Camera { noise: F64(grain) }, seed)
}

fn good_pair(frame: Frame) -> List<List<u8>> {
  scene = Dinner { discs: [plate] + five_berries() }
  [scene.photograph(frame), scene.photograph(frame, Take { blur: 4.0 })]
}

test "three shots of a leaking lens cap don't beat two of the food" {
  set_time_limit(120s)
  good = good_pair(view)
  outcome = outcome_of(view, List.filled_by(3, seed => lens_cap(view, 25, 1, seed)) + good)
  expect outcome.accepted() == [false, false, false, true, true]
  expect outcome_of(view, good).is_same_as(outcome, [3, 4])
}

// A nearly black shot is of a lens cap, or of the food when the flash didn't fire.
data Blackout {
  brightest: Int where 10 <= it <= 40,
  grain: Int where 0 <= it <= 3,
  hot_pixels: Int where 0 <= it <= 5,
  shows_food: Bool,
  dark_count: Int where 1 <= it <= 4,
  good_count: Int where 1 <= it <= 2,
  seed: u8,
}

fn Blackout.dim(self, good: [u8], seed: Int) -> List<u8> {
  var shot = if @shows_food {
    developed(good, Camera { exposure: F64(@brightest) / 235.0, noise: F64(@grain) }, seed)
  } else {
    lens_cap(thumbnail, @brightest, @grain, seed)
  }

  for index in 0..@hot_pixels { shot.chunk(1234 + 1717 * index, 3).fill(255) }
  shot
}

test "nearly black shots change neither which good ones are accepted nor the picture's brightness" (
  blackout: Blackout,
) {
  set_time_limit(300s)
  good = good_pair(thumbnail)
  var shots = List.filled_by(blackout.good_count, index => (true, good[index]))
  for seed in 0..blackout.dark_count { shots.push((false, blackout.dim(good[0], seed))) }
  var rng = random.new(blackout.seed)
  rng.shuffle(edit shots)

  outcome = outcome_of(thumbnail, shots.map(shot => shot.1))
  for index, (is_good, _) in shots { expect outcome.accepted()[index] or not is_good }
  expect outcome.merged.chunk(40 * 120 + 60, 3).all(level => level >= 225)
}

test "a dim shot outvotes others if anything in it is brighter than level 40" {
  berry_on_black = Dinner {
    backdrop: [2; 3],
    discs: [Disc { ..plate, radius: 12.0, color: [44; 3] }],
  }

  dim = each(berry_on_black.photograph(small_view), lens_cap(small_view, 46, 1, 0))
  caps = List.filled_by(2, seed => developed(dim, Camera { noise: 1.0 }, seed))
  expect outcome_of(small_view, caps + [photograph(small_view, 1)]).accepted()
    == [true, true, false]
}

test "of shots that are all nearly black, the largest group wins" {
  caps = List.filled_by(2, seed => lens_cap(small_view, 36, 1, seed))
  food = developed(good_pair(small_view)[0], Camera { exposure: 0.16 }, 0)
  expect outcome_of(small_view, caps + [food]).accepted() == [true, true, false]
}

test "a bright glint on a dark tart doesn't swell" {
  set_time_limit(120s)
  scene = Dinner { discs: [plate, tart, tart.glint(each(16.0, 64.0))] }
  blurs: List<F64> = each([0.0, 8.0], [0.0, 4.0, 8.0])
  outcome = outcome_of(view, blurs.map(blur => scene.photograph(view, Take { blur })))
  expect not outcome.accepted().has(false)
  expect outcome.merged.chunk(600 * 200 + 300, 3).all(level => level >= 250)
  for at in 0..view.area() {
    if not (5.0 <= tart.distance(view, at) <= 40.0) { continue }
    for channel, level in tart.color {
      expect (outcome.merged[3 * at + channel] - level).abs() <= 12
    }
  }
}

// The most levels by which a picture differs from another, within some distance of a disc's center.
// That leaves out two pixels either side of its outline, where a twentieth of a pixel's shift makes
// 12 levels.
fn worst_near(frame: Frame, disc: Disc, distance: F64, picture: [u8], other: [u8]) -> Int {
  var worst = 0
  for at, level in picture {
    away = disc.distance(frame, at / 3)
    is_outline = (away - disc.radius).abs() * F64(frame.width) / 600.0 < 2.0
    if away <= distance and not is_outline { worst = max(worst, (Int(level) - other[at]).abs()) }
  }

  worst
}

// Two glints lie on either side of a tart's middle, and each is sharp in its own shot.
data Glaze {
  gray: Int where 20 <= it <= 200,
  glow: Int where 8 <= it <= 200,
  radius: Int where 2 <= it <= 6,
  blur: Int where 4 <= it <= 12,
  across: Int where 35 <= it <= 55,
  down: Int where -30 <= it <= 30,
}

fn Glaze.check(self) {
  glints = [-@across, @across][..].map(across => Disc {
    ..tart.glint(F64(@glow)),
    x: F64(300 + across),
    y: F64(200 + @down),
    radius: F64(@radius),
  })

  scene = Dinner { discs: [plate, Disc { ..tart, color: [@gray; 3] }] + glints }
  shots = scene.half_soft(small_view, 300, F64(@blur))
  outcome = outcome_of(small_view, shots)
  expect outcome.accepted() == [true, true]
  for index, glint in glints {
    expect worst_near(small_view, glint, F64(@radius + @blur + 4), outcome.merged, shots[index])
      <= 12
  }
}

test "any glint, and the food under its spread, look as in the shot where it's smallest" (
  glaze: Glaze,
) {
  set_time_limit(300s)
  glaze.check()
}

test "the faintest glint on pale food doesn't swell, nor a wide one near the tart's edge" {
  each(
    Glaze { gray: 185, glow: 8, radius: 2, blur: 4, across: 35, down: 0 },
    Glaze { gray: 20, glow: 27, radius: 4, blur: 12, across: 55, down: -27 },
  ).check()
}

test "two glints that would swap places upside down aren't taken for a turn" {
  Glaze { gray: 20, glow: 10, radius: 5, blur: 12, across: 36, down: 0 }.check()
}

test "a glint that just fills one of the cells doesn't swell" {
  Glaze { gray: 20, glow: 8, radius: 4, blur: 5, across: 48, down: 4 }.check()
}

test "a glint on a berry doesn't swell, on a white backdrop or at another exposure" {
  set_time_limit(120s)
  glints = five_berries().map(disc => disc.glint(64.0))
  scene = Dinner { backdrop: each(white, [25, 25, 28]), discs: five_berries() + glints }
  takes = [Take {}, Take { blur: 4.0, light: each(0.9, 1.0, 1.1) }]
  shots = takes.map(how => scene.photograph(view, how))
  outcome = outcome_of(view, shots)
  for glint in glints {
    expect worst_near(view, glint, 8.0, outcome.merged, shots[0]) <= 12
  }
}

test "a line of icing stays sharp, beside a glint that's sharp in the other shot" {
  set_time_limit(120s)
  (level, blur) = (each(240, 255), each(4.0, 8.0))
  icing =
    List.filled_by(100, at => Disc { x: 320.0, y: F64(150 + at), radius: 1.5, color: [level; 3] })
  glint = Disc { ..tart.glint(64.0), x: 285.0 }
  scene = Dinner { discs: [plate, tart, glint] + icing }
  outcome = outcome_of(view, scene.half_soft(view, 305, blur))
  sharp = scene.photograph(view)
  for disc in [glint, icing[10], icing[50], icing[90]] {
    expect worst_near(view, disc, 12.0, outcome.merged, sharp) <= 12
  }
}

type ModerateBlur = Int where 4 <= it <= 10

// Blur moves a white thing's light about, but adds none. A little more exposure does add some.
test "white things that are in focus aren't taken for glare" (seed: u16, blur: ModerateBlur) {
  set_time_limit(300s)
  var rng = random.new(seed), discs = [plate, tart][..].map(disc => Disc { ..disc, color: white })
  if rng.below(2) == 0 { discs[1] = tart }
  for _ in 0..30 {
    (x, y) = (240.0 + 120.0 * rng.float(), 140.0 + 120.0 * rng.float())
    color = if rng.below(3) == 0 { tart.color } else { white }
    discs.push(Disc { x, y, radius: 2.0 + 14.0 * rng.float(), color })
  }

  takes = [Take { light: 1.0 + 0.3 * rng.float() }, Take { blur: F64(blur) }]
  shots = takes.map(how => Dinner { discs }.photograph(small_view, how))
  for at, source in outcome_of(small_view, shots).sources {
    if tart.distance(small_view, at) < 70.0 {
      expect shots[source].chunk(at, 3) == shots[0].chunk(at, 3)
    }
  }
}

test "a plate that was turned, or that holds other food, is excluded" {
  set_time_limit(120s)
  food = each(
    dinners.turned(five_berries(), 30.0),
    dinners.turned(five_berries(), 180.0),
    dinners.berries_at([(300, 200), (300, 100), (370, 280)]),
  )

  (good, odd) = (good_pair(view), Dinner { discs: [plate] + food }.photograph(view))
  alone = outcome_of(view, good)
  for position in 0..3 {
    var shots = copy good
    shots.insert(position, odd)
    outcome = outcome_of(view, shots)
    expect outcome.accepted() == List.filled_by(3, index => index != position)
    expect alone.is_same_as(outcome, [0, 1, 2][..].filter(index => index != position))
  }
}

test "glossy berries that are blurred are all accepted" {
  set_time_limit(120s)
  scene = Dinner { discs: [plate] + five_berries() + five_berries().map(disc => disc.glint(64.0)) }
  shots = [0.0, 4.0, 8.0][..].map(blur => scene.photograph(view, Take { blur }))
  expect outcome_of(view, shots).accepted() == [true, true, true]
}

const fine = Take { fineness: 2 }

// A scene, and how the third of its shots is taken.
fn scene_and_turn(number: Int) -> (Dinner, Take) {
  match number {
    0 => (dinners.on_cloth(five_berries()), Take { ..fine, degrees: 2.0, blur: 2.0 })
    1 => (dinners.on_cloth(dinners.glazed_tart()), Take { ..fine, degrees: 1.0, blur: 2.0 })
    2 => (dinners.on_cloth(dinners.glazed_tart()), Take { ..fine, degrees: 2.0, blur: 2.0 })
    3 => (dinners.among_crumbs(dinners.glazed_tart()), Take { ..fine, degrees: 2.0, blur: 8.0 })
    else => (dinners.layer_cake(), Take { ..fine, degrees: 1.0, blur: 6.0 })
  }
}

test "among white checks, crumbs or cream a turned shot is placed, or excluded if it's far turned" {
  set_time_limit(300s)
  (scene, third) = scene_and_turn(each(0..5))
  good = [fine, Take { ..fine, blur: 4.0 }][..].map(how => scene.photograph(view, how))
  (alone, turned) =
    (outcome_of(view, good), scene.photograph(view, Take { ..third, degrees: 12.0 }))
  (near, straight) =
    (scene.photograph(view, third), scene.photograph(view, Take { ..third, degrees: 0.0 }))
  for position in 0..3 {
    var shots = copy good
    shots.insert(position, turned)
    outcome = outcome_of(view, shots)
    expect outcome.aligned.verdicts[position] is :excluded(_)
    expect alone.is_same_as(outcome, [0, 1, 2][..].filter(index => index != position))

    shots[position] = near
    placed = outcome_of(view, shots)
    expect placed.accepted() == [true, true, true]
    expect placed.places(position, third.camera(view), unmoved: Int(position == 0))

    shots[position] = straight
    expect outcome_of(view, shots).turns() == [0.0, 0.0, 0.0]
  }
}

test "of two shots of a layer cake, one that's turned by a degree is placed" {
  set_time_limit(120s)
  (cake, degrees) = (dinners.layer_cake(), each(0.0, 1.0))
  left = cake.half_soft(view, 350, 6.0, fine)[0]
  right = cake.half_soft(view, 350, 6.0, Take { ..fine, degrees })[1]
  camera = Take { degrees }.camera(view)
  expect outcome_of(view, [left, right]).places(1, camera)
  expect outcome_of(view, [right, left]).places(0, camera, unmoved: 1)
}

test "glossy berries on a dark table aren't taken for turned ones" {
  set_time_limit(120s)
  scene = Dinner { discs: dinners.glossy(five_berries(), 16.0) }
  shots = [0.0, 4.0, 6.0][..].map(blur => scene.photograph(view, Take { ..fine, blur }))
  expect outcome_of(view, shots).turns() == [0.0, 0.0, 0.0]
}

// The berries on the plate, on the dark table with its crumbs.
fn breakfast(how: Take) -> List<u8> {
  dinners.among_crumbs(five_berries()).photograph(view, Take { ..how, fineness: 2 })
}

const whole_view = Rectangle { left: 0, top: 0, width: 600, height: 400 }

test "the rectangle leaves out what a moved shot lacks" {
  set_time_limit(120s)
  aligned =
    outcome_of(view, [breakfast(Take {}), breakfast(Take { right: 10.0, down: 6.0 })]).aligned
  (left, top) = if aligned.reference == 0 { (0, 0) } else { (10, 6) }
  expect aligned.crop == Rectangle { left, top, width: 590, height: 394 }
}

test "copies of a shot, or a lone accepted one, give the whole frame" {
  set_time_limit(120s)
  shot = breakfast(Take {})
  expect outcome_of(view, [shot, shot, shot]).aligned.crop == whole_view
  expect outcome_of(view, [snow(view, 1), shot]).aligned.crop == whole_view
}

test "shots that drift until they share no pixel are merged, with no rectangle" {
  set_time_limit(120s)
  drifting = List.filled_by(14, index => photograph(shape, 1, Camera { shift_x: 8.0 * F64(index) }))
  outcome = outcome_of(shape, drifting)
  expect not outcome.accepted().has(false) and outcome.aligned.crop is none
}

fn Outcome.is_cropped_near(self, wanted: Rectangle, tolerance: Int = 2) -> Bool {
  found = @aligned.crop else return false
  [
    found.left - wanted.left,
    found.top - wanted.top,
    found.width - wanted.width,
    found.height - wanted.height,
  ].all(off => off.abs() <= tolerance)
}

// Leaves out a border of 20 pixels.
fn inner_part(picture: [u8]) -> List<u8> {
  picture.chunks(3 * 600).list()[20..380].flat_map(row => copy row[3 * 20..3 * 580])
}

fn sharp_in_thirds(takes: [Take]) -> List<List<u8>> {
  List.filled_by(3, index => {
    (sharp, soft) = (breakfast(takes[index]), breakfast(Take { ..takes[index], blur: 4.0 }))
    List.filled_by(soft.size, at => if at / 3 % 600 / 200 == index { sharp[at] } else { soft[at] })
  })
}

test "three shots by hand, each sharp in its own third, give a sharp picture" {
  set_time_limit(120s)
  takes = [-2.0, 0.0, 2.0][..].map(degrees => Take { degrees })
  outcome = outcome_of(view, sharp_in_thirds(takes))
  expect outcome.places_all(takes)

  sharp = breakfast(takes[outcome.aligned.reference])
  expect difference(inner_part(outcome.merged), inner_part(sharp)) < 6.0
}

test "a fifth of a degree is corrected" {
  set_time_limit(120s)
  takes = [Take {}, Take { degrees: 0.2, blur: 2.0 }]
  outcome = outcome_of(view, takes.map(how => breakfast(how)))
  expect outcome.places_all(takes)
  (first, second) = (outcome.turns()[0], outcome.turns()[1])
  expect if outcome.aligned.reference == 0 {
    first == 0.0 and second.is_near(0.2, 0.05)
  } else {
    second == 0.0 and first.is_near(-0.2, 0.05)
  }
}

test "blur isn't a turn" {
  set_time_limit(120s)
  shots = [0.0, 4.0, 8.0][..].map(blur => breakfast(Take { blur }))
  expect outcome_of(view, shots).turns() == [0.0, 0.0, 0.0]
}

test "a round tart on a round plate has a turn of exactly 0" {
  set_time_limit(120s)
  scene = Dinner { discs: [plate] + each([tart][..], dinners.glazed_tart()[..]) }
  takes = [
    fine,
    Take { ..fine, degrees: each(0.0, 2.0), blur: each(0.0, 4.0), right: 7.3, scale: 0.99 },
  ]
  expect outcome_of(view, takes.map(how => scene.photograph(view, how))).turns() == [0.0, 0.0]
}

// The most pixels that any rectangle has, of those that some shots all cover.
fn most_covered(placements: [Placement]) -> Int {
  var heights = List.filled(600, 0), most = 0
  for y in 0..400 {
    for x, edit height in heights {
      is_in_all = placements.all(placement => is_covered(view, placement, x, y))
      height = if is_in_all { height + 1 } else { 0 }
    }

    for left in 0..600 {
      var height = 400
      for right in left..600 {
        height = min(height, heights[right])
        most = max(most, height * (right + 1 - left))
      }
    }
  }

  most
}

test "a turn of three degrees is corrected, along with a move and a change of scale" {
  set_time_limit(120s)
  takes = [Take { blur: 2.0 }, Take { degrees: 3.0, scale: 0.95, right: 30.0, down: -20.0 }]
  outcome = outcome_of(view, takes.map(how => breakfast(how)))
  expect outcome.aligned.reference == 0 and outcome.places_all(takes)

  :accepted(found) = outcome.aligned.verdicts[1] else panic("the shot was excluded")
  expect found.turn.is_near(3.0, 0.05) and found.scale.is_near(0.95, 0.001)
  expect found.shift_x.is_near(55.3, 0.5) and found.shift_y.is_near(-24.7, 0.5)
  expect outcome.is_cropped_near(Rectangle { left: 0, top: 26, width: 576, height: 374 })

  part = try outcome.aligned.crop
  expect part.width * part.height == most_covered([found])
}

test "a stray changes neither the picture nor the rectangle of a turned pair" {
  set_time_limit(300s)
  takes = [Take {}, Take { degrees: 2.0, blur: 4.0 }]
  good = takes.map(how => breakfast(how))
  alone = outcome_of(view, good)
  expect alone.places_all(takes)
  expect alone.is_cropped_near(Rectangle { left: 6, top: 10, width: 588, height: 380 })

  (degrees, spin) = each((30.0, 0.0), (180.0, 0.0), (1.0, 30.0))
  stray = dinners.among_crumbs(dinners.turned(five_berries(), spin))
    .photograph(view, Take { ..fine, degrees })
  for position in 0..3 {
    var shots = copy good
    shots.insert(position, stray)
    outcome = outcome_of(view, shots)
    expect outcome.accepted() == List.filled_by(3, index => index != position)
    expect alone.is_same_as(outcome, [0, 1, 2][..].filter(index => index != position))
  }
}

test "a glint doesn't swell in a turned stack" {
  set_time_limit(120s)
  (scene, blur) = (dinners.among_crumbs(dinners.glazed_tart()), each(0.0, 8.0))
  takes = [Take { ..fine, blur }, Take { ..fine, degrees: 2.0, blur: 8.0 - blur }]
  outcome = outcome_of(view, takes.map(how => scene.photograph(view, how)))
  expect outcome.accepted() == [true, true]

  glint = dinners.turned(dinners.glazed_tart(), takes[outcome.aligned.reference].degrees)[1]
  for at in 0..view.area() {
    if not (6.0 <= glint.distance(view, at) <= 40.0) { continue }
    for channel, level in tart.color {
      expect (outcome.merged[3 * at + channel] - level).abs() <= 12
    }
  }
}

test "a turned shot on a cloth isn't a whole check off" {
  set_time_limit(120s)
  takes = [fine, Take { ..fine, degrees: 2.0, right: 45.0, blur: 2.0 }]
  shots = takes.map(how => dinners.on_cloth(five_berries()).photograph(view, how))
  expect outcome_of(view, shots).places_all(takes)
}

test "shots that drift through a wide angle are all placed, and one with a spun plate isn't" {
  set_time_limit(300s)
  scene = each(dinners.among_crumbs(five_berries()), dinners.on_cloth(five_berries()))
  takes =
    [4, 0, 7, 2, 5, 1, 6, 3][..].map(step => Take { degrees: 2.9 * F64(step), blur: F64(step % 3) })
  var shots = takes.map(how => scene.photograph(small_view, how))
  expect outcome_of(small_view, shots).places_all(takes)

  var spun = copy scene
  spun.discs = scene.discs[..scene.discs.size - 5] + dinners.turned(five_berries(), -20.0)
  shots.push(spun.photograph(small_view, Take { degrees: 22.0 }))
  expect outcome_of(small_view, shots).accepted() == List.filled_by(9, index => index < 8)
}

test "an index that isn't in the stack is refused, unless the call would be anyway" {
  named = each(3, 65_536, -1, Int.max_value(), Int.min_value())
  expect outcome_of(shape, trio(), named: named) fails :no_such_shot(index) and index == named
  expect outcome_of(shape, [], named: named) fails :unmergeable(:no_shots)
  expect outcome_of(thumbnail, trio(), named: named) fails :unmergeable(:wrong_shot_size(0))
}

test "identical frames give that frame back, all from the named one" {
  (shot, named) = (snow(shape, 1), each(0..3))
  outcome = outcome_of(shape, [shot, shot, shot], named: named)
  expect outcome.merged == shot and outcome.sources.all(source => source == named)
}

test "the named shot wins its ties with a copy" {
  (named, twin) = each((0, 3), (3, 0))
  outcome = outcome_of(shape, trio() + [trio()[0]], named: named)
  expect outcome.sources[32 * 96 + 76] == named and not outcome.sources.has(u16(twin))
  expect outcome.sources[32 * 96 + 20] == 2
}

test "neither reversing nor a stray changes a picture that's framed like a named shot" {
  (good, named) = (series(4), each(0..4))
  outcome = outcome_of(shape, good, named: named)
  expect outcome.is_same_as(outcome_of(shape, good.reversed(), named: 3 - named), [3, 2, 1, 0])

  with_stray = [each(Stray.black, Stray.other_scene).draw()] + good
  expect outcome.is_same_as(outcome_of(shape, with_stray, named: named + 1), [1, 2, 3, 4])
}

test "in odd stacks, naming a shot changes the framing or nothing, and never who's accepted" (
  width: OddSide,
  height: OddSide,
  odd_shots: OddStack,
  position: u8,
) {
  set_time_limit(120s)
  frame = Frame { width, height }
  (shots, named) = (odd_shots.map(shot => shot.draw(frame)), Int(position) % odd_shots.size)
  (unnamed, outcome) = (outcome_of(frame, shots), outcome_of(frame, shots, named: named))
  expect outcome.accepted() == unnamed.accepted()
  if unnamed.accepted()[named] and named != unnamed.aligned.reference {
    expect outcome.aligned.reference == named
  } else {
    expect outcome == unnamed
  }
}

test "the level one of three shots by hand gives a level picture" {
  set_time_limit(120s)
  takes = [-2.0, 0.0, 2.0][..].map(degrees => Take { degrees })
  outcome = outcome_of(view, sharp_in_thirds(takes), named: 1)
  expect outcome.aligned.reference == 1 and outcome.places_all(takes)
  expect outcome.placements()[1] == Placement { scale: 1.0, shift_x: 0.0, shift_y: 0.0, turn: 0.0 }
  expect outcome.turns()[0].is_near(-2.0, 0.05) and outcome.turns()[2].is_near(2.0, 0.05)
  expect outcome.is_cropped_near(Rectangle { left: 6, top: 10, width: 588, height: 380 }, 3)
  expect difference(inner_part(outcome.merged), inner_part(breakfast(Take {}))) < 6.0
}

const wide_and_tight: List<Take> = [Take { blur: 4.0 }, Take { scale: 1.05 }]

test "a soft, wide shot frames the picture, and supplies the border that the sharp one lacks" {
  set_time_limit(120s)
  outcome = outcome_of(view, wide_and_tight.map(how => breakfast(how)), named: 0)
  expect outcome.aligned.reference == 0 and outcome.places_all(wide_and_tight)

  Placement { scale, shift_x, shift_y, .. } = outcome.placements()[1]
  expect scale.is_near(1.05, 0.002) and shift_x.is_near(-15.0, 0.5) and shift_y.is_near(-10.0, 0.5)
  expect outcome.is_cropped_near(Rectangle { left: 14, top: 10, width: 572, height: 380 })

  Rectangle { left, top, width, height } = try outcome.aligned.crop
  food = five_berries()
  for at, source in outcome.sources {
    is_inside = left <= at % 600 < left + width and top <= at / 600 < top + height
    if not is_inside { expect source == 0 }
    if food.any(disc => disc.distance(view, at).is_near(disc.radius, 2.0)) { expect source == 1 }
  }
}

test "naming the shot that would have framed the picture changes nothing" {
  set_time_limit(120s)
  shots = wide_and_tight.map(how => breakfast(how))
  unnamed = outcome_of(view, shots)
  expect unnamed.aligned.reference == 1 and unnamed.aligned.crop == whole_view
  expect outcome_of(view, shots, named: 1) == unnamed
}

test "naming a third of two shots is refused, but a short shot comes first" {
  var shots = wide_and_tight.map(how => breakfast(how))
  expect outcome_of(view, shots, named: 2) fails :no_such_shot(2)
  _ = shots[1].pop()
  expect outcome_of(view, shots, named: 2) fails :unmergeable(:wrong_shot_size(1))
}

test "the end of a stack that drifts through ten degrees frames the picture" {
  set_time_limit(120s)
  takes = [-5.0, -2.5, 0.0, 2.5, 5.0][..].map(degrees => Take { degrees })
  shots = takes.map(how => breakfast(how))
  outcome = outcome_of(view, shots, named: 0)
  expect outcome.aligned.reference == 0 and outcome.places_all(takes)
  for index, turn in outcome.turns() { expect turn.is_near(2.5 * F64(index), 0.05) }
  expect outcome.is_cropped_near(Rectangle { left: 22, top: 46, width: 556, height: 308 }, 3)

  part = try outcome.aligned.crop
  expect part.width * part.height == most_covered(outcome.placements())
  expect outcome.is_same_as(outcome_of(view, shots.reversed(), named: 4), [4, 3, 2, 1, 0])
}

test "a named shot's own glare doesn't swell a glint" {
  set_time_limit(120s)
  scene = dinners.among_crumbs(dinners.glazed_tart())
  takes = [Take { ..fine, blur: 8.0 }, Take { ..fine, degrees: each(0.0, 2.0), scale: 1.05 }]
  outcome = outcome_of(view, takes.map(how => scene.photograph(view, how)), named: 0)
  expect outcome.aligned.reference == 0 and outcome.accepted() == [true, true]

  glint = dinners.glazed_tart()[1]
  expect worst_near(view, glint, 40.0, outcome.merged, scene.photograph(view, fine)) <= 12
}

test "a named shot whose flash didn't fire doesn't turn a white backdrop gray" {
  scene = Backdrop { color: [250, 250, 250], has_plate: true }.photograph(thumbnail)
  shots = List.filled_by(each(2, 4), index => {
    developed(scene, Camera { exposure: if index == 0 { 0.35 } else { 1.05 }, noise: 2.0 }, index)
  })

  outcome = outcome_of(thumbnail, shots, named: 0)
  expect outcome.aligned.reference == 0 and backdrop_level(outcome.merged) > 254.0
}

test "a named shot frames the picture even if others drifted right out of it" {
  set_time_limit(120s)
  drifting = List.filled_by(14, index => photograph(shape, 1, Camera { shift_x: 8.0 * F64(index) }))
  named = each(0, 13)
  outcome = outcome_of(shape, drifting, named: named)
  expect outcome.aligned.reference == named and outcome.aligned.crop is none
  expect difference(outcome.merged, drifting[named]) < 1.5
}

test "tomatoes that are as bright as their leaves are placed, and come out sharp" {
  set_time_limit(120s)
  (scene, blur) = (dinners.tomatoes_on_leaves(), each(2.0, 4.0, 8.0))
  sharp = scene.photograph(view, fine)
  whole: List<List<u8>> = [sharp, scene.photograph(view, Take { ..fine, blur })]
  for shots in [whole, scene.half_soft(view, 300, blur, fine)] {
    outcome = outcome_of(view, shots, named: 0)
    expect outcome.places(1, still)
    expect difference(outcome.merged, sharp) < 1.5
  }
}

type Level = Int where 20 <= it <= 240

// Two colors that are at least 60 levels apart in red. The second is given the green that makes it
// as bright as the first, in levels or in light, or as near to that as it can be. Then it's made
// `lighter` by some levels.
data Pairing {
  red: Level,
  green: Level,
  blue: Level,
  other_red: Level,
  other_blue: Level,
  tone: Blur,
  lighter: Int where -20 <= it <= 20,
} where (red - other_red).abs() >= 60

fn Pairing.colors(self) -> [[Int; 3]; 2] {
  amounts = [@red, @green, @blue, @other_red, @other_blue].map(level => F64(level).pow(@tone.power))
  green = amounts[1] + 0.5 * (amounts[0] - amounts[3] + amounts[2] - amounts[4])
  level = max(green, 0.0).pow(1.0 / @tone.power).round().to_int_clamped() + @lighter
  [[@red, @green, @blue], [@other_red, level.clamp(0, 240), @other_blue]]
}

type LensBlur = Int where 2 <= it <= 8

test "in any two colors, food that fills the frame is placed and comes out sharp" (
  pairing: Pairing,
  blur: LensBlur,
  is_half_soft: Bool,
) {
  set_time_limit(300s)
  scene = dinners.tomatoes_on_leaves(pairing.colors()[0], pairing.colors()[1])
  sharp = scene.photograph(small_view)
  shots: List<List<u8>> = if is_half_soft {
    scene.half_soft(small_view, 300, F64(blur))
  } else {
    [sharp, scene.photograph(small_view, Take { blur: F64(blur) })]
  }

  outcome = outcome_of(small_view, shots, named: 0)
  expect outcome.places_all([Take {}, Take {}])
  expect difference(outcome.merged, sharp) < 1.5
}

// The plate's rim is enough to align by, so this is only about which shot is chosen.
test "berries of any color on a plate of any other come from the sharp shot" (
  pairing: Pairing,
  blur: LensBlur,
) {
  set_time_limit(300s)
  [color, under] = pairing.colors()
  food = five_berries().map(disc => Disc { ..disc, color })
  scene = Dinner { discs: [plate, Disc { ..plate, radius: 135.0, color: under }] + food }
  shots = [Take {}, Take { blur: F64(blur) }][..].map(how => scene.photograph(small_view, how))
  outcome = outcome_of(small_view, shots, named: 0)
  expect outcome.accepted() == [true, true]
  for at, source in outcome.sources {
    if source != 0 {
      expect food.all(disc => disc.distance(small_view, at) > disc.radius + 4.0)
    }
  }
}

fn soup_turned_by(top: Tabletop, degrees: F64) -> Outcome {
  shots = [fine, Take { ..fine, degrees }][..].map(how => top.with_soup().photograph(view, how))
  outcome_of(view, shots, named: 0)
}

test "a bowl of soup that's turned by up to three degrees is straightened" {
  set_time_limit(120s)
  (top, degrees) = each(
    (Tabletop.plain, 1.0),
    (Tabletop.plain, 2.0),
    (Tabletop.plain, 3.0),
    (Tabletop.wood, 1.5),
    (Tabletop.wood, 2.0),
    (Tabletop.wood, 2.5),
    (Tabletop.wood, 3.0),
  )

  expect soup_turned_by(top, degrees).places(1, Take { degrees }.camera(view))
}

test "a bowl of soup that's turned further is straightened or excluded" {
  set_time_limit(120s)
  (top, degrees) = (each(Tabletop.all), each(5.0, 10.0, 20.0, 45.0, 90.0))
  outcome = soup_turned_by(top, degrees)
  expect outcome.places(1, Take { degrees }.camera(view)) or outcome.accepted().has(false)
}

test "a turned bowl of soup is straightened between shots with opposite focus" {
  set_time_limit(120s)
  (scene, turned) = (Tabletop.plain.with_soup(), Take { ..fine, degrees: 3.0 })
  shots = [scene.half_soft(view, 300, 3.0, fine)[0], scene.half_soft(view, 300, 3.0, turned)[1]]
  expect outcome_of(view, shots, named: 0).places_all([fine, turned], 2.0)
}

test "a blurred bowl of soup isn't taken for a turned one" {
  set_time_limit(120s)
  takes = [0.0, 4.0, 8.0][..].map(blur => Take { ..fine, blur })
  outcome =
    outcome_of(view, takes.map(how => Tabletop.plain.with_soup().photograph(view, how)), named: 0)
  expect outcome.places_all(takes) and outcome.turns() == [0.0, 0.0, 0.0]
}

test "blur on a burnt-out backdrop isn't taken for a change of scale, and doesn't hide one" {
  set_time_limit(120s)
  scene = dinners.tart_on_white(each(350, 300))
  (how, tolerance) = each(
    (Take { ..fine, blur: 4.0 }, 1.0),
    (Take { ..fine, blur: 8.0 }, 2.0),
    (Take { ..fine, blur: 4.0, scale: 0.97 }, 1.0),
  )

  shots = [scene.photograph(view, fine), scene.photograph(view, how)]
  expect outcome_of(view, shots, named: 0).places_all([fine, how], tolerance)
}

test "a burnt-out backdrop doesn't squash a tart that's sharp from back to front by turns" {
  set_time_limit(120s)
  takes = [100.0, 200.0, 300.0][..].map(sharp_row => Take { ..fine, sharp_row })
  shots = takes.map(how => dinners.tart_on_white(350).photograph(view, how))
  expect outcome_of(view, shots, named: 0).places_all(takes)
}

test "a cake that's turned by ten degrees is excluded for its turn" {
  set_time_limit(120s)
  cake = Slab { left: 200.0, top: 130.0, right: 400.0, bottom: 270.0, color: [230, 200, 140] }
  takes = [fine, Take { ..fine, blur: 2.0 }, Take { ..fine, degrees: 10.0 }]
  outcome =
    outcome_of(view, takes.map(how => Dinner { slabs: [cake], discs: [] }.photograph(view, how)))
  expect outcome.accepted() == [true, true, false]
  expect outcome.aligned.verdicts[2] == :excluded(:turned)
}

test "all of a burnt-out plate's rim comes from the sharp shot" {
  set_time_limit(120s)
  scene = Dinner { discs: dinners.crumbs() + [Disc { ..plate, color: [350; 3] }] + five_berries() }
  shots = [0.0, each(3.0, 4.0, 5.0)][..].map(blur => scene.photograph(view, Take { ..fine, blur }))
  outcome = outcome_of(view, shots, named: 0)
  expect outcome.accepted() == [true, true]
  for at, level in outcome.merged { expect (Int(level) - shots[0][at]).abs() <= 2 }
}

test "a turned bowl with small peas is straightened on coarse wood" {
  set_time_limit(120s)
  peas = dinners.twenty_peas().map(pea => Disc { ..pea, radius: 5.0 })
  scene = Dinner {
    ..Tabletop.wood.with_soup(peas),
    mottle: Mottle { depth: 0.3, width: 32.0, height: 4.0 },
  }

  takes = [fine, Take { ..fine, degrees: each(1.5, 2.0, 2.5, 3.0) }]
  expect outcome_of(view, takes.map(how => scene.photograph(view, how))).places_all(takes)
}
