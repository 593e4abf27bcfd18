// How two aligned shots look in a coarse grid of cells, apart from their exposure.

import ./cells { Cells }
import ./crop
import ./exposure
import ./frame { Frame, Side }
import ./placement { Placement, unmoved }
import ./pyramid
import ./resampler { Resampler }
import ./tones { Bands }

// A frame has about this many cells, so a berry is a few across on any camera.
const cell_count = 9600.0

// A shot's pixels, and its bands of light.
pub data Shot { frame: Frame, pixels: [u8], bands: Bands }

// `light` is a share of the light in the cell's surroundings, and `blurs` has the same at ever more
// blur. `slopes` are in the same shares.
pub type Look {
  pub readonly shape: Frame,
  pub readonly light: List<F32>,
  pub readonly blurs: List<List<F32>>,
  pub readonly slopes: List<Slope>,
  sampler: Sampler,
}

// The looks cover just what's in both shots. They're none if that's less than a cell.
pub fn of_pair(picture: Shot, shot: Shot, placement: Placement) -> [Look; 2]? {
  frame = picture.frame
  side = max((F64(frame.area()) / cell_count).sqrt(), 1.0)
  (shape, to_picture) = try shared_cells(frame, placement, side)
  (ours, theirs) =
    (Sampler(picture, shape, to_picture), Sampler(shot, shape, to_picture.then(placement)))
  (our_light, their_light) = (ours.light(), theirs.light())

  // What the brighter shot has lost to white is taken from the other too.
  gain = exposure.gain(shape, our_light, their_light)
  [
    Look(ours, our_light.map(light => min(light * max(gain, 1.0), 255.0))),
    Look(theirs, their_light.map(light => min(light / min(gain, 1.0), 255.0))),
  ]
}

// A grid of cells that both shots have, and the placement that leads from it into the picture.
fn shared_cells(frame: Frame, placement: Placement, side: F64) -> (Frame, Placement)? {
  if placement.is_turned() {
    to_picture = Placement { ..unmoved, scale: side }
    across = try Side.of((F64(frame.width) / side).to_int_clamped())
    down = try Side.of((F64(frame.height) / side).to_int_clamped())
    part = try crop.largest(Frame { width: across, height: down }, frame, [
      :accepted(to_picture.then(placement)),
    ])
    corner = Placement { ..unmoved, shift_x: F64(part.left), shift_y: F64(part.top) }
    return (Frame { width: part.width, height: part.height }, corner.then(to_picture))
  }

  (left, width) = overlap(frame.width, placement.scale, placement.shift_x, side)
  (top, height) = overlap(frame.height, placement.scale, placement.shift_y, side)
  if width == 0 or height == 0 { return none }
  (Frame { width, height }, Placement { scale: side, shift_x: left, shift_y: top })
}

// Where an unturned shot begins to cover one side of the picture, and for how many whole cells.
fn overlap(length: Int, scale: F64, shift: F64, side: F64) -> (F64, Int) {
  (start, end) = (max(-shift / scale, 0.0), min((F64(length) - shift) / scale, F64(length)))
  (start, ((end - start) / side).to_int_clamped(0, length))
}

// Each blur is twice as wide as the last, and the widest is the cell's surroundings.
const blur_count = 4

// This share of the mean is added to the surroundings, so that grain in a shadow stays small.
const least_surroundings: F32 = 0.1

fn Look.new(take sampler: Sampler, take light: List<F32>) -> Look {
  shape = sampler.shape
  floor = least_surroundings * light.sum() / F32(light.size) + F32.epsilon()
  var planes = List.filled_by(blur_count + 1, times => blurred(shape, light, times))
  surroundings = planes[blur_count].map(value => value + floor)
  slopes = List.filled_by(shape.area(), at => Slope(shape, light, at, surroundings[at]))
  for edit plane in planes {
    for at, edit value in plane { value = (value + floor) / surroundings[at] }
  }

  shares = planes.remove(0)
  Look { shape, light: shares, blurs: planes, slopes, sampler }
}

// Halves a plane a number of times, and doubles it again.
fn blurred(shape: Frame, plane: [F32], times: Int) -> List<F32> {
  if times == 0 { return copy plane }

  var half = List.filled(shape.halved().area(), F32(0)), whole = List.filled(shape.area(), F32(0))
  pyramid.halve_plane(shape, plane, edit half)
  pyramid.add_doubled(shape, blurred(shape.halved(), half, times - 1), 1.0, edit whole)
  whole
}

// How much the light changes from one cell to the next.
pub data Slope { across: F32, down: F32, size: F32 }

pub fn Slope.new(shape: Frame, plane: [F32], at: Int, unit: F32 = 1.0) -> Slope {
  (x, y, width) = (at % shape.width, at / shape.width, shape.width)
  (left, right) = (plane[y * width + max(x - 1, 0)], plane[y * width + min(x + 1, width - 1)])
  (above, below) =
    (plane[max(y - 1, 0) * width + x], plane[min(y + 1, shape.height - 1) * width + x])
  (across, down) = (0.5 * (right - left) / unit, 0.5 * (below - above) / unit)
  Slope { across, down, size: (across * across + down * down).sqrt() }
}

// The share of each cell that's burnt out. It takes a pass over the whole shot.
pub fn Look.burnt(self) -> List<F32> { @sampler.burnt() }

// Reads the cells from the coarsest of a shot's bands that's finer than they are.
type Sampler { shot: Shot, shape: Frame, resampler: Resampler, cell_side: Int }

fn Sampler.new(shot: Shot, shape: Frame, placement: Placement) -> Sampler {
  var bands = shot.bands, cell_side = 1
  while F64(2 * cell_side) <= placement.scale and not pyramid.is_top(bands.frame) {
    (bands, cell_side) = (bands.coarser(), 2 * cell_side)
  }

  resampler = Resampler(bands.frame, placement.into_cells(cell_side), shape.width)
  Sampler { shot: Shot { ..shot, bands }, shape, resampler, cell_side }
}

fn Sampler.light(self) -> List<F32> {
  var planes = copy @shot.bands.planes
  pyramid.collapse(@shot.bands.frame, edit planes)
  @resampler.plane(planes, @shape)
}

fn Sampler.burnt(self) -> List<F32> {
  cells = Cells { frame: @shot.frame, side: @cell_side }
  @resampler.plane(cells.burnt(@shot.pixels, unmoved), @shape)
}
