// Photographs scenes that are made of discs, slabs and checks, through a lens. Light is blurred
// before it's clipped to white, so a glint spreads as it does in a camera. The scene is 600 by 400,
// and a smaller frame shows the same view with larger pixels.

import ./frame { Frame }
import ./lenses { developed, is_within }
import ./scenes { Camera }

// Crumb, or the grain of wood. It multiplies a color by a factor that's within half its depth of 1,
// and changes from each small rectangle to the next.
pub data Mottle { depth: F64, width: F64 = 4.0, height: F64 = 4.0 }

fn Mottle.factor(self, x: F64, y: F64) -> F64 {
  (i, j) = ((x / @width).floor().to_int_clamped(), (y / @height).floor().to_int_clamped())
  1.0 + @depth * (F64((7 * i * i + 13 * j * j * j + 5 * i * j).floor_mod(101)) / 100.0 - 0.5)
}

// `glow` multiplies the color's light.
pub data Disc {
  x: F64,
  y: F64,
  radius: F64,
  color: [Int; 3],
  glow: F64 = 1.0,
  mottle: Mottle? = none,
}

// From the disc's center to a pixel's, in the scene's pixels.
pub fn Disc.distance(self, frame: Frame, at: Int) -> F64 {
  points = 600.0 / F64(frame.width)
  (x, y) = (F64(at % frame.width) + 0.5, F64(at / frame.width) + 0.5)
  (points * x - @x).hypot(points * y - @y)
}

pub const white = [255, 255, 255]
pub const plate = Disc { x: 300.0, y: 200.0, radius: 150.0, color: [235, 235, 230] }
pub const tart = Disc { ..plate, radius: 90.0, color: [60, 35, 25] }

// A glint at the disc's center, with this many times the light of white.
pub fn Disc.glint(self, glow: F64) -> Disc { Disc { ..self, radius: 2.0, color: white, glow } }

pub fn berries_at(places: [(Int, Int)]) -> List<Disc> {
  places.map(((x, y)) => Disc { x: F64(x), y: F64(y), radius: 12.0, color: [180, 25, 35] })
}

pub fn five_berries() -> List<Disc> {
  berries_at([(250, 150), (340, 130), (380, 210), (290, 280), (220, 230)])
}

pub fn moved(discs: [Disc], right: F64, down: F64) -> List<Disc> {
  discs.map(disc => Disc { ..disc, x: disc.x + right, y: disc.y + down })
}

// About the plate's center.
pub fn turned(discs: [Disc], degrees: F64) -> List<Disc> {
  (sine, cosine) = (degrees.to_radians().sin(), degrees.to_radians().cos())
  discs.map(disc => {
    (x, y) = (disc.x - plate.x, disc.y - plate.y)
    Disc { ..disc, x: plate.x + cosine * x - sine * y, y: plate.y + sine * x + cosine * y }
  })
}

pub data Slab { left: F64, top: F64, right: F64, bottom: F64, color: [Int; 3] }

// With a `square`, the backdrop alternates with white checks of that size. The slabs lie on it and
// the discs on them, each on top of those before it.
pub data Dinner {
  backdrop: [Int; 3] = [25, 25, 28],
  mottle: Mottle? = none,
  square: F64? = none,
  slabs: List<Slab> = [],
  discs: List<Disc>,
}

pub fn on_cloth(food: [Disc], square: F64 = 40.0) -> Dinner {
  Dinner { backdrop: [200, 60, 60], square, discs: [plate] + food }
}

const golden = [200, 160, 90]

pub fn crumbs(color: [Int; 3] = golden) -> List<Disc> {
  List.filled_by(300, index => {
    k = index + 1
    Disc { x: F64(7 * k * k % 601), y: F64(k * k * k % 401), radius: 3.0, color }
  })
}

pub fn among_crumbs(food: [Disc], color: [Int; 3] = golden) -> Dinner {
  Dinner { discs: crumbs(color) + [plate] + food }
}

pub fn glazed_tart() -> List<Disc> { [tart, Disc { ..tart.glint(64.0), x: 330.0 }] }

// Its discs are three berries beside it.
pub fn layer_cake(cream: [Int; 3] = [242, 230, 200]) -> Dinner {
  cake = Slab { left: 170.0, top: 130.0, right: 330.0, bottom: 300.0, color: [185, 130, 55] }
  layers =
    [160.0, 210.0, 260.0][..].map(top => Slab { ..cake, top, bottom: top + 12.0, color: cream })
  berries = berries_at([(380, 200), (420, 170), (440, 215)])
  Dinner { slabs: [cake] + layers, discs: berries.map(berry => Disc { ..berry, radius: 18.0 }) }
}

// As they're given, the two colors are just as bright.
pub fn tomatoes_on_leaves(
  color: [Int; 3] = [200, 40, 30],
  leaves: [Int; 3] = [50, 110, 40],
) -> Dinner {
  mottle = Mottle { depth: 0.1 }
  discs = List.filled_by(20, index => {
    k = index + 1
    Disc { x: F64(7 * k * k * k % 601), y: F64(37 * k * k % 401), radius: 30.0, color, mottle }
  })

  Dinner { backdrop: leaves, mottle, discs }
}

pub fn twenty_peas() -> List<Disc> {
  List.filled_by(20, index => {
    k = index + 1
    (x, y) = (F64(200 + 7 * k * k % 201), F64(100 + k * k * k % 201))
    Disc { x, y, radius: 8.0, color: [50, 110, 40] }
  })
}

pub type Tabletop = plain | wood

pub fn Tabletop.with_soup(
  self,
  peas: [Disc] = twenty_peas(),
  soup: [Int; 3] = [225, 120, 40],
) -> Dinner {
  bowl: List<Disc> = [Disc { ..plate, radius: 165.0 }, Disc { ..plate, radius: 140.0, color: soup }]
  match self {
    :plain => Dinner { backdrop: [90, 90, 95], discs: bowl + peas }
    :wood => Dinner {
      backdrop: [140, 100, 65],
      mottle: Mottle { depth: 0.3, width: 16.0, height: 2.0 },
      discs: bowl + peas,
    }
  }
}

// A backdrop of over 255 is brighter than white.
pub fn tart_on_white(level: Int, food: [Disc] = five_berries()) -> Dinner {
  crumbly = Disc { ..plate, radius: 120.0, color: [200, 150, 90], mottle: Mottle { depth: 0.4 } }
  Dinner { backdrop: [level; 3], discs: [crumbly] + food }
}

// Each berry with a glint that's this far left of its center, and as far above.
pub fn glossy(berries: [Disc], glow: F64, offset: F64 = 4.0) -> List<Disc> {
  berries + moved(berries.map(berry => berry.glint(glow)), -offset, -offset)
}

// The blur is a disc's radius, in the scene's pixels. `light` is a share of the scene's, and the
// grain is in levels. Each seed is another grain. The whole scene is turned by `degrees` and scaled
// about its center, and then moved. Each of its pixels is `fineness` points across. With a
// `sharp_row`, the blur grows by a 25th of the distance from that, in halves of a pixel.
pub data Take {
  blur: F64 = 0.0,
  light: F64 = 1.0,
  grain: Int = 0,
  seed: Int = 0,
  degrees: F64 = 0.0,
  scale: F64 = 1.0,
  right: F64 = 0.0,
  down: F64 = 0.0,
  fineness: Int = 1,
  sharp_row: F64? = none,
}

// Where the scene's discs are in the shot.
fn Take.shows(self, discs: [Disc]) -> List<Disc> {
  turned(discs, @degrees).map(disc => Disc {
    ..disc,
    x: disc.x + (@scale - 1.0) * (disc.x - plate.x) + @right,
    y: disc.y + (@scale - 1.0) * (disc.y - plate.y) + @down,
    radius: @scale * disc.radius,
  })
}

// Which of the scene's points one of the shot's is. `turn` is the sine and cosine of the degrees.
fn Take.sees(self, point: Int, turn: (F64, F64)) -> (F64, F64) {
  ((sine, cosine), width) = (turn, 600 * @fineness)
  right = ((F64(point % width) + 0.5) / F64(@fineness) - plate.x - @right) / @scale
  down = ((F64(point / width) + 0.5) / F64(@fineness) - plate.y - @down) / @scale
  (plate.x + cosine * right + sine * down, plate.y - sine * right + cosine * down)
}

fn Take.sine_and_cosine(self) -> (F64, F64) {
  (@degrees.to_radians().sin(), @degrees.to_radians().cos())
}

// A camera that's held in the same way, for a frame of any size.
pub fn Take.camera(self, frame: Frame) -> Camera {
  (angle, unit) = (@degrees.to_radians(), F64(frame.width) / 600.0)
  Camera {
    zoom: @scale / angle.cos(),
    turn_tangent: angle.tan(),
    shift_x: unit * @right,
    shift_y: unit * @down,
  }
}

pub fn Dinner.photograph(self, frame: Frame, how: Take = Take {}) -> List<u8> {
  unit = F64(frame.width) / 600.0
  radii = List.filled_by(frame.height, y => {
    away = how.sharp_row.map(row => (F64(y) / unit - row).abs()) else 0.0
    unit * (how.blur + (away / 12.5).round() / 2.0)
  })

  seen = blurred(frame, @light(frame, how), radii)
  levels = seen.map(light => u8((how.light * light).pow(1.0 / 2.2).round().to_int_clamped(0, 255)))
  developed(levels, Camera { noise: F64(how.grain) }, how.seed)
}

// A pixel is the average of the scene's points that it covers.
fn Dinner.light(self, frame: Frame, how: Take) -> List<F64> {
  var colors: List<List<F64>> = [light_of(@backdrop, 1.0), light_of(white, 1.0)]
  colors.extend(@slabs.map(slab => light_of(slab.color, 1.0)))
  (width, height, unit) = (600 * how.fineness, 400 * how.fineness, F64(how.fineness))
  var on_top = @under_discs(width, height, how)
  for disc in how.shows(@discs) {
    (center_x, center_y, radius) = (unit * disc.x, unit * disc.y, unit * disc.radius)
    for y in span(center_y, radius, height) {
      for x in span(center_x, radius, width) {
        if is_within(F64(x) + 0.5 - center_x, F64(y) + 0.5 - center_y, radius) {
          on_top[width * y + x] = colors.size
        }
      }
    }

    colors.push(light_of(disc.color, disc.glow))
  }

  mottles =
    [@mottle] + List.filled<Mottle?>(1 + @slabs.size, none) + @discs.map(disc => disc.mottle)
  (points, turn) = (width / frame.width, how.sine_and_cosine())
  var light = List.filled(3 * frame.area(), 0.0)
  for point, index in on_top {
    at = point / width / points * frame.width + point % width / points
    var shade = 1.0
    if mottles[index] is some(mottle) {
      (x, y) = how.sees(point, turn)
      shade = mottle.factor(x, y).pow(2.2)
    }

    for channel in 0..3 {
      light[3 * at + channel] += shade * colors[index][channel] / F64(points * points)
    }
  }

  light
}

// For each point, 0 for the backdrop, 1 for a white check, and from 2 on for the slabs.
fn Dinner.under_discs(self, width: Int, height: Int, how: Take) -> List<Int> {
  if @square is none and @slabs.is_empty() { return List.filled(width * height, 0) }

  turn = how.sine_and_cosine()
  List.filled_by(width * height, point => {
    (x, y) = how.sees(point, turn)
    for index, slab in reverse @slabs {
      if slab.left <= x < slab.right and slab.top <= y < slab.bottom { return 2 + index }
    }

    side = @square else return 0
    1 - ((x / side).floor() + (y / side).floor()).to_int_clamped().floor_mod(2)
  })
}

fn light_of(color: [Int; 3], glow: F64) -> List<F64> {
  color[..].map(level => glow * F64(level).pow(2.2))
}

fn span(center: F64, radius: F64, side: Int) -> List<Int> {
  first = (center - radius).to_int_clamped(0, side)
  List.filled_by((center + radius + 1.0).to_int_clamped(0, side) - first, at => first + at)
}

// There's a radius for each row.
fn blurred(frame: Frame, light: [F64], radii: [F64]) -> List<F64> {
  if radii.all(radius => radius < 1.0) { return copy light }

  // With running totals, each row of the disc takes one subtraction.
  var totals = List.filled(light.size + 3, 0.0)
  for at, value in light { totals[at + 3] = totals[at] + value }

  discs = radii.map(radius => List.filled_by(radius.to_int_clamped() + 1, down => {
    (radius.powi(2) - F64(down * down)).sqrt().to_int_clamped()
  }))

  var soft = List<F64>()
  for at in 0..frame.area() {
    (x, y) = (at % frame.width, at / frame.width)
    reach = discs[y].size - 1
    var red = 0.0, green = 0.0, blue = 0.0, count = 0
    for row in max(y - reach, 0)..min(y + reach + 1, frame.height) {
      chord = discs[y][(row - y).abs()]
      left = 3 * (row * frame.width + max(x - chord, 0))
      right = 3 * (row * frame.width + min(x + chord + 1, frame.width))
      red += totals[right] - totals[left]
      green += totals[right + 1] - totals[left + 1]
      blue += totals[right + 2] - totals[left + 2]
      count += (right - left) / 3
    }

    for sum in [red, green, blue] { soft.push(sum / F64(count)) }
  }

  soft
}

// Two shots, the first sharp only before one of the scene's columns, and the second only from it
// on.
pub fn Dinner.half_soft(
  self,
  frame: Frame,
  column: Int,
  blur: F64,
  how: Take = Take {},
) -> List<List<u8>> {
  whole = [@photograph(frame, how), @photograph(frame, Take { ..how, blur })]
  List.filled_by(2, index => List.filled_by(3 * frame.area(), at => {
    is_left = at / 3 % frame.width * 600 < column * frame.width
    whole[if is_left { index } else { 1 - index }][at]
  }))
}
