// The frames and the stacks that the tests of several subjects use.

import ../stages/dinners { Dinner, Take, five_berries, plate }
import ../stages/frame { Frame }
import ../stages/scenes { Camera, photograph, snow }

pub const shape = Frame { width: 96, height: 64 }
pub const view = Frame { width: 600, height: 400 }
pub const still = Camera {}
pub const thumbnail = Frame { width: 120, height: 80 }
pub const small_view = Frame { width: 300, height: 200 }
pub const fine = Take { fineness: 2 }
pub const wide_and_tight: List<Take> = [Take { blur: 4.0 }, Take { scale: 1.05 }]

pub const cameras = [
  Camera { zoom: 0.98, shift_x: 0.4, left_blur: 2.0 },
  Camera { left_blur: 1.0, right_blur: 1.0 },
  Camera { zoom: 1.02, shift_y: -0.3, right_blur: 2.0 },
]

pub fn trio() -> List<List<u8>> { cameras.map(camera => photograph(shape, 1, camera)) }

// The lens doesn't breathe, so the slightest change in the fits would pick another reference.
pub fn series(count: Int) -> List<List<u8>> {
  List.filled_by(count, index => {
    (depth, tremble) = (2.0 * F64(index) / F64(count - 1), F64(index * 7 % 5) - 2.0)
    camera = Camera {
      shift_x: 0.7 * tremble + 0.01 * depth,
      left_blur: depth,
      right_blur: 2.0 - depth,
      noise: 2.0,
    }

    photograph(shape, 1, camera)
  })
}

pub type Stray = black | static | other_scene | turned | far
pub type SeriesSize = Int where 3 <= it <= 6

pub fn Stray.draw(self) -> List<u8> {
  match self {
    :black => List.filled(3 * shape.area(), u8(0))
    :static => snow(shape, 1)
    :other_scene => photograph(shape, 2)
    :turned => photograph(shape, 1, Camera { turn_tangent: 0.2 })
    :far => photograph(shape, 1, Camera { shift_x: 35.0 })
  }
}

pub fn good_pair(frame: Frame) -> List<List<u8>> {
  scene = Dinner { discs: [plate] + five_berries() }
  [scene.photograph(frame), scene.photograph(frame, Take { blur: 4.0 })]
}

// The berries on the plate, on the dark table with its crumbs.
pub fn breakfast(how: Take) -> List<u8> {
  dinners.among_crumbs(five_berries()).photograph(view, Take { ..how, fineness: 2 })
}

pub fn sharp_in_thirds(takes: [Take]) -> List<List<u8>> {
  List.filled_by(3, index => {
    (sharp, soft) = (breakfast(takes[index]), breakfast(Take { ..takes[index], blur: 4.0 }))
    List.filled_by(soft.size, at => if at / 3 % 600 / 200 == index { sharp[at] } else { soft[at] })
  })
}
