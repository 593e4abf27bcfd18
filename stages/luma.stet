// A shot's brightness, or another mix of its colors, as a plane.

import ./frame { Frame }
import ./glints
import ./pyramid

// What each color counts for. In brightness, red and blue count for more than they do to the eye,
// since a berry's detail may be all in one. The last two are what brightness leaves out: with
// it, their squares add up to those of the three colors, weighed as it weighs them.
pub table Mix | of_red: F32 | of_green: F32 | of_blue: F32 {
  brightness  | 0.25        | 0.5           | 0.25
  red         | 1.0         | 0.0           | 0.0
  green       | 0.0         | 1.0           | 0.0
  blue        | 0.0         | 0.0           | 1.0
  magenta     | 0.25        | -0.5          | 0.25
  orange      | 0.35        | 0.0           | -0.35
}

pub inline fn Mix.of(self, red: F32, green: F32, blue: F32) -> F32 {
  @of_red * red + @of_green * green + @of_blue * blue
}

// A matte shot has its glints painted over. They're what reaches the given level.
pub type Finish = as_shot | matte(u8)

// Fills a pyramid with the bands of a mix of a shot's colors, in the levels that it's stored in.
pub fn split(
  frame: Frame,
  shot: [u8],
  edit bands: [F32],
  mix: Mix = :brightness,
  finish: Finish = :as_shot,
) {
  require shot.size == 3 * frame.area()

  write_plane(frame, shot, finish, edit bands, (rgb, edit row) => write_levels(rgb, mix, edit row))
  pyramid.split(frame, edit bands)
}

// The same in light, which also runs from 0 to 255.
pub fn split_light(frame: Frame, shot: [u8], edit bands: [F32], mix: Mix, finish: Finish) {
  require shot.size == 3 * frame.area()

  write_plane(frame, shot, finish, edit bands, (rgb, edit row) => write_light(rgb, mix, edit row))
  pyramid.split(frame, edit bands)
}

// Writes a shot's levels at half its size, as halving their whole plane would.
pub fn halve(frame: Frame, shot: [u8], edit half: [F32], mix: Mix, finish: Finish) {
  require shot.size == 3 * frame.area()

  pyramid.halve(frame, edit half, (y, weight, edit sums) => {
    rgb = shot.chunk(y, 3 * frame.width)
    match finish {
      :as_shot => add_levels(rgb, mix, weight, edit sums)
      :matte(level) => {
        var row = List.filled(frame.width, F32(0))
        write_levels(rgb, mix, edit row)
        glints.paint_over(frame, rgb, level, edit row)
        pyramid.add_weighted(row, weight, edit sums)
      }
    }
  })
}

pub fn level_at(frame: Frame, shot: [u8], x: Int, y: Int) -> F32 {
  rgb = shot.chunk(y * frame.width + x, 3)
  Mix.brightness.of(F32(rgb[0]), F32(rgb[1]), F32(rgb[2]))
}

pub fn light_at(frame: Frame, shot: [u8], x: Int, y: Int) -> F32 {
  rgb = shot.chunk(y * frame.width + x, 3)
  Mix.brightness.of(light_of(rgb[0]), light_of(rgb[1]), light_of(rgb[2]))
}

inline fn write_plane(
  frame: Frame,
  shot: [u8],
  finish: Finish,
  edit plane: [F32],
  write_row: pure fn([u8], edit [F32]),
) {
  plane[..frame.area()].parallel_chunks(frame.width, (start, edit row) => {
    rgb = shot[3 * start..3 * (start + row.size)]
    write_row(rgb, edit row)
    if finish is :matte(level) { glints.paint_over(frame, rgb, level, edit row) }
  })
}

pub simd fn write_levels(rgb: [u8], mix: Mix, edit row: [F32]) {
  require rgb.size == 3 * row.size

  for x in 0..row.size {
    row[x] = mix.of(F32(rgb[3 * x]), F32(rgb[3 * x + 1]), F32(rgb[3 * x + 2]))
  }
}

simd fn add_levels(rgb: [u8], mix: Mix, weight: F32, edit sums: [F32]) {
  require rgb.size == 3 * sums.size

  for x in 0..sums.size {
    sums[x] += weight * mix.of(F32(rgb[3 * x]), F32(rgb[3 * x + 1]), F32(rgb[3 * x + 2]))
  }
}

pub simd fn write_light(rgb: [u8], mix: Mix, edit row: [F32]) {
  require rgb.size == 3 * row.size

  for x in 0..row.size {
    row[x] = mix.of(light_of(rgb[3 * x]), light_of(rgb[3 * x + 1]), light_of(rgb[3 * x + 2]))
  }
}

// This cubic is within a hundredth of the power 2.2, and much quicker.
pub inline fn light_of(level: u8) -> F32 {
  share = F32(level) * (1.0 / 255.0)
  F32(level) * share * (0.75 + 0.25 * share)
}
