// A shot's brightness, which is all that aligning and judging sharpness look at.

import ./frame { Frame }
import ./glints
import ./pyramid

// A matte shot has its glints painted over. They're what reaches the given level.
pub type Finish = as_shot | matte(u8)

// Fills a pyramid with the bands of a shot's brightness, in the levels that it's stored in.
pub fn split(frame: Frame, shot: [u8], edit bands: [F32], finish: Finish = :as_shot) {
  require shot.size == 3 * frame.area()

  write_plane(frame, shot, finish, edit bands, write_levels)
  pyramid.split(frame, edit bands)
}

// The same in light, which also runs from 0 to 255.
pub fn split_light(frame: Frame, shot: [u8], edit bands: [F32], finish: Finish) {
  require shot.size == 3 * frame.area()

  write_plane(frame, shot, finish, edit bands, write_light)
  pyramid.split(frame, edit bands)
}

// Writes a shot's levels at half its size, as halving their whole plane would.
pub fn halve(frame: Frame, shot: [u8], edit half: [F32], finish: Finish) {
  require shot.size == 3 * frame.area()

  pyramid.halve(frame, edit half, (y, weight, edit sums) => {
    rgb = shot.chunk(y, 3 * frame.width)
    match finish {
      :as_shot => add_levels(rgb, weight, edit sums)
      :matte(level) => {
        var row = List.filled(frame.width, F32(0))
        write_levels(rgb, edit row)
        glints.paint_over(frame, rgb, level, edit row)
        pyramid.add_weighted(row, weight, edit sums)
      }
    }
  })
}

pub fn level_at(frame: Frame, shot: [u8], x: Int, y: Int) -> F32 {
  rgb = shot.chunk(y * frame.width + x, 3)
  mix(F32(rgb[0]), F32(rgb[1]), F32(rgb[2]))
}

pub fn light_at(frame: Frame, shot: [u8], x: Int, y: Int) -> F32 {
  rgb = shot.chunk(y * frame.width + x, 3)
  mix(light_of(rgb[0]), light_of(rgb[1]), light_of(rgb[2]))
}

inline fn write_plane(
  frame: Frame,
  shot: [u8],
  finish: Finish,
  edit plane: [F32],
  write_row: pure fn([u8], edit [F32]),
) {
  plane[..frame.area()].parallel_chunks(frame.width, (start, edit row) => {
    rgb = shot[3 * start..3 * (start + row.size)]
    write_row(rgb, edit row)
    if finish is :matte(level) { glints.paint_over(frame, rgb, level, edit row) }
  })
}

pub simd fn write_levels(rgb: [u8], edit row: [F32]) {
  require rgb.size == 3 * row.size

  for x in 0..row.size {
    row[x] = mix(F32(rgb[3 * x]), F32(rgb[3 * x + 1]), F32(rgb[3 * x + 2]))
  }
}

simd fn add_levels(rgb: [u8], weight: F32, edit sums: [F32]) {
  require rgb.size == 3 * sums.size

  for x in 0..sums.size {
    sums[x] += weight * mix(F32(rgb[3 * x]), F32(rgb[3 * x + 1]), F32(rgb[3 * x + 2]))
  }
}

pub simd fn write_light(rgb: [u8], edit row: [F32]) {
  require rgb.size == 3 * row.size

  for x in 0..row.size {
    row[x] = mix(light_of(rgb[3 * x]), light_of(rgb[3 * x + 1]), light_of(rgb[3 * x + 2]))
  }
}

// Red and blue count for more than they do to the eye, since a berry's detail may be all in one.
inline fn mix(red: F32, green: F32, blue: F32) -> F32 { 0.25 * red + 0.5 * green + 0.25 * blue }

// This cubic is within a hundredth of the power 2.2, and much quicker.
inline fn light_of(level: u8) -> F32 {
  share = F32(level) * (1.0 / 255.0)
  F32(level) * share * (0.75 + 0.25 * share)
}
