// A shot's bands of detail, in the two tones that it's aligned in.
//
// A lens blurs light, and the stored levels are about that to the power 1 / 2.2. So in levels, a
// pale dish on a dark table grows as it goes out of focus, and seems to have been magnified. In
// light it keeps its size, but dark detail is faint, so levels are better for finding a match.

import ./frame { Frame }
import ./luma { Finish, Mix }
import ./pyramid

// Levels are kept only up to this many pixels on the short side, to spare a large frame's memory.
const longest_levels_side = 512

fn levels_frame(frame: Frame) -> Frame {
  decreases frame.width

  if frame.short_side() <= longest_levels_side { frame } else { levels_frame(frame.halved()) }
}

// How many numbers a shot's bands take: a pyramid of its light, and then one of its levels.
pub fn size(frame: Frame) -> Size { pyramid.size(frame) + pyramid.size(levels_frame(frame)) }

pub fn split(
  frame: Frame,
  shot: [u8],
  edit planes: [F32],
  mix: Mix = :brightness,
  finish: Finish = :as_shot,
) {
  require shot.size == 3 * frame.area(), planes.size == size(frame)

  small = levels_frame(frame)
  planes.edit_split(pyramid.size(frame), (edit in_light, edit in_levels) => {
    if small == frame {
      luma.split(frame, shot, edit in_levels, mix, finish)
    } else {
      // The levels are reduced in the room that the light will then have.
      edit reduced = in_light[frame.area()..]
      luma.halve(frame, shot, edit reduced, mix, finish)
      pyramid.halve_repeatedly(frame.halved(), edit reduced)
      in_levels.copy_from(reduced.last_items(in_levels.size))
      pyramid.split(small, edit in_levels)
    }

    luma.split_light(frame, shot, edit in_light, mix, finish)
  })
}

// One shot's pyramid in one tone. Each pixel of its first band is `cell_side` of the shot's across.
pub data Bands { frame: Frame, planes: [F32], cell_side: F64 = 1.0 }

pub fn light(frame: Frame, planes: [F32]) -> Bands {
  Bands { frame, planes: planes[..pyramid.size(frame)] }
}

pub fn levels(frame: Frame, planes: [F32]) -> Bands {
  var shape = light(frame, planes)
  while shape.frame != levels_frame(frame) { shape = shape.coarser() }
  Bands { ..shape, planes: planes[pyramid.size(frame)..] }
}

pub fn Bands.first(self) -> [F32] { @planes[..@frame.area()] }

pub fn Bands.coarser(self) -> Bands {
  Bands { frame: @frame.halved(), planes: @planes[@frame.area()..], cell_side: 2.0 * @cell_side }
}

// A pyramid whose first plane has the picture itself.
pub fn Bands.collapsed(self) -> List<F32> {
  var planes = copy @planes
  pyramid.collapse(@frame, edit planes)
  planes
}

// The same bands, split again in the way that places an edge more exactly. They should be small.
pub fn Bands.steadied(self) -> List<F32> {
  var planes = @collapsed()
  pyramid.split_steadily(@frame, edit planes)
  planes
}
