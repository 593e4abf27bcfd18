// Finds roughly where a shot lies, by trying every small shift and scale on a coarse band.

import math
import ./frame { Frame }
import ./placement { Placement, unmoved }
import ./resampler { Resampler }

// A step moves the edges of a coarse band by about a pixel. The first scale wins a tie.
const scales = [1.0, 0.975, 1.025, 0.95, 1.05, 0.925, 1.075, 0.9, 1.1]

// A tenth of a side, but no more than this, so that a long thin frame doesn't take minutes.
const longest_reach = 12

// Both planes are the same band of detail. The answer is good to about a pixel of that band.
pub fn best_placement(frame: Frame, picture: [F32], shot: [F32]) -> Placement {
  reach_x = min(frame.width.ceil_div(10), longest_reach)
  reach_y = min(frame.height.ceil_div(10), longest_reach)
  var best = unmoved, best_score = F32(0)
  for scale in scales {
    centered = Placement {
      scale,
      shift_x: (1.0 - scale) * F64(frame.width) / 2.0,
      shift_y: (1.0 - scale) * F64(frame.height) / 2.0,
    }

    scaled = unit_resampled(frame, shot, centered)
    for down in -reach_y..=reach_y {
      for across in -reach_x..=reach_x {
        score = overlap_product(frame, picture, scaled, across, down)
        if score <= best_score { continue }
        best_score = score
        best = Placement {
          scale,
          shift_x: centered.shift_x + scale * F64(across),
          shift_y: centered.shift_y + scale * F64(down),
        }
      }
    }
  }

  best
}

// Interpolation softens some scales more than others, so each is brought to the same strength.
fn unit_resampled(frame: Frame, shot: [F32], placement: Placement) -> List<F32> {
  resampler = Resampler(frame, placement, frame.width)
  var plane = List.filled(frame.area(), F32(0))
  for y in 0..frame.height {
    resampler.write_row(shot, y, edit plane.chunk(y, frame.width))
  }

  strength = math.dot(plane, plane).sqrt()
  if strength > 0.0 {
    for edit value in plane { value /= strength }
  }

  plane
}

// A long shift overlaps less and so scores less. That's wanted: on a checked tablecloth, the
// shortest of the shifts that match wins.
fn overlap_product(frame: Frame, picture: [F32], shot: [F32], across: Int, down: Int) -> F32 {
  (left, right) = (max(-across, 0), frame.width - max(across, 0))
  var sum = F32(0)
  for y in max(-down, 0)..frame.height - max(down, 0) {
    sum += math.dot(
      picture.chunk(y, frame.width)[left..right],
      shot.chunk(y + down, frame.width)[left + across..right + across],
    )
  }

  sum
}
