// Finds roughly where a shot lies, by trying every small shift, scale and turn on a coarse band.

import math
import ./frame { Frame }
import ./overlaps { Overlaps, Reach, wide_reach }
import ./placement { Placement, unmoved }
import ./resampler { Resampler }

// A step moves the edges of a coarse band by about a pixel. The first scale wins a tie.
const scales = [1.0, 0.975, 1.025, 0.95, 1.05, 0.925, 1.075, 0.9, 1.1]

// The turns to try, in degrees. A step is about as long as one of scale.
pub const unturned: List<F64> = [0.0]
pub const turned: List<F64> = [-1.5, 1.5, -3.0, 3.0]

// A tenth of a side, but no more than this, so that a long thin frame doesn't take minutes.
pub const longest_reach = 12

// Both planes are the same band of detail. The answer is good to about a pixel of that band.
pub fn best_placement(
  frame: Frame,
  picture: [F32],
  shot: [F32],
  turns: [F64],
  limit: Int = longest_reach,
) -> Placement {
  reach = Reach {
    across: min(frame.width.ceil_div(10), limit),
    down: min(frame.height.ceil_div(10), limit),
  }

  best_within(frame, picture, shot, scales, turns, reach)
}

// The same at the scale and turn of one placement, but for shifts far longer than a shot is
// allowed.
pub fn best_anywhere(frame: Frame, picture: [F32], shot: [F32], like: Placement) -> Placement {
  best_within(frame, picture, shot, [like.scale], [like.turn], wide_reach(frame))
}

fn best_within(
  frame: Frame,
  picture: [F32],
  shot: [F32],
  tried: [F64],
  turns: [F64],
  reach: Reach,
) -> Placement {
  var best = unmoved, best_score = F32(0)
  for like in turns.flat_map(turn => tried.map(scale => Placement { ..unmoved, scale, turn })) {
    resampled = unit_resampled(frame, shot, placed(frame, like, 0.0, 0.0))
    overlaps = Overlaps(frame, picture, resampled, reach)
    for down in -reach.down..=reach.down {
      for across in -reach.across..=reach.across {
        if overlaps.at(across, down) <= best_score { continue }
        best_score = overlaps.at(across, down)
        best = placed(frame, like, F64(across), F64(down))
      }
    }
  }

  best
}

// Shifts, and then scales and turns about the center, by as much as a placement does.
pub fn placed(frame: Frame, like: Placement, across: F64, down: F64) -> Placement {
  (x, y) = frame.center()
  like.pinned((x - across, y - down), (x, y))
}

// Interpolation softens some scales more than others, so each is brought to the same strength.
fn unit_resampled(frame: Frame, shot: [F32], placement: Placement) -> List<F32> {
  var plane = Resampler(frame, placement, frame.width).plane(shot, frame)
  strength = math.dot(plane, plane).sqrt()
  if strength > 0.0 {
    for edit value in plane { value /= strength }
  }

  plane
}
