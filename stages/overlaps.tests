import random

type Small = Int where 1 <= it <= 11

// Whole numbers, so that the order of a sum doesn't matter.
fn plane_of(frame: Frame, seed: Int) -> List<F32> {
  var rng = random.new(seed)
  List.filled_by(frame.area(), _ => F32(rng.below(19) - 9))
}

test "each shift's score is the plain sum of products" (width: Small, height: Small, seed: u8) {
  frame = Frame { width, height }
  (picture, shot, reach) =
    (plane_of(frame, seed), plane_of(frame, 256 + Int(seed)), wide_reach(frame))
  overlaps = Overlaps(frame, picture, shot, reach)
  for down in -reach.down..=reach.down {
    for across in -reach.across..=reach.across {
      var sum = F32(0)
      for at, value in picture {
        (x, y) = (at % width + across, at / width + down)
        if 0 <= x < width and 0 <= y < height { sum += value * shot[y * width + x] }
      }

      expect overlaps.at(across, down) == sum
    }
  }
}

fn spot(x: F64, y: F64) -> List<F32> {
  List.filled_by(400, at => F32((-(F64(at % 20) - x).hypot(F64(at / 20) - y).powi(2) / 8.0).exp()))
}

test "a peak is found to a fraction of a pixel" {
  frame = Frame { width: 20, height: 20 }
  overlaps = Overlaps(frame, spot(8.0, 10.0), spot(11.3, 7.8), wide_reach(frame))
  peak = try overlaps.peak(3, -2)
  expect peak.shift_x.is_near(3.3, 0.02) and peak.shift_y.is_near(-2.2, 0.02)
  expect overlaps.peak(4, -2) is none
}
