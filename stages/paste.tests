import random
import ./placement { unmoved }
import ./scenes { any_placement, is_covered, placed_point, snow }

// Keys' cubic kernel, by the distance from a pixel's center.
fn kernel(distance: F64) -> F64 {
  d = distance.abs()
  if d < 1.0 { return 1.5 * d.powi(3) - 2.5 * d * d + 1.0 }
  if d < 2.0 { -0.5 * d.powi(3) + 2.5 * d * d - 4.0 * d + 2.0 } else { 0.0 }
}

fn plain_sample(frame: Frame, shot: [u8], x: F64, y: F64, channel: Int) -> F64 {
  var sum = 0.0
  for row in -2..frame.height + 2 {
    for column in -2..frame.width + 2 {
      at = row.clamp(0, frame.height - 1) * frame.width + column.clamp(0, frame.width - 1)
      sum += kernel(F64(column) + 0.5 - x) * kernel(F64(row) + 0.5 - y)
        * F64(shot[3 * at + channel])
    }
  }

  sum.clamp(0.0, 255.0)
}

type SmallSide = Int where 1 <= it <= 10

test "each pixel is its source's, as a plain interpolation has it" (
  width: SmallSide,
  height: SmallSide,
  seed: u8,
) {
  frame = Frame { width, height }
  var rng = random.new(seed)
  shifted = Placement {
    scale: 0.8 + 0.45 * rng.float(),
    shift_x: 4.0 * rng.float() - 2.0,
    shift_y: 4.0 * rng.float() - 2.0,
  }

  moved = each(shifted, any_placement(frame, seed))
  sources = List.filled_by(frame.area(), at => {
    u16(Int(is_covered(frame, moved, at % width, at / width) and rng.below(4) > 0))
  })

  shots = [snow(frame, 1), snow(frame, 2)]
  var merged = snow(frame, 3)
  verdicts: List<Verdict> = [:accepted(unmoved), :accepted(moved)]
  paste(frame, shots.map(shot => shot[..]), verdicts, sources, edit merged)

  for at, value in merged {
    if sources[at / 3] == 0 {
      expect value == shots[0][at]
    } else {
      (x, y) = placed_point(moved, F64(at / 3 % width) + 0.5, F64(at / 3 / width) + 0.5)
      expect F64(value).is_near(plain_sample(frame, shots[1], x, y, at % 3), 0.501)
    }
  }
}
