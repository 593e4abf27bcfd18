import random

type SmallSide = Int where 1 <= it <= 40

fn noise(count: Size, seed: u8) -> List<F32> {
  var rng = random.new(seed)
  List.filled_by(count, _ => F32(rng.below(256)))
}

// The pixel of a plane that's nearest to (x, y).
fn nearest(frame: Frame, plane: [F32], x: Int, y: Int) -> F32 {
  plane[y.clamp(0, frame.height - 1) * frame.width + x.clamp(0, frame.width - 1)]
}

expect size(Frame { width: 1, height: 1 }) == 1
expect size(Frame { width: 100, height: 14 }) == 1400
expect size(Frame { width: 33, height: 30 }) == 33 * 30 + 17 * 15 + 9 * 8

test "halving agrees with a plain blur" (width: SmallSide, height: SmallSide, seed: u8) {
  frame = Frame { width, height }
  plane = noise(frame.area(), seed)
  var half = noise(frame.halved().area(), seed)
  halve_plane(frame, plane, edit half)

  weights = [F32(1), 3.0, 3.0, 1.0]
  for at, value in half {
    (x, y) = (at % frame.halved().width, at / frame.halved().width)
    var sum = F32(0)
    for j in 0..4 {
      for i in 0..4 {
        sum += weights[i] * weights[j] * nearest(frame, plane, 2 * x + i - 1, 2 * y + j - 1)
      }
    }

    expect value == sum / 64.0
  }
}

test "doubling agrees with plain interpolation" (width: SmallSide, height: SmallSide, seed: u8) {
  frame = Frame { width, height }
  half = noise(frame.halved().area(), seed)
  var plane = List.filled(frame.area(), F32(1))
  add_doubled(frame, half, 4.0, edit plane)

  for at, value in plane {
    var sum = F32(1)
    for y in [at / width - 1, at / width, at / width, at / width + 1] {
      for x in [at % width - 1, at % width, at % width, at % width + 1] {
        sum += nearest(frame.halved(), half, x.floor_div(2), y.floor_div(2)) / 4.0
      }
    }

    expect value == sum
  }
}

test "collapsing undoes splitting" (width: SmallSide, height: SmallSide, seed: u8) {
  frame = Frame { width: width + 10, height: height + 10 }
  picture = noise(size(frame), seed)
  var planes = copy picture
  split(frame, edit planes)
  collapse(frame, edit planes)
  for at in 0..frame.area() { expect planes[at].is_near(picture[at], 0.001) }
}

test "a flat picture has no detail, even at its edges" {
  frame = Frame { width: 33, height: 30 }
  var planes = List.filled(size(frame), F32(200))
  split(frame, edit planes)
  top = planes.size - 9 * 8
  expect planes[..top].all(value => value == 0.0)
  expect planes[top..].all(value => value == 200.0)
}

test "an edge that moves by a pixel moves its steady band by just that" {
  frame = Frame { width: 40, height: 16 }
  bands = [20, 21].map(edge => {
    var planes = List.filled_by(size(frame), at => F32(Int(at % 40 >= edge)))
    split_steadily(frame, edit planes)
    planes
  })

  expect bands[0][20] == 22.0 / 64.0
  for x in 0..39 { expect bands[0][x] == bands[1][x + 1] }
}
