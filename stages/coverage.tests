import ./scenes { any_placement, is_covered }

type SmallSide = Int where 1 <= it <= 30

test "the spans have just the pixels that a shot covers" (
  width: SmallSide,
  height: SmallSide,
  seed: u16,
) {
  frame = Frame { width, height }
  placement = any_placement(frame, seed)
  for y, span in of(frame, frame, placement) {
    for x in 0..width {
      expect (span.start <= x < span.end) == is_covered(frame, placement, x, y)
    }
  }
}

test "a pixel whose center is on the frame's edge is covered" {
  frame = Frame { width: 4, height: 2 }
  expect of(frame, frame, Placement { scale: 1.0, shift_x: -1.5, shift_y: 0.5 })
    == [Span { start: 1, end: 4 }, Span { start: 1, end: 4 }]
}

test "a pixel beyond a sloping edge leads straight across it" {
  frame = Frame { width: 300, height: 200 }
  sloping = Placement { scale: 1.0, shift_x: 0.0, shift_y: -12.0, turn: each(-2.0, 0.1, 2.0) }
  outline = Outline(frame, sloping)
  for x in 10..290 {
    (column, row) = outline.nearest(x, 0)
    expect is_covered(frame, sloping, column, row)
      and not is_covered(frame, sloping, column, row - 2)
    expect (column - x).abs() <= 1
  }
}
