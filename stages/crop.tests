import ./placement { unmoved }
import ./scenes { any_placement, is_covered }

// Tries every rectangle, in the order that settles a tie.
fn plain_largest(frame: Frame, is_in: fn(Int, Int) -> Bool) -> Rectangle? {
  var best: Rectangle? = none, most = 0
  for top in 0..frame.height {
    for left in 0..frame.width {
      for width in reverse 1..=frame.width - left {
        for height in 1..=frame.height - top {
          if List.filled_by(width, x => is_in(left + x, top + height - 1)).has(false) { break }
          if width * height > most {
            (best, most) = (Rectangle { left, top, width, height }, width * height)
          }
        }
      }
    }
  }

  best
}

type SmallSide = Int where 1 <= it <= 14
type Shots = List<(u16, Bool)> where it.size <= 4

test "it's the largest rectangle that every accepted shot covers" (
  width: SmallSide,
  height: SmallSide,
  shots: Shots,
) {
  frame = Frame { width, height }
  verdicts = shots.map(((seed, is_accepted)) => {
    if is_accepted { Verdict.accepted(any_placement(frame, seed)) } else { :excluded(:no_match) }
  })

  expect largest(frame, frame, verdicts) == plain_largest(frame, (x, y) => {
    shots.all(
      ((seed, is_accepted)) => not is_accepted
        or is_covered(frame, any_placement(frame, seed), x, y)
    )
  })
}

type Column = Int where 0 <= it <= 5
type Ragged = List<(Column, Column)> where 1 <= it.size <= 6

// So few columns make many ties.
test "of equals it's the topmost, then the leftmost, then the widest" (rows: Ragged) {
  spans = rows.map(((a, b)) => Span { start: min(a, b), end: max(a, b) })
  expect largest_within(spans) == plain_largest(
    Frame { width: 5, height: rows.size },
    (x, y) => spans[y].start <= x < spans[y].end,
  )
}

test "each step of settling a tie counts" {
  (rows, left, width) = each(
    ([(2, 4), (0, 0), (0, 2)], 2, 2),
    ([(0, 4), (2, 4), (0, 0)], 0, 4),
    ([(0, 4), (0, 2), (0, 0)], 0, 4),
  )
  expect largest_within(rows[..].map(((start, end)) => Span { start, end }))
    == Rectangle { left, top: 0, width, height: 1 }
}

test "shots that share no pixel have no rectangle" {
  frame = Frame { width: 60, height: 40 }
  verdicts =
    [0.0, -31.0, 31.0][..].map(shift_x => Verdict.accepted(Placement { ..unmoved, shift_x }))
  expect largest(frame, frame, verdicts[..2])
    == Rectangle { left: 31, top: 0, width: 29, height: 40 }
  expect largest(frame, frame, verdicts) is none
}
