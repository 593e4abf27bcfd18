// Finds the largest upright rectangle of the picture that some shots all cover.

import ./coverage { Span, is_inside }
import ./frame { Frame }
import ./placement { Placement }
import ./verdict { Verdict }

// In whole pixels, from the picture's top left corner.
pub data Rectangle { left: Size, top: Size, width: Size, height: Size }

// The rectangle has pixels, and each is in the picture and inside every accepted shot.
pub spec fn Rectangle.is_covered(self, picture: Frame, shot: Frame, verdicts: [Verdict]) -> Bool {
  0 < @width <= picture.width - @left
    and 0 < @height <= picture.height - @top
    and every y in @top..@top + @height {
      every x in @left..@left + @width { is_in_all(shot, verdicts, x, y) }
    }
}

spec fn is_in_all(shot: Frame, verdicts: [Verdict], x: Int, y: Int) -> Bool {
  every verdict in verdicts {
    if verdict is :accepted(placement) { is_inside(shot, placement, F64(x) + 0.5, F64(y) + 0.5) }
  }
}

// It's none if no pixel is covered by every accepted shot.
pub fn largest(picture: Frame, shot: Frame, verdicts: [Verdict]) -> Rectangle? {
  claim if result is some(found) { found.is_covered(picture, shot, verdicts) }

  largest_within(shared_spans(picture, shot, verdicts))
}

fn shared_spans(picture: Frame, shot: Frame, verdicts: [Verdict]) -> List<Span> {
  claim result.size == picture.height
  claim every y, span in result {
    span.end <= picture.width
      and every x in span.start..span.end { is_in_all(shot, verdicts, x, y) }
  }

  var spans = List.filled(picture.height, Span { start: 0, end: picture.width })
  for verdict in verdicts {
    :accepted(placement) = verdict else continue
    covered = coverage.of(picture, shot, placement)
    for y in 0..spans.size { spans[y] = spans[y].shared_with(covered[y]) }
  }

  spans
}

fn largest_within(spans: [Span]) -> Rectangle? {
  claim if result is some(found) { found.lies_within(spans) }

  var best: Rectangle? = none
  for top, first in spans {
    // Whatever began here would be larger if it began a row higher.
    if top > 0 and spans[top - 1].shared_with(first) == first { continue }

    var shared = first
    for bottom in top..spans.size {
      invariant every y in top..bottom {
        spans[y].start <= shared.start and shared.end <= spans[y].end
      }

      shared = shared.shared_with(spans[bottom])
      if shared.is_empty() { break }

      found = Rectangle {
        left: shared.start,
        top,
        width: shared.end - shared.start,
        height: bottom + 1 - top,
      }

      if best is some(rival) and not found.beats(rival) { continue }
      best = found
    }
  }

  best
}

spec fn Rectangle.lies_within(self, spans: [Span]) -> Bool {
  @width > 0 and 0 < @height <= spans.size - @top and every y in @top..@top + @height {
    spans[y].start <= @left and @left + @width <= spans[y].end
  }
}

// The most pixels win, then the topmost, the leftmost and the widest.
fn Rectangle.beats(self, other: Rectangle) -> Bool { @rank() > other.rank() }

fn Rectangle.rank(self) -> (Int, Int, Int, Int) { (@width * @height, -@top, -@left, @width) }
