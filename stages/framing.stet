// Chooses the shot that the picture is framed like, which is its reference.

import ./alignment { Alignment }
import ./crop
import ./frame { Frame }
import ./layout { Layout, are_accepted }
import ./placement { unmoved }
import ./verdict { Verdict }

// An excluded shot can't frame the picture, since nothing says where the others lie in it.
pub fn shot_for(layout: Layout, named: Size?) -> Size {
  if named is some(index) and layout.verdicts[index] is :accepted(_) {
    index
  } else {
    most_magnified(layout)
  }
}

// A lens magnifies more at some distances than at others. Framing the picture like the most
// magnified shot lets the others cover it to the edges, where it would otherwise have a soft
// border.
fn most_magnified(layout: Layout) -> Size {
  var shot = layout.anchor, scale = 1.0
  for index, verdict in layout.verdicts {
    if verdict is :accepted(placement) and placement.scale > scale {
      (shot, scale) = (index, placement.scale)
    }
  }

  shot
}

// The same placements, as they're seen from the reference.
pub fn framed_like(layout: Layout, frame: Frame, reference: Size) -> Alignment {
  claim if result.crop is some(found) { found.is_covered(frame, frame, result.verdicts) }
  claim result.is_sound(layout.verdicts.size)
  claim result.reference == reference
    and result.accepts_same_shots(Alignment { reference, verdicts: layout.verdicts })
  claim if are_accepted(layout.verdicts) { are_accepted(result.verdicts) }

  framing = layout.placement_of(reference)
  var verdicts = layout.verdicts.map(verdict => match verdict {
    :accepted(placement) => Verdict.accepted(placement.seen_from(framing))
    :excluded(_) => verdict
  })

  verdicts[reference] = :accepted(unmoved)
  Alignment { reference, crop: crop.largest(frame, frame, verdicts), verdicts }
}
