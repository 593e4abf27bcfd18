// Where a stack's shots lie in the merged picture. The later stages work from it, and callers get
// it.

import ./crop { Rectangle }
import ./placement { Placement, unmoved }
import ./verdict { Verdict, accepted_among, accepted_from }

// There's a verdict for each shot, in order. The merged picture is framed like the shot whose index
// is `reference`, so each placement leads from that shot into another. `crop` is the largest
// rectangle of the picture that every accepted shot covers, and is none if they share no pixel.
pub data Alignment { reference: Size, verdicts: List<Verdict>, crop: Rectangle? = none }

// Whether every accepted shot is the same as the reference, so that there's nothing to merge.
pub fn Alignment.accepts_only_copies(self, shots: [[u8]]) -> Bool {
  require @verdicts.size == shots.size, @reference < shots.size
  claim result == every index, verdict in @verdicts {
    verdict is :excluded(_) or shots[index] == shots[@reference]
  }

  for index, verdict in @verdicts {
    if verdict is :accepted(_) and shots[index] != shots[@reference] { return false }
  }

  true
}

// The shots, with no pixels in place of each excluded one.
pub fn Alignment.only_accepted(self, shots: [[u8]]) -> List<[u8]> {
  require @verdicts.size == shots.size
  claim result.size == shots.size
  claim every index, verdict in @verdicts {
    if verdict is :accepted(_) { result[index] == shots[index] } else { result[index].is_empty() }
  }

  List.filled_by(shots.size, index => {
    if @verdicts[index] is :accepted(_) { shots[index] } else { shots[index][..0] }
  })
}

pub fn Alignment.placement_of(self, shot: Int) -> Placement {
  claim @verdicts[shot] is :accepted(placement) and identical(result, placement)

  @verdicts[shot].placement()
}

pub fn Alignment.accepted(self) -> List<Int> { accepted_among(@verdicts) }

// The indexes of the accepted shots, with the reference first and the rest ordered by their pixels.
pub fn Alignment.accepted_in_order(self, shots: [[u8]]) -> List<Int> {
  accepted_from(@reference, @verdicts, shots)
}

// There's a verdict for each shot, and the reference is accepted just where it is.
pub spec fn Alignment.is_sound(self, shot_count: Int) -> Bool {
  @verdicts.size == shot_count
    and @reference < shot_count
    and @verdicts[@reference] == :accepted(unmoved)
}

pub spec fn Alignment.accepts_same_shots(self, other: Alignment) -> Bool {
  @verdicts.size == other.verdicts.size and every index, verdict in @verdicts {
    (verdict is :accepted(_)) == (other.verdicts[index] is :accepted(_))
  }
}
