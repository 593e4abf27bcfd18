// What becomes of each shot.

import ./placement { Placement }

pub type Verdict = accepted(Placement) | excluded(Reason)

// Why a shot couldn't be aligned.
pub type Reason =
  // No small shift, turn or change of scale makes it look like the other shots, or one does but its
  // food has moved.
  | no_match
  // It shows the same scene, but the camera was rotated too far for that to be corrected. A small
  // turn is corrected instead.
  | turned

Reason is Shown {
  fn text(self) -> Text {
    match self {
      :no_match => "it doesn't match the other shots"
      :turned => "the camera was rotated"
    }
  }
}

pub fn Verdict.placement(self) -> Placement {
  :accepted(placement) = self else panic("only accepted shots have a placement")
  placement
}

// The indexes of the accepted shots.
pub fn accepted_among(verdicts: [Verdict]) -> List<Int> {
  List.filled_by(verdicts.size, index => index).filter(index => verdicts[index] is :accepted(_))
}

// The same, beginning with one of them. The rest are ordered by their pixels, so that a shot's
// place in the stack settles no tie and changes no rounding.
pub fn accepted_from(first: Int, verdicts: [Verdict], shots: [[u8]]) -> List<Int> {
  [first]
    + accepted_among(verdicts).filter(index => index != first).sorted_by(index => shots[index])
}
