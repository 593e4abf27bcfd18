// What becomes of each shot.

import ./placement { Placement }

pub type Verdict = accepted(Placement) | excluded(Reason)

// Why a shot couldn't be aligned.
pub type Reason =
  // No small shift, turn or change of scale makes it look like the other shots, or one does but its
  // food has moved.
  | no_match
  // It shows the same scene, but the camera was rotated too far for that to be corrected. A small
  // turn is corrected instead.
  | turned

Reason is Shown {
  fn text(self) -> Text {
    match self {
      :no_match => "it doesn't match the other shots"
      :turned => "the camera was rotated"
    }
  }
}
