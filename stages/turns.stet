// Judges whether two shots' bands show that the camera was turned between them.

import ./fit { Fit, Sums, compare }
import ./frame { Frame }

// The angle is in radians. Blur doesn't make a turn look likely, and glints don't make it plain.
pub data Turn { angle: F64, evidence: Evidence }

pub type Evidence = doubtful | likely | plain

// The same band of two shots, with the best fit that has a turn and the best that has none.
pub data Trial { frame: Frame, picture: [F32], shot: [F32], turned: Fit, straight: Fit }

// With this much leverage, a band shows more than one dish.
pub const widespread_leverage = 0.187

// Blur makes a dish look a little turned, and a round one may fit at any angle. So a turn that
// rests on one dish has to shrink the mismatch by this factor.
const telling_gain = 1.15

// Glints on a few berries can mimic nearly this much, even once they've been painted over.
const plain_gain = 2.0

// The trial is of the searched band. The shots are painted if their glints have been painted over,
// which leaves a berry lopsided.
pub fn judge(coarse: Trial, is_painted: Bool) -> Turn {
  (sums, gain) = coarse.outcome()
  is_plain = gain > plain_gain
  is_likely = if sums.leverage() > widespread_leverage {
    gain > 1.0
  } else {
    gain > telling_gain and not is_painted
  }

  Turn {
    angle: coarse.turned.turn,
    evidence: if is_plain { :plain } else if is_likely { :likely } else { :doubtful },
  }
}

// How the band compares with the turn, and by what factor that shrinks its mismatch.
fn Trial.outcome(self) -> (Sums, F64) {
  sums = compare(@frame, @picture, @shot, @turned)
  (sums, compare(@frame, @picture, @shot, @straight).mismatch() / sums.mismatch())
}
