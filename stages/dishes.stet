// Judges a fit by how well it lines up two shots' dishes, whatever it does for the cloth.

import ./cloth { Cloth }
import ./fit { Fit, strict_agreement }
import ./frame { Frame }
import ./search

// One fit is better than another only if the dishes agree more by this much.
const tolerance = 0.01

// A shot has moved too far if some other shift makes the dishes agree this well, and more by this
// much. What's left of a bare cloth can agree nearly that well by chance.
const far_agreement = 0.7
const far_advantage = 0.15

// The searched band of each shot, without its cloth. `cell_side` is the size of its pixels, in
// those of the fits that it judges.
pub data Dishes { frame: Frame, picture: List<F32>, shot: List<F32>, cell_side: F64 = 1.0 }

pub fn Dishes.of(frame: Frame, picture: Cloth, shot: Cloth) -> Dishes {
  Dishes { frame, picture: picture.dish(), shot: shot.dish() }
}

// Everything counts as dish.
pub fn Dishes.whole(frame: Frame, picture: Cloth, shot: Cloth) -> Dishes {
  Dishes { frame, picture: picture.whole(), shot: shot.whole() }
}

pub fn Dishes.prefer(self, fit: Fit, other: Fit) -> Bool {
  @agreement(fit) > @agreement(other) + tolerance
}

// Agreeing isn't enough, since a dish can partly match in the wrong place, as a row of macarons
// does. There must also be no much better place.
pub fn Dishes.line_up(self, fit: Fit, least_agreement: F64) -> Bool {
  agreement = @agreement(fit)
  if agreement < least_agreement { return false }

  rival = Fit { placement: search.best_anywhere(@frame, @picture, @shot, fit.placement) }
  @agreement(rival.resized(@cell_side)) <= max(agreement + far_advantage, far_agreement)
}

fn Dishes.agreement(self, fit: Fit) -> F64 {
  strict_agreement(@frame, @picture, @shot, fit.resized(1.0 / @cell_side))
}
