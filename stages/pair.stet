// Aligns one shot with another, from a coarse band of detail down to the finest that they share.

import ./fit { Fit, agreement_with_coarser, refine }
import ./frame { Frame }
import ./pyramid
import ./search
import ./verdict { Verdict }

// The search uses the coarsest band whose short side has at least this many pixels. Blur from focus
// hardly shows there, so that's also where two shots are judged to match.
const search_side = 32
const matching_agreement = 0.6

// What that band and the next coarser one have to reach together.
const matching_with_coarser = 0.7

// A lens's blur turns some fine detail into its negative, which pulls a fit to the wrong place. So
// a finer band is used only if it agrees nearly as well as the searched one did.
const share_of_agreement = 0.9

// A fit that has wandered this far from the scales that were searched has found nothing.
const most_magnification = 1.25

// A turn is tolerated if it's under this many radians, or moves the corners by less than a pixel.
const slight_turn = 0.004

// Both pyramids hold bands of brightness. An accepted placement leads from `picture` into `shot`.
pub fn align(frame: Frame, picture: [F32], shot: [F32]) -> Verdict {
  // So small a frame has no band of detail.
  if pyramid.is_top(frame) { return :excluded(:no_match) }

  (Fit { placement, turn }, _) = fit_bands(frame, picture, shot) else return :excluded(:no_match)
  if not 1.0 / most_magnification <= placement.scale <= most_magnification {
    return :excluded(:no_match)
  }

  if turn.abs() > max(slight_turn, 1.0 / frame.radius()) { return :excluded(:turned) }
  :accepted(placement)
}

fn is_searched(frame: Frame) -> Bool { frame.halved().short_side() < search_side }

// Returns the fit, and how well the searched band agreed.
fn fit_bands(frame: Frame, picture: [F32], shot: [F32]) -> (Fit, F64)? {
  if is_searched(frame) {
    start = Fit { placement: search.best_placement(frame, picture, shot) }
    (found, agreement) = try refine(frame, picture, shot, start)
    if agreement < matching_agreement { return none }

    // A pattern can look alike in the wrong place, but seldom in two bands at once.
    if not pyramid.is_top(frame.halved())
        and agreement_with_coarser(frame, picture, shot, found) < matching_with_coarser {
      return none
    }

    return (found, agreement)
  }

  (coarse, searched) = try fit_bands(frame.halved(), picture[frame.area()..], shot[frame.area()..])
  start = coarse.resized(2.0)
  match refine(frame, picture, shot, start) {
    some((found, agreement)) if agreement >= share_of_agreement * searched => (found, searched)
    else => (start, searched)
  }
}
