// Aligns one shot with another, from a coarse band of detail down to the finest that they share.

import ./cloth { Cloth }
import ./dishes { Dishes }
import ./fit { Fit, Tiling, agreement_with_coarser, refine }
import ./frame { Frame }
import ./pyramid
import ./search
import ./verdict { Verdict }

// The search uses the coarsest band whose short side has at least this many pixels. Blur from focus
// hardly shows there, so that's also where two shots are judged to match.
const search_side = 32
const matching_agreement = 0.6

// What that band and the next coarser one have to reach together.
const matching_with_coarser = 0.7

// A lens's blur turns some fine detail into its negative, which pulls a fit to the wrong place. So
// a finer band is used only if it agrees nearly as well as the searched one did.
const share_of_agreement = 0.9

// A fit that has wandered this far from the scales that were searched has found nothing.
const most_magnification = 1.25

// A turn is tolerated if it's under this many radians, or moves the corners by less than a pixel.
const slight_turn = 0.004

// A cloth that's very fine, or blurred away in one shot, can keep the bands from matching. They
// still count as a match if they agree this well with the cloth turned down.
const matching_balanced = 0.85

// Dishes that line up agree this well even when one is blurred, and others hardly agree at all.
const matching_dishes = 0.25

// What's too faint to count as a dish is believed only if it agrees this well.
const matching_crumbs = 0.7

// Both pyramids hold bands of brightness. An accepted placement leads from `picture` into `shot`.
pub fn align(frame: Frame, picture: [F32], shot: [F32]) -> Verdict {
  // So small a frame has no band of detail.
  if pyramid.is_top(frame) { return :excluded(:no_match) }

  found = fit_bands(frame, picture, shot) else return :excluded(:no_match)
  placement = found.fit.placement
  if not 1.0 / most_magnification <= placement.scale <= most_magnification {
    return :excluded(:no_match)
  }

  if found.fit.turn.abs() > max(slight_turn, 1.0 / frame.radius()) { return :excluded(:turned) }
  :accepted(placement)
}

fn is_searched(frame: Frame) -> Bool { frame.halved().short_side() < search_side }

// A fit, and what the searched band says about refining it. Bare cloth has no `dishes`.
type Match { fit: Fit, agreement: F64, dishes: Dishes? = none, tiling: Tiling = :grid }

fn fit_bands(frame: Frame, picture: [F32], shot: [F32]) -> Match? {
  if is_searched(frame) { return match_searched(frame, picture, shot) }

  var best = try fit_bands(frame.halved(), picture[frame.area()..], shot[frame.area()..])
  best.fit = best.fit.resized(2.0)
  if edit best.dishes is some(dishes) { dishes.cell_side *= 2.0 }

  (finer, agreement) = refine(frame, picture, shot, best.fit, best.tiling) else return best
  if agreement < share_of_agreement * best.agreement { return best }

  // A fit can slide along stripes, even ones too fine for the searched band, and lose the dish.
  if best.dishes is some(dishes) and dishes.prefer(finer.centered_like(frame, best.fit), finer) {
    return best
  }

  Match { ..best, fit: finer }
}

// A repeating cloth matches in many places, and outweighs the dish. So where there is one, several
// matches are tried, and the dish alone decides between them.
fn match_searched(frame: Frame, picture: [F32], shot: [F32]) -> Match? {
  start = Fit { placement: search.best_placement(frame, picture, shot) }
  plain = match_from(frame, picture, shot, start)
  (ours, theirs) = (Cloth(frame, picture[..frame.area()]), Cloth(frame, shot[..frame.area()]))
  if not ours.is_seen and not theirs.is_seen {
    return Match { ..try plain, dishes: Dishes.of(frame, ours, theirs) }
  }

  // The earlier of two candidates wins a tie, since it has more of the picture to go by.
  var candidates: List<Match?> = [plain]
  if search_and_refine(frame, ours.balanced(), theirs.balanced()) is some((fit, agreement)) {
    candidates.push(match_from(frame, picture, shot, fit))
    if agreement >= matching_balanced { candidates.push(Match { fit, agreement }) }
  }

  dishes = Dishes.of(frame, ours, theirs)
  extras = [ours.extras(), theirs.extras()]
  if extras.has(:dish) { return best_for(dishes, candidates, matching_dishes) }
  if extras.has(:crumbs) and best_for(dishes, candidates, matching_crumbs) is some(found) {
    return found
  }

  Match { ..try shortest_match(frame, picture, shot, plain), tiling: :scattered }
}

fn search_and_refine(frame: Frame, picture: [F32], shot: [F32]) -> (Fit, F64)? {
  refine(frame, picture, shot, Fit { placement: search.best_placement(frame, picture, shot) })
}

// Refines a fit on the searched band, and returns it if the shots then match.
fn match_from(frame: Frame, picture: [F32], shot: [F32], start: Fit) -> Match? {
  (fit, agreement) = try refine(frame, picture, shot, start)
  if agreement < matching_agreement { return none }

  // A pattern can look alike in the wrong place, but seldom in two bands at once.
  if not pyramid.is_top(frame.halved())
      and agreement_with_coarser(frame, picture, shot, fit) < matching_with_coarser {
    return none
  }

  Match { fit, agreement }
}

// The candidate that lines the dishes up, if any does.
fn best_for(take dishes: Dishes, candidates: [Match?], least_agreement: F64) -> Match? {
  matches = candidates.filter_map(candidate => candidate)
  var best = try matches.first()
  for other in matches[1..] {
    if dishes.prefer(other.fit, best.fit) { best = other }
  }

  if not dishes.line_up(best.fit, least_agreement) { return none }
  Match { ..best, dishes, tiling: :scattered }
}

// With only cloth to go by, widens the search until it finds a match about as good as `plain`. That
// one may be any number of checks away, where they happened to fall on whole pixels.
fn shortest_match(frame: Frame, picture: [F32], shot: [F32], take plain: Match?) -> Match? {
  scale = plain?.fit.placement.scale else 1.0
  least_agreement = share_of_agreement * (plain?.agreement else 0.0)

  // Fine checks may match only between two whole shifts.
  for down in [0.0, -0.5, 0.5] {
    for across in [0.0, -0.5, 0.5] {
      start = Fit { placement: search.placed(frame, scale, across, down) }
      near = match_from(frame, picture, shot, start) else continue
      if near.agreement >= least_agreement { return near }
    }
  }

  for limit in 1..search.longest_reach {
    start = Fit { placement: search.best_placement(frame, picture, shot, limit) }
    near = match_from(frame, picture, shot, start) else continue
    if near.agreement >= least_agreement { return near }
  }

  plain
}
