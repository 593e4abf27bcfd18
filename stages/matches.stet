// Decides whether two shots match, and roughly where, on the coarse band that's searched.

import ./cloth { Cloth }
import ./dishes { Dishes }
import ./fit { Fit, Tiling, agreement_with_coarser, refine }
import ./frame { Frame }
import ./placement { unmoved }
import ./pyramid
import ./search

// Two shots match if their searched bands agree this well.
const matching_agreement = 0.6

// What that band and the next coarser one have to reach together.
const matching_with_coarser = 0.7

// A lens's blur turns some fine detail into its negative, which pulls a fit to the wrong place. So
// a finer band is used only if it agrees nearly as well as the searched one did.
pub const share_of_agreement = 0.9

// A cloth that's very fine, or blurred away in one shot, can keep the bands from matching. They
// still count as a match if they agree this well with the cloth turned down.
const matching_balanced = 0.85

// Dishes that line up agree this well even when one is blurred, and others hardly agree at all.
const matching_dishes = 0.25

// What's too faint to count as a dish is believed only if it agrees this well.
const matching_crumbs = 0.7

// With what seemed to be a small cloth left in, only the right place agrees this well.
const matching_whole = 0.85

// A fit, and what the searched band says about refining it. Bare cloth has no `dishes`. It's
// `is_in_levels` if the shots seem to have been blurred in levels. The more bands it was refined
// on, the more exact it is.
pub data Match {
  fit: Fit,
  agreement: F64,
  dishes: Dishes? = none,
  tiling: Tiling = :grid,
  is_mostly_cloth: Bool = false,
  is_in_levels: Bool = false,
  shared_bands: Int = 0,
}

// Both slices start with the searched band, and each cloth is of that band.
pub fn find(frame: Frame, picture: [F32], shot: [F32], ours: Cloth, theirs: Cloth) -> Match? {
  // Refining finds most turns by itself, and a round dish would match at any that was tried.
  match_searched(frame, picture, shot, ours, theirs, search.unturned)
    else match_searched(frame, picture, shot, ours, theirs, search.turned)
}

// A repeating cloth matches in many places, and outweighs the dish. So where there is one, several
// matches are tried, and the dish alone decides between them.
fn match_searched(
  frame: Frame,
  picture: [F32],
  shot: [F32],
  ours: Cloth,
  theirs: Cloth,
  angles: [F64],
) -> Match? {
  start = Fit { placement: search.best_placement(frame, picture, shot, angles) }
  plain = match_from(frame, picture, shot, start)
  if not ours.is_seen and not theirs.is_seen {
    return Match { ..try plain, dishes: Dishes.of(frame, ours, theirs) }
  }

  // The earlier of two candidates wins a tie, since it has more of the picture to go by.
  var candidates: List<Match?> = [plain]
  if search_and_refine(frame, ours.balanced(), theirs.balanced(), angles)
      is some((fit, agreement)) {
    candidates.push(match_from(frame, picture, shot, fit))
    if agreement >= matching_balanced { candidates.push(Match { fit, agreement }) }
  }

  dishes = Dishes.of(frame, ours, theirs)
  extras = [ours.extras(), theirs.extras()]
  if extras.has(:dish) {
    found = best_for(dishes, candidates, matching_dishes)
    if found is not none or ours.is_large() or theirs.is_large() { return found }

    // A few berries that look alike pass for a small cloth, and little is left of them.
    return best_for(Dishes.whole(frame, ours, theirs), [plain], matching_whole)
  }

  if extras.has(:crumbs) and best_for(dishes, candidates, matching_crumbs) is some(found) {
    return found
  }

  Match { ..try shortest_match(frame, picture, shot, plain), tiling: :scattered }
}

fn search_and_refine(frame: Frame, picture: [F32], shot: [F32], angles: [F64]) -> (Fit, F64)? {
  refine(frame, picture, shot, Fit {
    placement: search.best_placement(frame, picture, shot, angles),
  })
}

// Refines a fit on the searched band, and returns it if the shots then match.
fn match_from(frame: Frame, picture: [F32], shot: [F32], start: Fit) -> Match? {
  (fit, agreement) = try refine(frame, picture, shot, start)
  if agreement < matching_agreement { return none }

  // A pattern can look alike in the wrong place, but seldom in two bands at once.
  if not pyramid.is_top(frame.halved())
      and agreement_with_coarser(frame, picture, shot, fit) < matching_with_coarser {
    return none
  }

  Match { fit, agreement }
}

// The candidate that lines the dishes up, if any does.
fn best_for(take dishes: Dishes, candidates: [Match?], least_agreement: F64) -> Match? {
  matches = candidates.filter_map(candidate => candidate)
  var best = try matches.first()
  for other in matches[1..] {
    if dishes.prefer(other.fit, best.fit) { best = other }
  }

  if not dishes.line_up(best.fit, least_agreement) { return none }
  Match { ..best, dishes, tiling: :scattered }
}

// With only cloth to go by, widens the search until it finds a match about as good as `plain`. That
// one may be any number of checks away, where they happened to fall on whole pixels.
fn shortest_match(frame: Frame, picture: [F32], shot: [F32], take plain: Match?) -> Match? {
  like = plain?.fit.placement else unmoved
  least_agreement = share_of_agreement * (plain?.agreement else 0.0)

  // Fine checks may match only between two whole shifts.
  for down in [0.0, -0.5, 0.5] {
    for across in [0.0, -0.5, 0.5] {
      start = Fit { placement: search.placed(frame, like, across, down) }
      near = match_from(frame, picture, shot, start) else continue
      if near.agreement >= least_agreement { return near }
    }
  }

  for limit in 1..search.longest_reach {
    start = Fit { placement: search.best_placement(frame, picture, shot, [like.turn], limit) }
    near = match_from(frame, picture, shot, start) else continue
    if near.agreement >= least_agreement { return near }
  }

  plain
}
