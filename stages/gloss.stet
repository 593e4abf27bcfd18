// Weighs the link between two shots as they were taken against the one with their glints painted
// over.
//
// A blurred glint is a bright disc that the other shot lacks. It can spoil a match, and hide a turn
// or mimic one. But painting also wipes out white checks and crumbs, so neither link is always
// right.

import ./links { Link }
import ./placement { Placement }
import ./turns

// Painting wouldn't improve on a plain turn whose error is under this many degrees.
const sure_error = 0.1

// Glints didn't cause a turn if painting them over changes it by less than this share.
const same_turn = 0.25

// Painting over glints leaves the food that they lay on. If it leaves less than this share of the
// leverage, it took away white checks or crumbs, and any turn with them.
const least_leverage = 0.33

// A few berries on a plate have no more leverage than this. Their glints can mimic even a plain
// turn, of up to this many degrees.
const few_berries = 0.1
const most_mimicked = 5.7

// Whether a link can stand without a look at the painted shots.
pub fn is_sure(as_shot: Link) -> Bool {
  if as_shot.verdict is :excluded(_) {
    return as_shot.has_other_food or as_shot.is_plainly_too_far()
  }

  turn = as_shot.turn
  turn.evidence == :negligible or (turn.evidence == :plain and turn.uncertainty() < sure_error)
}

// The link to go by. Painted shots may change its turn or exclude it, but only `rescued` lets in a
// shot that was excluded.
pub fn reconciled(as_shot: Link, painted: Link) -> Link {
  is_excluded = as_shot.verdict is :excluded(_)
  if painted.is_plainly_too_far() and (is_excluded or not as_shot.turn.is_believed()) {
    return painted
  }

  if is_excluded or painted.verdict is :excluded(_) or not tells_turn_better(as_shot, painted) {
    return as_shot
  }

  Link { ..as_shot, verdict: painted.verdict, turn: painted.turn }
}

// Whether the painted link does. It's mostly the surer reading that wins.
fn tells_turn_better(as_shot: Link, painted: Link) -> Bool {
  (before, after) = (as_shot.turn, painted.turn)
  is_surer = after.uncertainty() < before.uncertainty()
  if not before.is_believed() {
    return after.evidence == :plain or (after.evidence == :likely and is_surer)
  }

  // A likely turn that's gone may have been the glints', or have been wiped out with the crumbs.
  if before.evidence == :likely and not after.is_believed() {
    read = if after.error is none { 0.0 } else { after.angle }
    return not is_same_turn(before.angle, read) and (is_surer or not is_erased(painted))
  }

  is_surer
}

// Whether a link was excluded for a turn that glints couldn't have mimicked.
pub fn is_beyond_glints(excluded: Link) -> Bool {
  excluded.is_plainly_too_far()
    and (excluded.own_leverage > few_berries or excluded.turn.angle.abs() > most_mimicked)
}

// The painted link's placement, if it shows that glints were why the other was excluded.
pub fn rescued(excluded: Link, painted: Link) -> Placement? {
  :accepted(placement) = painted.verdict else return none

  // On one dish that showed no turn, it may be that the glints hid the berries.
  is_widespread = painted.own_leverage > turns.widespread_leverage
  if is_erased(painted) and (excluded.turn.is_too_far or is_widespread) { return none }

  left = if painted.turn.evidence == :negligible { 0.0 } else { painted.turn.angle }
  if excluded.turn.is_too_far and is_same_turn(excluded.turn.angle, left) {
    none
  } else {
    placement
  }
}

fn is_erased(painted: Link) -> Bool { painted.leverage < least_leverage * painted.own_leverage }

fn is_same_turn(as_shot: F64, painted: F64) -> Bool {
  (painted - as_shot).abs() < same_turn * as_shot.abs()
}
