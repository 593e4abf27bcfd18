// Mends what aligning each shot with the anchor can get wrong, since blur and round plates let
// shots match that shouldn't. Two passes put shots out, and two place them again.

import ./food
import ./layout { Layout, are_accepted, are_copies }
import ./links { Link }
import ./matcher { Matcher }

// Shots that have drifted more degrees apart than this may not match each other.
const drifted = 4.0

// The accepted shots other than the anchor, each with its link from that. A witness is a shot that
// another is checked against, where the anchor may not be sharp enough to tell.
type Witnesses { in_order: List<(Int, Link)>, sharpest_first: List<(Int, Link)> }

fn Witnesses.new(layout: Layout, edit matcher: Matcher, edit workspace: [F32]) -> Witnesses {
  links = layout.links(edit matcher, edit workspace)
  Witnesses { sharpest_first: links.sorted_by(((_, link)) => -link.sharper_by), in_order: links }
}

// The sharpest shot, if the anchor is much softer than that.
fn Witnesses.in_place_of_anchor(self) -> Int? {
  (index, link) = try @sharpest_first.first()
  if link.sharper_by > food.softer { index } else { none }
}

fn Witnesses.is_anchor_soft(self) -> Bool { @in_place_of_anchor() is not none }

// Blur or glints can keep the anchor from showing a turn that another shot makes plain. So if a
// shot's turn is in doubt or the anchor is soft, this is the sharpest other that's still accepted.
fn Witnesses.of_turn(self, layout: Layout, shot: Int, link: Link) -> Int? {
  if not (link.is_in_doubt() or @is_anchor_soft()) { return none }

  @sharpest_first.first_where(
    ((other, _)) => other != shot and layout.verdicts[other] is :accepted(_)
  )?.0
}

// A blurred shot may line up with two that have different food. So each has to agree with the
// anchor, or with the sharpest shot if the anchor is much softer. Returns false if that put one
// out.
pub fn weed_other_food(edit layout: Layout, edit matcher: Matcher, edit workspace: [F32]) -> Bool {
  proved require layout.is_sound(matcher.shots.size)
  claim layout.is_sound(matcher.shots.size)
  claim if are_copies(matcher.shots) { identical(layout.verdicts, old layout.verdicts) }

  witnesses = Witnesses(layout, edit matcher, edit workspace)
  witness = witnesses.in_place_of_anchor() else layout.anchor
  var is_clean = true
  for (index, _) in witnesses.in_order {
    if index != layout.anchor
        and differs_in_food(layout, witness, index, edit matcher, edit workspace) {
      layout.verdicts[index] = :excluded(:no_match)
      is_clean = false
    }
  }

  is_clean
}

// Once the camera has drifted, two plates may match by their rims with the food all out of place.
fn differs_in_food(
  layout: Layout,
  witness: Int,
  shot: Int,
  edit matcher: Matcher,
  edit workspace: [F32],
) -> Bool {
  claim if are_copies(matcher.shots) { not result }

  between = layout.between(witness, shot)
  if between.turn.abs() > drifted {
    return matcher.has_other_food(witness, shot, between, edit workspace)
  }

  matcher.link(witness, shot, edit workspace).has_other_food
    and matcher.place_any_way(witness, shot, edit workspace) is none
}

// Puts out each shot that's plainly turned too far from its witness. That's the anchor if it shows
// such a turn itself, since a blurred shot can't vouch against it. Returns false if it put one out.
pub fn weed_turned(edit layout: Layout, edit matcher: Matcher, edit workspace: [F32]) -> Bool {
  proved require layout.is_sound(matcher.shots.size)
  claim layout.is_sound(matcher.shots.size)
  claim if are_copies(matcher.shots) { identical(layout.verdicts, old layout.verdicts) }

  witnesses = Witnesses(layout, edit matcher, edit workspace)
  var is_straight = true
  for (index, link) in witnesses.in_order {
    witness: Int = if link.is_plainly_too_far() {
      layout.anchor
    } else {
      witnesses.of_turn(layout, index, link) else continue
    }

    if index != layout.anchor
        and layout.between(witness, index).turn.abs() <= drifted
        and matcher.link(witness, index, edit workspace).is_plainly_too_far()
        and matcher.place_any_way(witness, index, edit workspace) is none {
      layout.verdicts[index] = :excluded(:turned)
      is_straight = false
    }
  }

  is_straight
}

// Places a shot again from its witness, if that shows a turn which is within reach. It does so too
// if a soft anchor put a turn between them that the witness doesn't show.
pub fn straighten(edit layout: Layout, edit matcher: Matcher, edit workspace: [F32]) {
  proved require layout.is_sound(matcher.shots.size)
  claim layout.is_sound(matcher.shots.size)
  claim if are_accepted(old layout.verdicts) { are_accepted(layout.verdicts) }

  witnesses = Witnesses(layout, edit matcher, edit workspace)
  for (index, link) in witnesses.sharpest_first {
    if index == layout.anchor { continue }
    witness = witnesses.of_turn(layout, index, link) else continue
    :accepted(step) = matcher.link(witness, index, edit workspace).verdict else continue
    if step.is_turned()
        or (witnesses.is_anchor_soft() and layout.between(witness, index).is_turned()) {
      layout.place_from(witness, index, step)
    }
  }
}

// Glossy berries on a plate can match by its rim alone, however far the camera has drifted. So
// where it has, each shot is placed again if it can be reached through links that show their turn.
pub fn retrace(edit layout: Layout, edit matcher: Matcher, edit workspace: [F32]) {
  proved require layout.is_sound(matcher.shots.size)
  claim layout.is_sound(matcher.shots.size)
  claim if are_accepted(old layout.verdicts) { are_accepted(layout.verdicts) }

  has_drifted = layout.others().any(index => layout.placement_of(index).turn.abs() > drifted)
  if not (has_drifted and matcher.has_loose_links()) { return }

  others = layout.accepted_in_order(matcher.shots).filter(index => index != layout.anchor)
  layout.place_outward([layout.anchor], others, (placed, shot) => {
    link = matcher.link(placed, shot, edit workspace)
    if link.verdict is :accepted(step) and not link.is_loose() { step } else { none }
  })
}
