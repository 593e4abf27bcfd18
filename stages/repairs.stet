// Mends what aligning each shot with the anchor can get wrong, since blur and round plates let
// shots match that shouldn't. Two passes put shots out, and two place them again.

import ./food
import ./layout { Layout, are_accepted, are_copies }
import ./matcher { Matcher }

// Shots that have drifted more degrees apart than this may not match each other.
const drifted = 4.0

// A blurred shot may line up with two that have different food. So each has to agree with the
// anchor, or with the sharpest shot if the anchor is much softer. Returns false if that put one
// out.
pub fn weed(edit layout: Layout, edit matcher: Matcher, edit workspace: [F32]) -> Bool {
  proved require layout.is_sound(matcher.shots.size)
  claim layout.is_sound(matcher.shots.size)
  claim if are_copies(matcher.shots) { identical(layout.verdicts, old layout.verdicts) }

  links = layout.links(edit matcher, edit workspace)
  var witness: Int = layout.anchor, sharper_by = food.softer
  for (index, link) in links {
    if link.sharper_by > sharper_by { (witness, sharper_by) = (index, link.sharper_by) }
  }

  var is_clean = true
  for (index, _) in links {
    if index != layout.anchor
        and differs_in_food(layout, witness, index, edit matcher, edit workspace) {
      layout.verdicts[index] = :excluded(:no_match)
      is_clean = false
    }
  }

  is_clean
}

// Once the camera has drifted, two plates may match by their rims with the food all out of place.
fn differs_in_food(
  layout: Layout,
  witness: Int,
  shot: Int,
  edit matcher: Matcher,
  edit workspace: [F32],
) -> Bool {
  claim if are_copies(matcher.shots) { not result }

  between = layout.between(witness, shot)
  if between.turn.abs() > drifted {
    return matcher.has_other_food(witness, shot, between, edit workspace)
  }

  matcher.link(witness, shot, edit workspace).has_other_food
    and matcher.place_any_way(witness, shot, edit workspace) is none
}

// Blur or glints can keep the anchor from showing a turn that another shot makes plain. So a shot
// is also compared with the sharpest of the rest, if its turn is in doubt or the anchor is soft.
// And a blurred shot can't vouch for one that's plainly turned from the anchor itself. Returns
// false if that put one out.
pub fn weed_turned(edit layout: Layout, edit matcher: Matcher, edit workspace: [F32]) -> Bool {
  proved require layout.is_sound(matcher.shots.size)
  claim layout.is_sound(matcher.shots.size)
  claim if are_copies(matcher.shots) { identical(layout.verdicts, old layout.verdicts) }

  links = layout.links(edit matcher, edit workspace)
  is_soft = links.any(((_, link)) => link.sharper_by > food.softer)
  sharpest = links.sorted_by(((_, link)) => -link.sharper_by).map(((index, _)) => index)
  var is_straight = true
  for (index, link) in links {
    witness: Int = if link.is_plainly_too_far() {
      layout.anchor
    } else {
      if not link.is_in_doubt() and not is_soft { continue }
      sharpest.first_where(other => other != index and layout.verdicts[other] is :accepted(_))
        else continue
    }

    if index != layout.anchor
        and layout.between(witness, index).turn.abs() <= drifted
        and matcher.link(witness, index, edit workspace).is_plainly_too_far()
        and matcher.place_any_way(witness, index, edit workspace) is none {
      layout.verdicts[index] = :excluded(:turned)
      is_straight = false
    }
  }

  is_straight
}

// Where such a turn is within reach, the sharper shot places the other.
pub fn straighten(edit layout: Layout, edit matcher: Matcher, edit workspace: [F32]) {
  proved require layout.is_sound(matcher.shots.size)
  claim layout.is_sound(matcher.shots.size)
  claim if are_accepted(old layout.verdicts) { are_accepted(layout.verdicts) }

  links = layout.links(edit matcher, edit workspace).sorted_by(((_, link)) => -link.sharper_by)
  is_soft = links.any(((_, link)) => link.sharper_by > food.softer)
  for (index, link) in links {
    if index == layout.anchor or not (link.is_in_doubt() or is_soft) { continue }
    (witness, _) = links.first_where(((other, _)) => other != index) else continue
    :accepted(step) = matcher.link(witness, index, edit workspace).verdict else continue
    if step.is_turned() or (is_soft and layout.between(witness, index).is_turned()) {
      layout.verdicts[index] = :accepted(layout.placement_of(witness).then(step))
    }
  }
}

// Glossy berries on a plate can match by its rim alone, however far the camera has drifted. So
// where it has, each shot is placed again if it can be reached through links that show their turn.
pub fn retrace(edit layout: Layout, edit matcher: Matcher, edit workspace: [F32]) {
  proved require layout.is_sound(matcher.shots.size)
  claim layout.is_sound(matcher.shots.size)
  claim if are_accepted(old layout.verdicts) { are_accepted(layout.verdicts) }

  has_drifted = layout.others().any(index => layout.placement_of(index).turn.abs() > drifted)
  if not (has_drifted and matcher.has_loose_links()) { return }

  others = layout.accepted_in_order(matcher.shots)
  var members: List<Int> = [layout.anchor], done = 0
  while done < members.size {
    member = members[done]
    done += 1
    for index in others {
      if index == layout.anchor or members.has(index) { continue }
      link = matcher.link(member, index, edit workspace)
      :accepted(step) = link.verdict else continue
      if link.is_loose() { continue }
      layout.verdicts[index] = :accepted(layout.placement_of(member).then(step))
      members.push(index)
    }
  }
}
