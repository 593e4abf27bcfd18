// Aligns a whole stack. No shot is taken on trust: the stack is the largest group that match.

import ./crop { Rectangle }
import ./darkness
import ./food
import ./frame { Frame }
import ./links { Link }
import ./matcher { Matcher }
import ./pair
import ./placement { Placement, unmoved }
import ./tones
import ./verdict { Verdict }

// There's a verdict for each shot, in order. The merged picture is framed like the shot whose index
// is `reference`, so each placement leads from that shot into another. `crop` is the largest
// rectangle of the picture that every accepted shot covers, and is none if they share no pixel.
pub data Alignment { reference: Size, verdicts: List<Verdict>, crop: Rectangle? = none }

// Whether every accepted shot is the same as the reference, so that there's nothing to merge.
pub fn Alignment.accepts_only_copies(self, shots: [[u8]]) -> Bool {
  require @verdicts.size == shots.size, @reference < shots.size
  claim result == every index, verdict in @verdicts {
    verdict is :excluded(_) or shots[index] == shots[@reference]
  }

  for index, verdict in @verdicts {
    if verdict is :accepted(_) and shots[index] != shots[@reference] { return false }
  }

  true
}

// The shots, with no pixels in place of each excluded one.
pub fn Alignment.only_accepted(self, shots: [[u8]]) -> List<[u8]> {
  require @verdicts.size == shots.size
  claim result.size == shots.size
  claim every index, verdict in @verdicts {
    if verdict is :accepted(_) { result[index] == shots[index] } else { result[index].is_empty() }
  }

  List.filled_by(shots.size, index => {
    if @verdicts[index] is :accepted(_) { shots[index] } else { shots[index][..0] }
  })
}

pub fn Alignment.placement_of(self, shot: Int) -> Placement {
  :accepted(placement) = @verdicts[shot] else panic("only accepted shots have a placement")
  placement
}

pub fn Alignment.accepted(self) -> List<Int> {
  List.filled_by(@verdicts.size, index => index).filter(index => @verdicts[index] is :accepted(_))
}

fn Alignment.others(self) -> List<Int> { @accepted().filter(index => index != @reference) }

// The indexes of the accepted shots, with the reference first. The rest are ordered by their
// pixels, so that a shot's place in the stack settles no tie and changes no rounding.
pub fn Alignment.accepted_in_order(self, shots: [[u8]]) -> List<Int> {
  [@reference] + @others().sorted_by(index => shots[index])
}

// There's a verdict for each shot, and the reference is accepted just where it is.
pub spec fn Alignment.is_sound(self, shot_count: Int) -> Bool {
  @verdicts.size == shot_count
    and @reference < shot_count
    and @verdicts[@reference] == :accepted(unmoved)
}

pub spec fn Alignment.accepts_same_shots(self, other: Alignment) -> Bool {
  @verdicts.size == other.verdicts.size and every index, verdict in @verdicts {
    (verdict is :accepted(_)) == (other.verdicts[index] is :accepted(_))
  }
}

spec fn are_copies(shots: [[u8]]) -> Bool {
  every shot in shots { shot == shots[0] }
}

spec fn are_accepted(verdicts: [Verdict]) -> Bool {
  every verdict in verdicts { verdict is :accepted(_) }
}

pub fn workspace_size(frame: Frame) -> Size { 2 * tones.size(frame) }

// The picture is framed like the named shot if that's accepted, or else like the most magnified.
pub fn align(frame: Frame, shots: [[u8]], edit workspace: [F32], named: Size? = none) -> Alignment {
  require shots.size > 0, workspace.size >= workspace_size(frame)
  claim result.is_sound(shots.size)
  claim if are_copies(shots) { are_accepted(result.verdicts) }
  claim if result.crop is some(found) { found.is_covered(frame, frame, result.verdicts) }

  anchored = align_with_anchor(frame, shots, edit workspace)
  anchored.framed_like(frame, anchored.framing_shot(named))
}

// The reference is the shot that the rest were aligned with, and there's no rectangle yet.
fn align_with_anchor(frame: Frame, shots: [[u8]], edit workspace: [F32]) -> Alignment {
  require shots.size > 0
  claim result.verdicts.size == shots.size
  claim if are_copies(shots) { are_accepted(result.verdicts) }

  indexes = List.filled_by(shots.size, index => index)
  voters = darkness.voters(frame, shots, indexes)
  if voters.size == shots.size { return align_voters(frame, shots, edit workspace) }

  // Nearly black shots are left aside until the rest are aligned, so they change nothing for those.
  lit = align_voters(frame, voters.map(index => shots[index]), edit workspace)
  reference = voters[lit.reference]
  var matcher = Matcher(frame, shots), verdicts = List<Verdict>(), dark = List<Int>()
  for index in indexes {
    if voters.find(index) is some(at) {
      verdicts.push(lit.verdicts[at])
    } else {
      verdicts.push(matcher.link(reference, index, edit workspace).verdict)
      dark.push(index)
    }
  }

  var alignment = Alignment { reference, verdicts }
  alignment.gather(dark, edit matcher, edit workspace)
  alignment
}

fn align_voters(frame: Frame, shots: [[u8]], edit workspace: [F32]) -> Alignment {
  require shots.size > 0
  claim result.is_sound(shots.size)
  claim if are_copies(shots) { are_accepted(result.verdicts) }

  // The middle of a stack is nearest in focus to all the rest, so it's tried first. Another is
  // passed over only if it couldn't do better, so the same shots are accepted in any order.
  indexes = List.filled_by(shots.size, index => index)
  middle = middle_of(shots, indexes)
  anchors = indexes.sorted_by(index => (index - middle).abs())
  var matcher = Matcher(frame, shots)
  var best = group_around(edit matcher, anchors[0], edit workspace)
  var settled = Set.of(best.settled())
  for anchor in anchors[1..] {
    if best.is_whole and 2 * best.support() > shots.size { break }
    if settled.has(anchor) { continue }

    group = group_around(edit matcher, anchor, edit workspace)
    settled.extend(group.settled())
    if group.rank(shots) > best.rank(shots) { best = group }
  }

  best = centered(edit matcher, best, edit workspace)
  var alignment = improved(edit matcher, best, edit workspace)
  alignment.straighten(edit matcher, edit workspace)
  alignment.retrace(edit matcher, edit workspace)
  alignment
}

// Of two shots in the middle, their pixels decide, so that a reversed stack has the same middle.
fn middle_of(shots: [[u8]], indexes: [Int]) -> Int {
  (lower, upper) = (indexes[(indexes.size - 1) / 2], indexes[indexes.size / 2])
  if shots[lower] < shots[upper] { lower } else { upper }
}

// Strays move the middle of a stack, and each anchor gives slightly different placements. So a
// group is aligned again around its own middle, unless that would lose shots.
fn centered(edit matcher: Matcher, take group: Group, edit workspace: [F32]) -> Group {
  proved require group.alignment.is_sound(matcher.shots.size)
  proved require if are_copies(matcher.shots) { are_accepted(group.alignment.verdicts) }
  claim result.alignment.is_sound(matcher.shots.size)
  claim if are_copies(matcher.shots) { are_accepted(result.alignment.verdicts) }

  middle = middle_of(matcher.shots, group.alignment.accepted())
  if middle == group.alignment.reference { return group }

  next = group_around(edit matcher, middle, edit workspace)
  if next.has_same_shots(group) { next } else { group }
}

// An anchor that missed focus places the good shots only roughly. So where there's a sign of that,
// its neighbors are tried in its place.
fn improved(edit matcher: Matcher, take group: Group, edit workspace: [F32]) -> Alignment {
  proved require group.alignment.is_sound(matcher.shots.size)
  proved require if are_copies(matcher.shots) { are_accepted(group.alignment.verdicts) }
  claim result.is_sound(matcher.shots.size)
  claim if are_copies(matcher.shots) { are_accepted(result.verdicts) }

  // They're ordered by their pixels, so that a reversed stack settles a tie in the same way.
  rivals = group.loose_neighbors(matcher.frame).sorted_by(index => matcher.shots[index])
  var best = group
  for anchor in rivals {
    next = group_around(edit matcher, anchor, edit workspace)
    if next.has_same_shots(best) and next.shared_bands.sum() > best.shared_bands.sum() {
      best = next
    }
  }

  best.alignment
}

// Neighbors in a stack share at least this many bands, unless one is blurred all over.
const close_bands = 3

// The anchor's neighbors that share no fine detail with it. Two shots alone have no better anchor.
fn Group.loose_neighbors(self, frame: Frame) -> List<Int> {
  others = @alignment.others()
  if others.size < 2 { return [] }

  least = min(close_bands, pair.band_count(frame))
  on_either_side(others, @alignment.reference).filter(index => @shared_bands[index] < least)
}

// The nearest of some sorted indexes that's below another, and the nearest that's above it.
fn on_either_side(indexes: [Int], index: Int) -> [Int] {
  above = indexes.partition_point(other => other < index)
  indexes[max(above - 1, 0)..min(above + 1, indexes.size)]
}

// The shots that can be reached from one shot, their anchor. `contrast` is the most that any of
// them has, and `shared_bands` has how many each shot shares with the anchor. A group is whole if
// none of its shots lines up with one outside it, so that no other anchor could add to it. If it
// isn't, `doubts` is how many of them may be turned from this anchor.
type Group {
  alignment: Alignment,
  contrast: F32,
  shared_bands: List<Int>,
  is_whole: Bool,
  doubts: Int,
}

// Blank shots don't outvote real ones, however many there are.
fn Group.support(self) -> Int {
  if @contrast == 0.0 { 0 } else { @alignment.accepted().size }
}

// Doubts settle a tie between a straight shot and a turned one, if a blurred one matches both. Then
// contrast does, as between one good shot and one of pure noise. Then the pixels do, and never the
// order.
fn Group.rank(self, shots: [[u8]]) -> (Int, Int, F32, Int, List<[u8]>) {
  members = @alignment.accepted()
  (@support(), -@doubts, @contrast, members.size, members.map(index => shots[index]).sorted())
}

// The shots that needn't be tried as anchors after this one.
fn Group.settled(self) -> List<Int> {
  if @is_whole { @alignment.accepted() } else { [] }
}

fn Group.has_same_shots(self, other: Group) -> Bool {
  @alignment.accepted() == other.alignment.accepted()
}

// Aligns each shot with the anchor. The ends of a deep stack may be too unlike it in focus, so a
// shot that doesn't match gets a second try, against the nearest accepted shot on the way there.
fn group_around(edit matcher: Matcher, anchor: Size, edit workspace: [F32]) -> Group {
  require anchor < matcher.shots.size
  claim result.alignment.is_sound(matcher.shots.size)
  claim if are_copies(matcher.shots) { are_accepted(result.alignment.verdicts) }

  count = matcher.shots.size
  var verdicts = List.filled(count, Verdict.accepted(unmoved))
  var shared_bands = List.filled(count, 0)
  for direction in [-1, 1] {
    var neighbor = anchor, to_neighbor = unmoved, index = anchor + direction
    while 0 <= index < count {
      link = matcher.link(anchor, index, edit workspace)
      verdicts[index] = link.verdict
      shared_bands[index] = link.shared_bands
      if link.verdict is :excluded(_)
          and neighbor != anchor
          and matcher.link(neighbor, index, edit workspace).verdict is :accepted(step) {
        verdicts[index] = :accepted(to_neighbor.then(step))
      }

      if verdicts[index] is :accepted(placement) { (neighbor, to_neighbor) = (index, placement) }
      index += direction
    }
  }

  var alignment = Alignment { reference: anchor, verdicts }
  alignment.gather(List.filled_by(count, index => index), edit matcher, edit workspace)
  is_clean = alignment.weed(edit matcher, edit workspace)
  is_straight = alignment.weed_turned(edit matcher, edit workspace)
  contrast = matcher.contrast_among(anchor, alignment.accepted(), edit workspace)
  is_whole = is_clean and is_straight

  // A whole group gets just one anchor, so its doubts would depend on the order.
  links = alignment.links(edit matcher, edit workspace)
  doubts = if is_whole { 0 } else { links.count(((_, link)) => link.is_in_doubt()) }
  Group { alignment, contrast, shared_bands, is_whole, doubts }
}

// The other accepted shots in order, each with its link from the anchor.
fn Alignment.links(self, edit matcher: Matcher, edit workspace: [F32]) -> List<(Int, Link)> {
  var links = List<(Int, Link)>()
  for index in @accepted_in_order(matcher.shots)[1..] {
    links.push((index, matcher.link(@reference, index, edit workspace)))
  }

  links
}

// Accepts each candidate that lines up with any accepted shot.
fn Alignment.gather(edit self, candidates: [Int], edit matcher: Matcher, edit workspace: [F32]) {
  claim @reference == old @reference and @verdicts.size == old @verdicts.size
  claim every index, verdict in old @verdicts {
    if verdict is :accepted(_) { identical(@verdicts[index], verdict) }
  }

  left_out = candidates.filter(index => @verdicts[index] is :excluded(_))
  if left_out.is_empty() { return }

  var members = @accepted_in_order(matcher.shots), done = 0
  while done < members.size {
    member = members[done]
    done += 1
    for index in left_out {
      if @verdicts[index] is :accepted(_) { continue }
      step = matcher.place_any_way(member, index, edit workspace) else continue
      @verdicts[index] = :accepted(@placement_of(member).then(step))
      members.push(index)
    }
  }
}

// Leads from one accepted shot into another.
fn Alignment.between(self, picture: Int, shot: Int) -> Placement {
  @placement_of(shot).seen_from(@placement_of(picture))
}

// Shots that have drifted more degrees apart than this may not match each other.
const drifted = 4.0

// A blurred shot may line up with two that have different food. So each has to agree with the
// anchor, or with the sharpest shot if the anchor is much softer. Returns false if that put one
// out.
fn Alignment.weed(edit self, edit matcher: Matcher, edit workspace: [F32]) -> Bool {
  proved require @is_sound(matcher.shots.size)
  claim @is_sound(matcher.shots.size)
  claim if are_copies(matcher.shots) { identical(@verdicts, old @verdicts) }

  links = @links(edit matcher, edit workspace)
  var witness: Int = @reference, sharper_by = food.softer
  for (index, link) in links {
    if link.sharper_by > sharper_by { (witness, sharper_by) = (index, link.sharper_by) }
  }

  var is_clean = true
  for (index, _) in links {
    if index != @reference and @differs_in_food(witness, index, edit matcher, edit workspace) {
      @verdicts[index] = :excluded(:no_match)
      is_clean = false
    }
  }

  is_clean
}

// Once the camera has drifted, two plates may match by their rims with the food all out of place.
fn Alignment.differs_in_food(
  self,
  witness: Int,
  shot: Int,
  edit matcher: Matcher,
  edit workspace: [F32],
) -> Bool {
  claim if are_copies(matcher.shots) { not result }

  between = @between(witness, shot)
  if between.turn.abs() > drifted {
    return matcher.has_other_food(witness, shot, between, edit workspace)
  }

  matcher.link(witness, shot, edit workspace).has_other_food
    and matcher.place_any_way(witness, shot, edit workspace) is none
}

// Blur or glints can keep the anchor from showing a turn that another shot makes plain. So a shot
// is also compared with the sharpest of the rest, if its turn is in doubt or the anchor is soft.
// And a blurred shot can't vouch for one that's plainly turned from the anchor itself. Returns
// false if that put one out.
fn Alignment.weed_turned(edit self, edit matcher: Matcher, edit workspace: [F32]) -> Bool {
  proved require @is_sound(matcher.shots.size)
  claim @is_sound(matcher.shots.size)
  claim if are_copies(matcher.shots) { identical(@verdicts, old @verdicts) }

  links = @links(edit matcher, edit workspace)
  is_soft = links.any(((_, link)) => link.sharper_by > food.softer)
  sharpest = links.sorted_by(((_, link)) => -link.sharper_by).map(((index, _)) => index)
  var is_straight = true
  for (index, link) in links {
    witness: Int = if link.is_plainly_too_far() {
      @reference
    } else {
      if not link.is_in_doubt() and not is_soft { continue }
      sharpest.first_where(other => other != index and @verdicts[other] is :accepted(_))
        else continue
    }

    if index != @reference
        and @between(witness, index).turn.abs() <= drifted
        and matcher.link(witness, index, edit workspace).is_plainly_too_far()
        and matcher.place_any_way(witness, index, edit workspace) is none {
      @verdicts[index] = :excluded(:turned)
      is_straight = false
    }
  }

  is_straight
}

// Where such a turn is within reach, the sharper shot places the other.
fn Alignment.straighten(edit self, edit matcher: Matcher, edit workspace: [F32]) {
  proved require @is_sound(matcher.shots.size)
  claim @is_sound(matcher.shots.size)
  claim if are_accepted(old @verdicts) { are_accepted(@verdicts) }

  links = @links(edit matcher, edit workspace).sorted_by(((_, link)) => -link.sharper_by)
  is_soft = links.any(((_, link)) => link.sharper_by > food.softer)
  for (index, link) in links {
    if index == @reference or not (link.is_in_doubt() or is_soft) { continue }
    (witness, _) = links.first_where(((other, _)) => other != index) else continue
    :accepted(step) = matcher.link(witness, index, edit workspace).verdict else continue
    if step.is_turned() or (is_soft and @between(witness, index).is_turned()) {
      @verdicts[index] = :accepted(@placement_of(witness).then(step))
    }
  }
}

// Glossy berries on a plate can match by its rim alone, however far the camera has drifted. So
// where it has, each shot is placed again if it can be reached through links that show their turn.
fn Alignment.retrace(edit self, edit matcher: Matcher, edit workspace: [F32]) {
  proved require @is_sound(matcher.shots.size)
  claim @is_sound(matcher.shots.size)
  claim if are_accepted(old @verdicts) { are_accepted(@verdicts) }

  has_drifted = @others().any(index => @placement_of(index).turn.abs() > drifted)
  if not (has_drifted and matcher.has_loose_links()) { return }

  others = @accepted_in_order(matcher.shots)
  var members: List<Int> = [@reference], done = 0
  while done < members.size {
    member = members[done]
    done += 1
    for index in others {
      if index == @reference or members.has(index) { continue }
      link = matcher.link(member, index, edit workspace)
      :accepted(step) = link.verdict else continue
      if link.is_loose() { continue }
      @verdicts[index] = :accepted(@placement_of(member).then(step))
      members.push(index)
    }
  }
}

// An excluded shot can't frame the picture, since nothing says where the others lie in it.
fn Alignment.framing_shot(self, named: Size?) -> Size {
  if named is some(index) and @verdicts[index] is :accepted(_) { index } else { @most_magnified() }
}

// A lens magnifies more at some distances than at others. Framing the picture like the most
// magnified shot lets the others cover it to the edges, where it would otherwise have a soft
// border.
fn Alignment.most_magnified(self) -> Size {
  var shot = @reference, scale = 1.0
  for index, verdict in @verdicts {
    if verdict is :accepted(placement) and placement.scale > scale {
      (shot, scale) = (index, placement.scale)
    }
  }

  shot
}

fn Alignment.framed_like(self, frame: Frame, reference: Size) -> Alignment {
  claim if result.crop is some(found) { found.is_covered(frame, frame, result.verdicts) }
  claim result.is_sound(@verdicts.size)
  claim result.reference == reference and result.accepts_same_shots(self)
  claim if are_accepted(@verdicts) { are_accepted(result.verdicts) }

  framing = @placement_of(reference)
  var verdicts = @verdicts.map(verdict => match verdict {
    :accepted(placement) => Verdict.accepted(placement.seen_from(framing))
    :excluded(_) => verdict
  })

  verdicts[reference] = :accepted(unmoved)
  Alignment { reference, crop: crop.largest(frame, frame, verdicts), verdicts }
}
