// Chooses which shots make up the stack, and which is their anchor. No shot is taken on trust: the
// stack is the largest group that match.

import ./frame { Frame }
import ./layout { Layout, are_accepted, are_copies }
import ./matcher { Matcher }
import ./pair
import ./placement { unmoved }
import ./repairs
import ./verdict { Verdict }

// Aligns the shots, and excludes all but the best group.
pub fn best_layout(frame: Frame, shots: [[u8]], edit workspace: [F32]) -> Layout {
  require shots.size > 0
  claim result.is_sound(shots.size)
  claim if are_copies(shots) { are_accepted(result.verdicts) }

  // The middle of a stack is nearest in focus to all the rest, so it's tried first. Another is
  // passed over only if it couldn't do better, so the same shots are accepted in any order.
  indexes = List.filled_by(shots.size, index => index)
  middle = middle_of(shots, indexes)
  anchors = indexes.sorted_by(index => (index - middle).abs())
  var matcher = Matcher(frame, shots)
  var best = group_around(edit matcher, anchors[0], edit workspace)
  var settled = Set.of(best.settled())
  for anchor in anchors[1..] {
    if best.is_whole and 2 * best.support() > shots.size { break }
    if settled.has(anchor) { continue }

    group = group_around(edit matcher, anchor, edit workspace)
    settled.extend(group.settled())
    if group.rank(shots) > best.rank(shots) { best = group }
  }

  best = centered(edit matcher, best, edit workspace)
  var layout = improved(edit matcher, best, edit workspace)
  repairs.straighten(edit layout, edit matcher, edit workspace)
  repairs.retrace(edit layout, edit matcher, edit workspace)
  layout
}

// Of two shots in the middle, their pixels decide, so that a reversed stack has the same middle.
fn middle_of(shots: [[u8]], indexes: [Int]) -> Int {
  (lower, upper) = (indexes[(indexes.size - 1) / 2], indexes[indexes.size / 2])
  if shots[lower] < shots[upper] { lower } else { upper }
}

// Strays move the middle of a stack, and each anchor gives slightly different placements. So a
// group is aligned again around its own middle, unless that would lose shots.
fn centered(edit matcher: Matcher, take group: Group, edit workspace: [F32]) -> Group {
  proved require group.layout.is_sound(matcher.shots.size)
  proved require if are_copies(matcher.shots) { are_accepted(group.layout.verdicts) }
  claim result.layout.is_sound(matcher.shots.size)
  claim if are_copies(matcher.shots) { are_accepted(result.layout.verdicts) }

  middle = middle_of(matcher.shots, group.layout.accepted())
  if middle == group.layout.anchor { return group }

  next = group_around(edit matcher, middle, edit workspace)
  if next.has_same_shots(group) { next } else { group }
}

// An anchor that missed focus places the good shots only roughly. So where there's a sign of that,
// its neighbors are tried in its place.
fn improved(edit matcher: Matcher, take group: Group, edit workspace: [F32]) -> Layout {
  proved require group.layout.is_sound(matcher.shots.size)
  proved require if are_copies(matcher.shots) { are_accepted(group.layout.verdicts) }
  claim result.is_sound(matcher.shots.size)
  claim if are_copies(matcher.shots) { are_accepted(result.verdicts) }

  // They're ordered by their pixels, so that a reversed stack settles a tie in the same way.
  rivals = group.loose_neighbors(matcher.frame).sorted_by(index => matcher.shots[index])
  var best = group
  for anchor in rivals {
    next = group_around(edit matcher, anchor, edit workspace)
    if next.has_same_shots(best) and next.shared_bands.sum() > best.shared_bands.sum() {
      best = next
    }
  }

  best.layout
}

// Neighbors in a stack share at least this many bands, unless one is blurred all over.
const close_bands = 3

// The anchor's neighbors that share no fine detail with it. Two shots alone have no better anchor.
fn Group.loose_neighbors(self, frame: Frame) -> List<Int> {
  others = @layout.others()
  if others.size < 2 { return [] }

  least = min(close_bands, pair.band_count(frame))
  on_either_side(others, @layout.anchor).filter(index => @shared_bands[index] < least)
}

// The nearest of some sorted indexes that's below another, and the nearest that's above it.
fn on_either_side(indexes: [Int], index: Int) -> [Int] {
  above = indexes.partition_point(other => other < index)
  indexes[max(above - 1, 0)..min(above + 1, indexes.size)]
}

// The shots that can be reached from one shot, their anchor. `contrast` is the most that any of
// them has, and `shared_bands` has how many each shot shares with the anchor. A group is whole if
// none of its shots lines up with one outside it, so that no other anchor could add to it. If it
// isn't, `doubts` is how many of them may be turned from this anchor.
type Group { layout: Layout, contrast: F32, shared_bands: List<Int>, is_whole: Bool, doubts: Int }

// Blank shots don't outvote real ones, however many there are.
fn Group.support(self) -> Int {
  if @contrast == 0.0 { 0 } else { @layout.accepted().size }
}

// Doubts settle a tie between a straight shot and a turned one, if a blurred one matches both. Then
// contrast does, as between one good shot and one of pure noise. Then the pixels do, and never the
// order.
fn Group.rank(self, shots: [[u8]]) -> (Int, Int, F32, Int, List<[u8]>) {
  members = @layout.accepted()
  (@support(), -@doubts, @contrast, members.size, members.map(index => shots[index]).sorted())
}

// The shots that needn't be tried as anchors after this one.
fn Group.settled(self) -> List<Int> {
  if @is_whole { @layout.accepted() } else { [] }
}

fn Group.has_same_shots(self, other: Group) -> Bool {
  @layout.accepted() == other.layout.accepted()
}

// Aligns each shot with the anchor. The ends of a deep stack may be too unlike it in focus, so a
// shot that doesn't match gets a second try, against the nearest accepted shot on the way there.
fn group_around(edit matcher: Matcher, anchor: Size, edit workspace: [F32]) -> Group {
  require anchor < matcher.shots.size
  claim result.layout.is_sound(matcher.shots.size)
  claim if are_copies(matcher.shots) { are_accepted(result.layout.verdicts) }

  count = matcher.shots.size
  var verdicts = List.filled(count, Verdict.accepted(unmoved))
  var shared_bands = List.filled(count, 0)
  for direction in [-1, 1] {
    var neighbor = anchor, to_neighbor = unmoved, index = anchor + direction
    while 0 <= index < count {
      link = matcher.link(anchor, index, edit workspace)
      verdicts[index] = link.verdict
      shared_bands[index] = link.shared_bands
      if link.verdict is :excluded(_)
          and neighbor != anchor
          and matcher.link(neighbor, index, edit workspace).verdict is :accepted(step) {
        verdicts[index] = :accepted(to_neighbor.then(step))
      }

      if verdicts[index] is :accepted(placement) { (neighbor, to_neighbor) = (index, placement) }
      index += direction
    }
  }

  var layout = Layout { anchor, verdicts }
  layout.gather(List.filled_by(count, index => index), edit matcher, edit workspace)
  is_clean = repairs.weed_other_food(edit layout, edit matcher, edit workspace)
  is_straight = repairs.weed_turned(edit layout, edit matcher, edit workspace)
  contrast = matcher.contrast_among(anchor, layout.accepted(), edit workspace)
  is_whole = is_clean and is_straight

  // A whole group gets just one anchor, so its doubts would depend on the order.
  links = layout.links(edit matcher, edit workspace)
  doubts = if is_whole { 0 } else { links.count(((_, link)) => link.is_in_doubt()) }
  Group { layout, contrast, shared_bands, is_whole, doubts }
}
