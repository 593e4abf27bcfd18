// Where a stack's shots lie while it's being aligned, before any is chosen to frame the picture.

import ./links { Link }
import ./matcher { Matcher }
import ./placement { Placement, unmoved }
import ./verdict { Verdict, accepted_among, accepted_from }

// There's a verdict for each shot, in order. The anchor is the shot that the rest were aligned
// with, so each placement leads from that shot into another.
pub data Layout { anchor: Size, verdicts: List<Verdict> }

// There's a verdict for each shot, and the anchor is accepted just where it is.
pub spec fn Layout.is_sound(self, shot_count: Int) -> Bool {
  @verdicts.size == shot_count and @anchor < shot_count and @verdicts[@anchor] == :accepted(unmoved)
}

pub spec fn are_copies(shots: [[u8]]) -> Bool {
  every shot in shots { shot == shots[0] }
}

pub spec fn are_accepted(verdicts: [Verdict]) -> Bool {
  every verdict in verdicts { verdict is :accepted(_) }
}

pub fn Layout.placement_of(self, shot: Int) -> Placement { @verdicts[shot].placement() }

pub fn Layout.accepted(self) -> List<Int> { accepted_among(@verdicts) }

pub fn Layout.others(self) -> List<Int> { @accepted().filter(index => index != @anchor) }

// The indexes of the accepted shots, with the anchor first and the rest ordered by their pixels.
pub fn Layout.accepted_in_order(self, shots: [[u8]]) -> List<Int> {
  accepted_from(@anchor, @verdicts, shots)
}

// The other accepted shots in order, each with its link from the anchor.
pub fn Layout.links(self, edit matcher: Matcher, edit workspace: [F32]) -> List<(Int, Link)> {
  var links = List<(Int, Link)>()
  for index in @accepted_in_order(matcher.shots)[1..] {
    links.push((index, matcher.link(@anchor, index, edit workspace)))
  }

  links
}

// Accepts each candidate that lines up with any accepted shot.
pub fn Layout.gather(edit self, candidates: [Int], edit matcher: Matcher, edit workspace: [F32]) {
  claim @anchor == old @anchor and @verdicts.size == old @verdicts.size
  claim every index, verdict in old @verdicts {
    if verdict is :accepted(_) { identical(@verdicts[index], verdict) }
  }

  left_out = candidates.filter(index => @verdicts[index] is :excluded(_))
  if left_out.is_empty() { return }

  var members = @accepted_in_order(matcher.shots), done = 0
  while done < members.size {
    member = members[done]
    done += 1
    for index in left_out {
      if @verdicts[index] is :accepted(_) { continue }
      step = matcher.place_any_way(member, index, edit workspace) else continue
      @verdicts[index] = :accepted(@placement_of(member).then(step))
      members.push(index)
    }
  }
}

// Leads from one accepted shot into another.
pub fn Layout.between(self, picture: Int, shot: Int) -> Placement {
  @placement_of(shot).seen_from(@placement_of(picture))
}
