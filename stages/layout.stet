// Where a stack's shots lie while it's being aligned, before any is chosen to frame the picture.

import ./links { Link }
import ./matcher { Matcher }
import ./placement { Placement, unmoved }
import ./verdict { Verdict, accepted_among, accepted_from }

// There's a verdict for each shot, in order. The anchor is the shot that the rest were aligned
// with, so each placement leads from that shot into another.
pub data Layout { anchor: Size, verdicts: List<Verdict> }

// There's a verdict for each shot, and the anchor is accepted just where it is.
pub spec fn Layout.is_sound(self, shot_count: Int) -> Bool {
  @verdicts.size == shot_count and @anchor < shot_count and @verdicts[@anchor] == :accepted(unmoved)
}

pub spec fn are_copies(shots: [[u8]]) -> Bool {
  every shot in shots { shot == shots[0] }
}

pub spec fn are_accepted(verdicts: [Verdict]) -> Bool {
  every verdict in verdicts { verdict is :accepted(_) }
}

pub fn Layout.placement_of(self, shot: Int) -> Placement { @verdicts[shot].placement() }

pub fn Layout.accepted(self) -> List<Int> { accepted_among(@verdicts) }

pub fn Layout.others(self) -> List<Int> { @accepted().filter(index => index != @anchor) }

// The indexes of the accepted shots, with the anchor first and the rest ordered by their pixels.
pub fn Layout.accepted_in_order(self, shots: [[u8]]) -> List<Int> {
  accepted_from(@anchor, @verdicts, shots)
}

// The other accepted shots in order, each with its link from the anchor.
pub fn Layout.links(self, edit matcher: Matcher, edit workspace: [F32]) -> List<(Int, Link)> {
  var links = List<(Int, Link)>()
  for index in @accepted_in_order(matcher.shots)[1..] {
    links.push((index, matcher.link(@anchor, index, edit workspace)))
  }

  links
}

// Accepts each candidate that lines up with any accepted shot.
pub fn Layout.gather(edit self, candidates: [Int], edit matcher: Matcher, edit workspace: [F32]) {
  claim @anchor == old @anchor and @verdicts.size == old @verdicts.size
  claim every index, verdict in old @verdicts {
    if verdict is :accepted(_) { identical(@verdicts[index], verdict) }
  }

  left_out = candidates.filter(index => @verdicts[index] is :excluded(_))
  if left_out.is_empty() { return }

  @place_outward(@accepted_in_order(matcher.shots), left_out, (placed, shot) => {
    matcher.place_any_way(placed, shot, edit workspace)
  })
}

// Places each candidate that can be reached from the `starts`, in as few steps as it takes. A step
// leads from a shot that's been placed into a candidate, and is none if they don't line up.
pub fn Layout.place_outward(
  edit self,
  take starts: List<Int>,
  candidates: [Int],
  step_between: fn(Int, Int) -> Placement?,
) {
  claim @anchor == old @anchor and @verdicts.size == old @verdicts.size
  claim every index, verdict in old @verdicts {
    identical(@verdicts[index], verdict)
      or (candidates.has(index) and @verdicts[index] is :accepted(_))
  }

  var placed = starts, is_reached = List.filled(candidates.size, false), done = 0
  while done < placed.size {
    from = placed[done]
    done += 1
    for at, shot in candidates {
      if is_reached[at] { continue }
      step = step_between(from, shot) else continue
      @place_from(from, shot, step)
      is_reached[at] = true
      placed.push(shot)
    }
  }
}

// Accepts a shot where a step from an accepted one leads.
pub fn Layout.place_from(edit self, from: Int, shot: Int, step: Placement) {
  @verdicts[shot] = :accepted(@placement_of(from).then(step))
}

// Leads from one accepted shot into another.
pub fn Layout.between(self, picture: Int, shot: Int) -> Placement {
  @placement_of(shot).seen_from(@placement_of(picture))
}
