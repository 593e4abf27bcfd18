// Aligns a whole stack, and frames the picture.

import ./alignment { Alignment }
import ./darkness
import ./frame { Frame }
import ./framing
import ./groups
import ./layout { Layout, are_accepted, are_copies }
import ./matcher { Matcher }
import ./tones
import ./verdict { Verdict }

pub fn workspace_size(frame: Frame) -> Size { 2 * tones.size(frame) }

// The picture is framed like the named shot if that's accepted, or else like the most magnified.
pub fn align(frame: Frame, shots: [[u8]], edit workspace: [F32], named: Size? = none) -> Alignment {
  require shots.size > 0, workspace.size >= workspace_size(frame)
  claim result.is_sound(shots.size)
  claim if are_copies(shots) { are_accepted(result.verdicts) }
  claim if result.crop is some(found) { found.is_covered(frame, frame, result.verdicts) }

  layout = lay_out(frame, shots, edit workspace)
  framing.framed_like(layout, frame, framing.shot_for(layout, named))
}

fn lay_out(frame: Frame, shots: [[u8]], edit workspace: [F32]) -> Layout {
  require shots.size > 0
  claim result.verdicts.size == shots.size
  claim if are_copies(shots) { are_accepted(result.verdicts) }

  indexes = List.filled_by(shots.size, index => index)
  voters = darkness.voters(frame, shots, indexes)
  if voters.size == shots.size { return groups.best_layout(frame, shots, edit workspace) }

  // Nearly black shots are left aside until the rest are aligned, so they change nothing for those.
  lit = groups.best_layout(frame, voters.map(index => shots[index]), edit workspace)
  anchor = voters[lit.anchor]
  var matcher = Matcher(frame, shots), verdicts = List<Verdict>(), dark = List<Int>()
  for index in indexes {
    if voters.find(index) is some(at) {
      verdicts.push(lit.verdicts[at])
    } else {
      verdicts.push(matcher.link(anchor, index, edit workspace).verdict)
      dark.push(index)
    }
  }

  var layout = Layout { anchor, verdicts }
  layout.gather(dark, edit matcher, edit workspace)
  layout
}
