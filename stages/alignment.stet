// Aligns a whole stack. No shot is taken on trust: the stack is the largest group that match.

import ./frame { Frame }
import ./pair { Link }
import ./placement { unmoved }
import ./pyramid
import ./tones
import ./verdict { Verdict }

// There's a verdict for each shot, in order. The merged picture is framed like the shot whose index
// is `reference`, so each placement leads from that shot into another.
pub data Alignment { reference: Size, verdicts: List<Verdict> }

// Whether every accepted shot is the same as the reference, so that there's nothing to merge.
pub fn Alignment.accepts_only_copies(self, shots: [[u8]]) -> Bool {
  require @verdicts.size == shots.size, @reference < shots.size
  claim result == every index, verdict in @verdicts {
    verdict is :excluded(_) or shots[index] == shots[@reference]
  }

  for index, verdict in @verdicts {
    if verdict is :accepted(_) and shots[index] != shots[@reference] { return false }
  }

  true
}

// The shots, with no pixels in place of each excluded one.
pub fn Alignment.only_accepted(self, shots: [[u8]]) -> List<[u8]> {
  require @verdicts.size == shots.size
  claim result.size == shots.size
  claim every index, verdict in @verdicts {
    if verdict is :accepted(_) { result[index] == shots[index] } else { result[index].is_empty() }
  }

  List.filled_by(shots.size, index => {
    if @verdicts[index] is :accepted(_) { shots[index] } else { shots[index][..0] }
  })
}

fn Alignment.accepted(self) -> List<Int> {
  List.filled_by(@verdicts.size, index => index).filter(index => @verdicts[index] is :accepted(_))
}

fn Alignment.others(self) -> List<Int> { @accepted().filter(index => index != @reference) }

// The indexes of the accepted shots, with the reference first. The rest are ordered by their
// pixels, so that a shot's place in the stack settles no tie and changes no rounding.
pub fn Alignment.turns(self, shots: [[u8]]) -> List<Int> {
  [@reference] + @others().sorted_by(index => shots[index])
}

// There's a verdict for each shot, and the reference is accepted just where it is.
pub spec fn Alignment.is_sound(self, shot_count: Int) -> Bool {
  @verdicts.size == shot_count
    and @reference < shot_count
    and @verdicts[@reference] == :accepted(unmoved)
}

spec fn are_copies(shots: [[u8]]) -> Bool {
  every shot in shots { shot == shots[0] }
}

spec fn are_accepted(verdicts: [Verdict]) -> Bool {
  every verdict in verdicts { verdict is :accepted(_) }
}

pub fn workspace_size(frame: Frame) -> Size { 2 * tones.size(frame) }

pub fn align(frame: Frame, shots: [[u8]], edit workspace: [F32]) -> Alignment {
  require shots.size > 0, workspace.size >= workspace_size(frame)
  claim result.is_sound(shots.size)
  claim if are_copies(shots) { are_accepted(result.verdicts) }

  // The middle of a stack is nearest in focus to all the rest, so it's tried first. Others are
  // tried only until most shots agree, and only if they're in no group yet.
  indexes = List.filled_by(shots.size, index => index)
  middle = middle_of(shots, indexes)
  anchors = indexes.sorted_by(index => (index - middle).abs())
  var best = group_around(frame, shots, anchors[0], edit workspace)
  var is_grouped = best.alignment.verdicts.map(verdict => verdict is :accepted(_))
  for anchor in anchors[1..] {
    if 2 * best.support() > shots.size { break }
    if is_grouped[anchor] { continue }

    group = group_around(frame, shots, anchor, edit workspace)
    for index, verdict in group.alignment.verdicts {
      if verdict is :accepted(_) { is_grouped[index] = true }
    }

    if (group.support(), group.contrast) > (best.support(), best.contrast) { best = group }
  }

  best = centered(frame, shots, best, edit workspace)
  improved(frame, shots, best, edit workspace).tightest()
}

// Of two shots in the middle, their pixels decide, so that a reversed stack has the same middle.
fn middle_of(shots: [[u8]], indexes: [Int]) -> Int {
  (lower, upper) = (indexes[(indexes.size - 1) / 2], indexes[indexes.size / 2])
  if shots[lower] < shots[upper] { lower } else { upper }
}

// Strays move the middle of a stack, and each anchor gives slightly different placements. So a
// group is aligned again around its own middle, unless that would lose shots.
fn centered(frame: Frame, shots: [[u8]], take group: Group, edit workspace: [F32]) -> Group {
  proved require group.alignment.is_sound(shots.size)
  proved require if are_copies(shots) { are_accepted(group.alignment.verdicts) }
  claim result.alignment.is_sound(shots.size)
  claim if are_copies(shots) { are_accepted(result.alignment.verdicts) }

  var best = group
  loop {
    middle = middle_of(shots, best.alignment.accepted())
    if middle == best.alignment.reference { return best }

    next = group_around(frame, shots, middle, edit workspace)
    if next.support() < best.support() { return best }
    if next.support() == best.support() { return next }
    best = next
  }
}

// An anchor that was bumped, or that missed focus, may match only some of the good shots, and place
// those only roughly. So where there's a sign of that, other shots are tried in its place.
fn improved(frame: Frame, shots: [[u8]], take group: Group, edit workspace: [F32]) -> Alignment {
  proved require group.alignment.is_sound(shots.size)
  proved require if are_copies(shots) { are_accepted(group.alignment.verdicts) }
  claim result.is_sound(shots.size)
  claim if are_copies(shots) { are_accepted(result.verdicts) }

  // They're ordered by their pixels, so that a reversed stack settles a tie in the same way.
  var rivals = rescuers(frame, shots, group.alignment, edit workspace)
  for index in group.loose_neighbors(frame) { rivals.push_unique(index) }
  rivals.sort_by(index => shots[index])

  var best = group
  for anchor in rivals {
    next = group_around(frame, shots, anchor, edit workspace)
    if (next.support(), next.shared_bands.sum()) > (best.support(), best.shared_bands.sum()) {
      best = next
    }
  }

  best.alignment
}

// The accepted shots that match an excluded one beside them.
fn rescuers(frame: Frame, shots: [[u8]], alignment: Alignment, edit workspace: [F32]) -> List<Int> {
  var matcher = Matcher { frame, shots }, found = List<Int>()
  others = alignment.others()
  for index, verdict in alignment.verdicts {
    if verdict is :accepted(_) { continue }

    for other in on_either_side(others, index) {
      if found.has(other) { continue }
      if matcher.align(other, index, edit workspace).verdict is :accepted(_) { found.push(other) }
    }
  }

  found
}

// Neighbors in a stack share at least this many bands, unless one is blurred all over.
const close_bands = 3

// The anchor's neighbors that share no fine detail with it. Two shots alone have no better anchor.
fn Group.loose_neighbors(self, frame: Frame) -> List<Int> {
  others = @alignment.others()
  if others.size < 2 { return [] }

  least = min(close_bands, pair.band_count(frame))
  on_either_side(others, @alignment.reference).filter(index => @shared_bands[index] < least)
}

// The nearest of some sorted indexes that's below another, and the nearest that's above it.
fn on_either_side(indexes: [Int], index: Int) -> [Int] {
  above = indexes.partition_point(other => other < index)
  indexes[max(above - 1, 0)..min(above + 1, indexes.size)]
}

// The shots that can be reached from one shot, their anchor. Its contrast settles a tie, as between
// one good shot and one of a lens cap. `shared_bands` has how many each shot shares with the
// anchor.
type Group { alignment: Alignment, contrast: F32, shared_bands: List<Int> }

// Blank shots don't outvote real ones, however many there are.
fn Group.support(self) -> Int {
  if @contrast == 0.0 {
    0
  } else {
    @alignment.verdicts.count(verdict => verdict is :accepted(_))
  }
}

// Aligns each shot with the anchor. The ends of a deep stack may be too unlike it in focus, so a
// shot that doesn't match gets a second try, against the nearest accepted shot on the way there. A
// turned one gets none, or slight turns would add up along the way.
fn group_around(frame: Frame, shots: [[u8]], anchor: Size, edit workspace: [F32]) -> Group {
  require anchor < shots.size
  claim result.alignment.is_sound(shots.size)
  claim if are_copies(shots) { are_accepted(result.alignment.verdicts) }

  var matcher = Matcher { frame, shots }
  matcher.load(0, anchor, edit workspace)
  levels = tones.levels(frame, workspace)
  contrast = contrast_of(pyramid.top(levels.frame, levels.planes))

  var verdicts = List.filled(shots.size, Verdict.accepted(unmoved))
  var shared_bands = List.filled(shots.size, 0)
  for direction in [-1, 1] {
    var neighbor = anchor, to_neighbor = unmoved, index = anchor + direction
    while 0 <= index < shots.size {
      link = matcher.align(anchor, index, edit workspace)
      verdicts[index] = link.verdict
      shared_bands[index] = link.shared_bands
      if link.verdict == :excluded(:no_match)
          and neighbor != anchor
          and matcher.align(neighbor, index, edit workspace).verdict is :accepted(step) {
        verdicts[index] = :accepted(to_neighbor.then(step))
      }

      if verdicts[index] is :accepted(placement) { (neighbor, to_neighbor) = (index, placement) }
      index += direction
    }
  }

  Group { alignment: Alignment { reference: anchor, verdicts }, contrast, shared_bands }
}

// It's taken from a thumbnail, where noise has averaged out.
fn contrast_of(thumbnail: [F32]) -> F32 {
  var darkest = thumbnail[0], brightest = thumbnail[0]
  for value in thumbnail {
    (darkest, brightest) = (min(darkest, value), max(brightest, value))
  }

  brightest - darkest
}

// Remembers whose bands are in each half of the workspace, so that few shots are split twice.
type Matcher { frame: Frame, shots: [[u8]], loaded: [Int?; 2] = [none, none] }

fn Matcher.align(edit self, picture: Int, shot: Int, edit workspace: [F32]) -> Link {
  // A copy is in place, even if it has no detail to align by.
  if @shots[picture] == @shots[shot] {
    return Link { verdict: :accepted(unmoved), shared_bands: pair.band_count(@frame) }
  }

  @load(0, picture, edit workspace)
  @load(1, shot, edit workspace)
  size = tones.size(@frame)
  pair.align(@frame, workspace[..size], workspace[size..])
}

fn Matcher.load(edit self, half: Int, shot: Int, edit workspace: [F32]) {
  if @loaded[half] == shot { return }
  tones.split(@frame, @shots[shot], edit workspace.chunk(half, tones.size(@frame)))
  @loaded[half] = shot
}

// A lens magnifies more at some distances than at others. Framing the picture like the most
// magnified shot lets the others cover it to the edges, where it would otherwise have a soft
// border.
fn Alignment.tightest(self) -> Alignment {
  claim result.is_sound(@verdicts.size)
  claim if are_accepted(@verdicts) { are_accepted(result.verdicts) }

  var reference = @reference, framing = unmoved
  for index, verdict in @verdicts {
    if verdict is :accepted(placement) and placement.scale > framing.scale {
      (reference, framing) = (index, placement)
    }
  }

  var verdicts = @verdicts.map(verdict => match verdict {
    :accepted(placement) => Verdict.accepted(placement.seen_from(framing))
    :excluded(_) => verdict
  })

  verdicts[reference] = :accepted(unmoved)
  Alignment { reference, verdicts }
}
