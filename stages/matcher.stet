// Aligns any two shots of a stack, and remembers what it has worked out, so that few shots are
// split twice and no pair is aligned twice.

import ./food
import ./frame { Frame }
import ./looks { Shot }
import ./pair { Link }
import ./placement { Placement, unmoved }
import ./pyramid
import ./tones

// `loaded` has whose bands are in each half of the workspace, which nothing else may write to.
pub type Matcher {
  pub readonly frame: Frame,
  pub readonly shots: [[u8]],
  loaded: [Int?; 2] = [none, none],
  contrasts: Map<Int, F32> = Map(),
  links: Map<(Int, Int), Link> = Map(),
}

pub fn Matcher.new(frame: Frame, shots: [[u8]]) -> Matcher { Matcher { frame, shots } }

// The link leads from `picture` into `shot`.
pub fn Matcher.align(edit self, picture: Int, shot: Int, edit workspace: [F32]) -> Link {
  claim if @shots[picture] == @shots[shot] { result.verdict is :accepted(_) }

  // A copy is in place, even if it has no detail to align by.
  if @shots[picture] == @shots[shot] {
    return Link { verdict: :accepted(unmoved), shared_bands: pair.band_count(@frame) }
  }

  if @links.get((picture, shot)) is some(link) { return link }

  half = Int(@loaded[1] == picture or @loaded[0] == shot)
  @load(half, picture, edit workspace)
  @load(1 - half, shot, edit workspace)
  size = tones.size(@frame)
  (ours, theirs) = (workspace.chunk(half, size), workspace.chunk(1 - half, size))
  var link = pair.align(@frame, ours, theirs)

  // Blur is put down to levels only when those agree closely, food and all.
  if link.verdict is :accepted(placement)
      and not link.is_in_levels
      and food.has_moved(@seen(picture, ours), @seen(shot, theirs), placement, link.is_on_cloth) {
    link = pair.no_link
  }

  @links[(picture, shot)] = link
  link
}

// At the edge of reach, two shots may match only one way round. This tries both.
pub fn Matcher.line_up(edit self, picture: Int, shot: Int, edit workspace: [F32]) -> Placement? {
  if @align(picture, shot, edit workspace).verdict is :accepted(forth) { return forth }
  :accepted(back) = @align(shot, picture, edit workspace).verdict else return none
  unmoved.seen_from(back)
}

// The most contrast that any shot of a group has. Apart from the anchor, one that has never been
// split is a copy of another.
pub fn Matcher.contrast_among(edit self, anchor: Int, group: [Int], edit workspace: [F32]) -> F32 {
  if not @contrasts.has(anchor) { @load(0, anchor, edit workspace) }
  var most = @contrasts[anchor]
  for contrast in group.filter_map(shot => @contrasts.get(shot)) { most = max(most, contrast) }
  most
}

fn Matcher.seen(self, shot: Int, planes: [F32]) -> Shot {
  Shot { frame: @frame, pixels: @shots[shot], bands: tones.light(@frame, planes) }
}

fn Matcher.load(edit self, half: Int, shot: Int, edit workspace: [F32]) {
  if @loaded[half] == shot { return }
  edit planes = workspace.chunk(half, tones.size(@frame))
  tones.split(@frame, @shots[shot], edit planes)
  @loaded[half] = shot

  levels = tones.levels(@frame, planes)
  @contrasts[shot] = contrast_of(pyramid.top(levels.frame, levels.planes))
}

// It's taken from a thumbnail, where noise has averaged out.
fn contrast_of(thumbnail: [F32]) -> F32 {
  var darkest = thumbnail[0], brightest = thumbnail[0]
  for value in thumbnail {
    (darkest, brightest) = (min(darkest, value), max(brightest, value))
  }

  brightest - darkest
}
