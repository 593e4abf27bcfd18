// Splits shots into their bands, two at a time, in the halves of the workspace. It remembers what's
// there and what it has measured of each shot, so that few are split twice.

import ./colors
import ./frame { Frame }
import ./glints
import ./luma { Finish, Mix }
import ./pair { Split, SplitPair }
import ./placement { unmoved }
import ./pyramid
import ./tones

// One way to split a shot: by some mix of its colors, and with or without its glints.
pub data Rendering { shot: Int, mix: Mix, finish: Finish = :as_shot }

// A picture and a shot, in the same mix.
pub type Renderings = (Rendering, Rendering)

// `loaded` has whose bands are in each half of the workspace, which nothing else may write to. The
// maps are filled as they're needed.
pub type Splitter {
  frame: Frame,
  shots: [[u8]],
  loaded: [Rendering?; 2] = [none, none],
  mixes: Map<Int, Mix> = Map(),
  mattes: Map<Int, Finish> = Map(),
  leverages: Map<Rendering, F64> = Map(),
  contrasts: Map<Int, F32> = Map(),
}

pub fn Splitter.new(frame: Frame, shots: [[u8]]) -> Splitter { Splitter { frame, shots } }

// Two shots as they were taken. The mix is the same whichever is the picture, and is brightness
// unless that suits neither.
pub fn Splitter.as_shot(edit self, picture: Int, shot: Int) -> Renderings {
  (ours, theirs) = (@mix_of(picture), @mix_of(shot))
  mix = if Int(ours) < Int(theirs) { ours } else { theirs }
  (Rendering { shot: picture, mix }, Rendering { shot, mix })
}

// The same with their glints painted over. A shot that has none stays as it was.
pub fn Splitter.painted(edit self, picture: Int, shot: Int) -> Renderings {
  (ours, theirs) = @as_shot(picture, shot)
  (
    Rendering { ..ours, finish: @matte_of(picture) },
    Rendering { ..theirs, finish: @matte_of(shot) },
  )
}

fn Splitter.mix_of(edit self, shot: Int) -> Mix {
  if not @mixes.has(shot) { @mixes[shot] = colors.clearest(@frame, @shots[shot]) }
  @mixes[shot]
}

fn Splitter.matte_of(edit self, shot: Int) -> Finish {
  if not @mattes.has(shot) {
    level = glints.level_in(@frame, @shots[shot])
    @mattes[shot] = level.map(found => Finish.matte(found)) else :as_shot
  }

  @mattes[shot]
}

// Splits two shots, and answers a question about them.
pub fn Splitter.ask<T: Owned>(
  edit self,
  renderings: Renderings,
  edit workspace: [F32],
  question: fn(SplitPair) -> T,
) -> T {
  half = @load_pair(renderings, edit workspace)
  question(SplitPair {
    frame: @frame,
    picture: @split_in(half, renderings.0, workspace),
    shot: @split_in(1 - half, renderings.1, workspace),
  })
}

// How much the plainer of two shots has that could show a turn, as they were taken.
pub fn Splitter.own_leverage(edit self, picture: Int, shot: Int, edit workspace: [F32]) -> F64 {
  (ours, theirs) = @as_shot(picture, shot)
  if not (@leverages.has(ours) and @leverages.has(theirs)) {
    _ = @load_pair((ours, theirs), edit workspace)
  }

  min(@leverages[ours], @leverages[theirs])
}

// The most contrast that any shot of a group has. Apart from the anchor, one that has never been
// looked at is a copy of another.
pub fn Splitter.contrast_among(edit self, anchor: Int, group: [Int], edit workspace: [F32]) -> F32 {
  for shot in group {
    if @contrasts.has(shot) or (shot != anchor and not @mixes.has(shot)) { continue }
    @load(0, Rendering { shot, mix: @mix_of(shot) }, edit workspace)
  }

  var most = @contrasts[anchor]
  for contrast in group.filter_map(shot => @contrasts.get(shot)) { most = max(most, contrast) }
  most
}

// Returns which half of the workspace has the picture. The other has the shot.
fn Splitter.load_pair(edit self, renderings: Renderings, edit workspace: [F32]) -> Int {
  (picture, shot) = renderings
  half = Int(@loaded[1] == picture or @loaded[0] == shot)
  @load(half, picture, edit workspace)
  @load(1 - half, shot, edit workspace)
  half
}

// A shot is measured while it's there, since splitting it again would take far longer.
fn Splitter.load(edit self, half: Int, rendering: Rendering, edit workspace: [F32]) {
  if @loaded[half] == rendering { return }

  Rendering { shot, mix, finish } = rendering
  tones.split(@frame, @shots[shot], edit workspace.chunk(half, tones.size(@frame)), mix, finish)
  @loaded[half] = rendering
  if finish is :matte(_) or @leverages.has(rendering) { return }

  split = @split_in(half, rendering, workspace)
  leverage = SplitPair { frame: @frame, picture: split, shot: split }.leverage(unmoved)
  contrast = contrast_of(tones.levels(@frame, split.planes))
  @leverages[rendering] = leverage

  // A shot's contrast mustn't depend on which others it has met.
  if mix == @mix_of(shot) { @contrasts[shot] = contrast }
}

fn Splitter.split_in(self, half: Int, rendering: Rendering, workspace: [F32]) -> Split {
  Split { pixels: @shots[rendering.shot], planes: workspace.chunk(half, tones.size(@frame)) }
}

// It's taken from a thumbnail, where noise has averaged out.
fn contrast_of(levels: tones.Bands) -> F32 {
  thumbnail = pyramid.top(levels.frame, levels.planes)
  var darkest = thumbnail[0], brightest = thumbnail[0]
  for value in thumbnail {
    (darkest, brightest) = (min(darkest, value), max(brightest, value))
  }

  brightest - darkest
}
