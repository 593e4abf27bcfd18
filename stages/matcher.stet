// Aligns any two shots of a stack, and remembers what it has worked out, so that few shots are
// split twice and no pair is aligned twice.

import ./colors
import ./frame { Frame }
import ./glints
import ./luma { Finish, Mix }
import ./pair { Estimate, Split, SplitPair }
import ./placement { Placement, unmoved }
import ./pyramid
import ./tones
import ./turns { Turn, no_turn }
import ./verdict { Verdict }

// An accepted placement leads from one shot, the picture, into the other.
pub data Link {
  verdict: Verdict,
  // An excluded link has a turn only if that's too far.
  turn: Turn = no_turn,
  is_on_cloth: Bool = false,
  // The shots match by the plate alone.
  has_other_food: Bool = false,
  // The rest are measured only if it's accepted. This is how many bands the fit was refined on.
  shared_bands: Int = 0,
  // The shot's slopes have this many times as much energy as the picture's.
  sharper_by: F32 = 1.0,
  // How much the shots have in common that could show a turn.
  leverage: F64 = 0.0,
}

// The shots are painted if their glints have been painted over.
pub fn Link.new(split: SplitPair, is_painted: Bool) -> Link {
  Estimate { found, turn } = split.align(is_painted)
  matched = found else return excluded(turn)
  (placement, is_on_cloth) = (matched.fit.placement, matched.is_mostly_cloth)
  food = split.compare_food(placement, is_on_cloth)

  // Blur is put down to levels only when those agree closely, food and all.
  if (food.has_moved and not matched.is_in_levels) or split.is_spun(placement) {
    return Link {
      ..excluded(turn),
      verdict: :excluded(:no_match),
      is_on_cloth,
      has_other_food: true,
    }
  }

  if turn.is_too_far { return Link { ..excluded(turn), is_on_cloth } }
  if split.hidden_turn(placement) is some(hidden) {
    return Link { ..excluded(hidden), is_on_cloth }
  }

  Link {
    verdict: :accepted(placement),
    turn,
    is_on_cloth,
    shared_bands: matched.shared_bands,
    sharper_by: food.sharper_by,
    leverage: split.leverage(placement),
  }
}

fn excluded(turn: Turn) -> Link {
  if turn.is_too_far {
    Link { verdict: :excluded(:turned), turn }
  } else {
    Link { verdict: :excluded(:no_match) }
  }
}

pub fn Link.is_plainly_too_far(self) -> Bool { @turn.is_too_far and @turn.evidence == :plain }

pub fn Link.is_in_doubt(self) -> Bool { @turn.evidence == :doubtful }

// Painting over glints wouldn't improve on a plain turn whose error is under this many degrees.
const sure_error = 0.1

fn Link.is_sure(self) -> Bool {
  if @verdict is :excluded(_) { return @has_other_food or @is_plainly_too_far() }
  @turn.evidence == :negligible or (@turn.evidence == :plain and @turn.uncertainty() < sure_error)
}

data Rendering { shot: Int, mix: Mix, finish: Finish = :as_shot }

// `loaded` has whose bands are in each half of the workspace, which nothing else may write to.
pub type Matcher {
  pub readonly frame: Frame,
  pub readonly shots: [[u8]],
  loaded: [Rendering?; 2] = [none, none],
  contrasts: Map<Int, F32> = Map(),
  leverages: Map<Rendering, F64> = Map(),
  mixes: Map<Int, Mix> = Map(),
  on_cloth: Set<Int> = Set(),
  mattes: Map<Int, Finish> = Map(),
  links: Map<(Rendering, Rendering), Link> = Map(),
}

pub fn Matcher.new(frame: Frame, shots: [[u8]]) -> Matcher { Matcher { frame, shots } }

// The link leads from `picture` into `shot`.
pub fn Matcher.align(edit self, picture: Int, shot: Int, edit workspace: [F32]) -> Link {
  claim if @shots[picture] == @shots[shot] {
    result.verdict is :accepted(_) and not result.has_other_food and identical(result.turn, no_turn)
  }

  // A copy is in place, even if it has no detail to align by.
  if @shots[picture] == @shots[shot] {
    return Link { verdict: :accepted(unmoved), shared_bands: pair.band_count(@frame) }
  }

  (ours, theirs) = @views(picture, shot)
  link = @link(ours, theirs, edit workspace)
  if link.is_sure() { return link }

  // Glints can hide a turn, as well as mimic one.
  painted = @link(@matte(ours), @matte(theirs), edit workspace)
  if painted.is_plainly_too_far()
      and (link.verdict is :excluded(_) or not link.turn.is_believed()) {
    return painted
  }

  if link.verdict is :excluded(_) or painted.verdict is :excluded(_) { return link }

  if not painted.overrules(link, @leverage(picture, shot)) { return link }
  Link { ..link, verdict: painted.verdict, turn: painted.turn }
}

// Whether painted shots tell the turn better. Painting also wipes out white checks and crumbs, so
// it's mostly the surer reading that wins.
fn Link.overrules(self, as_shot: Link, leverage: F64) -> Bool {
  is_surer = @turn.uncertainty() < as_shot.turn.uncertainty()
  match (as_shot.turn.evidence, @turn.evidence) {
    (:negligible | :doubtful, :negligible | :doubtful) => false
    (:negligible | :doubtful, :plain) => true
    (:likely, :negligible | :doubtful) => {
      (seen, read) = (as_shot.turn.angle, if @turn.error is none { 0.0 } else { @turn.angle })
      is_changed = (read - seen).abs() >= same_turn * seen.abs()
      is_changed and (is_surer or not @is_erased(leverage))
    }
    else => is_surer
  }
}

// Tries harder than `align`. At the edge of reach, two shots may match only one way round. And a
// blurred glint is a bright disc that the other shot lacks, which can spoil a match or mimic a
// turn. So glossy shots get another try, with their glints painted over.
pub fn Matcher.line_up(edit self, picture: Int, shot: Int, edit workspace: [F32]) -> Placement? {
  if @shots[picture] == @shots[shot] { return unmoved }

  // The way back is tried while both shots are still split, before `align` paints them.
  (ours, theirs) = @views(picture, shot)
  if @link(ours, theirs, edit workspace).verdict is :excluded(_) {
    _ = @link(theirs, ours, edit workspace)
  }

  forth = @align(picture, shot, edit workspace)
  if forth.verdict is :accepted(placement) { return placement }

  back = @align(shot, picture, edit workspace)
  if back.verdict is :accepted(placement) { return unmoved.seen_from(placement) }

  if [forth, back].any(link => link.is_beyond_glints(@leverage(picture, shot))) { return none }
  if @retry(picture, shot, forth.turn, edit workspace) is some(placement) { return placement }
  unmoved.seen_from(try @retry(shot, picture, back.turn, edit workspace))
}

// A few berries on a plate have no more leverage than this. Their glints can mimic even a plain
// turn, of up to this many degrees.
const few_berries = 0.1
const most_mimicked = 5.7

fn Link.is_beyond_glints(self, leverage: F64) -> Bool {
  @turn.evidence == :plain and (leverage > few_berries or @turn.angle.abs() > most_mimicked)
}

// Painting over glints leaves the food that they lay on. If it leaves less than this share of the
// leverage, it took away white checks or crumbs, and any turn with them. But on one dish that
// shows no turn, it may be that the glints hid the berries.
const least_leverage = 0.33

fn Link.is_erased(self, leverage_as_shot: F64) -> Bool {
  @leverage < least_leverage * leverage_as_shot
}

// Glints didn't cause a turn if painting them over changes it by less than this share.
const same_turn = 0.25

// `seen` is the turn that the shots seemed to have before they were painted.
fn Matcher.retry(
  edit self,
  picture: Int,
  shot: Int,
  seen: Turn,
  edit workspace: [F32],
) -> Placement? {
  (ours, theirs) = @views(picture, shot)
  painted = @link(@matte(ours), @matte(theirs), edit workspace)
  :accepted(placement) = painted.verdict else return none

  leverage = @leverage(picture, shot)
  if painted.is_erased(leverage)
      and (seen.evidence != :negligible or leverage > turns.widespread_leverage) {
    return none
  }

  if placement.is_turned() and @is_spun(picture, shot, placement, edit workspace) { return none }

  if seen.evidence == :negligible { return placement }
  left = if painted.turn.evidence == :negligible { 0.0 } else { painted.turn.angle }
  if (left - seen.angle).abs() < same_turn * seen.angle.abs() { none } else { placement }
}

// Painted shots may match by a spun plate alone, so this looks at the table as it was shot.
fn Matcher.is_spun(
  edit self,
  picture: Int,
  shot: Int,
  placement: Placement,
  edit workspace: [F32],
) -> Bool {
  (our_view, their_view) = @views(picture, shot)
  @ask(our_view, their_view, edit workspace, split => split.is_spun(placement))
}

// Whether two shots matched mostly by what's round, which would match at any turn.
pub fn Matcher.is_loose(self, picture: Int, shot: Int, link: Link) -> Bool {
  link.verdict is :accepted(_)
    and link.turn.evidence != :plain
    and @shots[picture] != @shots[shot]
    and link.leverage < turns.shared_leverage * @leverage(picture, shot)
}

pub fn Matcher.has_loose_links(self) -> Bool {
  @links.any(((picture, shot), link) => @is_loose(picture.shot, shot.shot, link))
}

// How much the plainer of two shots has that could show a turn. Both have been split.
fn Matcher.leverage(self, picture: Int, shot: Int) -> F64 {
  mix = @mix(picture, shot)
  min(@leverages[Rendering { shot: picture, mix }], @leverages[Rendering { shot, mix }])
}

// Both shots are split in the same mix of colors, whichever is the picture. It's brightness unless
// that suits neither.
fn Matcher.mix(self, picture: Int, shot: Int) -> Mix {
  (ours, theirs) = (@mixes[picture], @mixes[shot])
  if Int(ours) < Int(theirs) { ours } else { theirs }
}

// Both shots as they were taken.
fn Matcher.views(edit self, picture: Int, shot: Int) -> (Rendering, Rendering) {
  for index in [picture, shot] {
    if not @mixes.has(index) { @mixes[index] = colors.clearest(@frame, @shots[index]) }
  }

  mix = @mix(picture, shot)
  (Rendering { shot: picture, mix }, Rendering { shot, mix })
}

fn Matcher.matte(edit self, view: Rendering) -> Rendering {
  shot = view.shot
  if not @mattes.has(shot) {
    level = glints.level_in(@frame, @shots[shot])
    @mattes[shot] = level.map(found => Finish.matte(found)) else :as_shot
  }

  Rendering { ..view, finish: @mattes[shot] }
}

fn Matcher.link(edit self, picture: Rendering, shot: Rendering, edit workspace: [F32]) -> Link {
  if @links.get((picture, shot)) is some(link) { return link }

  is_painted = picture.finish is :matte(_) or shot.finish is :matte(_)
  link = @ask(picture, shot, edit workspace, split => Link(split, is_painted))
  if link.is_on_cloth { @on_cloth.extend([picture.shot, shot.shot]) }
  @links[(picture, shot)] = link
  link
}

// Whether the food plainly differs, if the shot lies where other shots have shown it to.
pub fn Matcher.has_other_food(
  edit self,
  picture: Int,
  shot: Int,
  placement: Placement,
  edit workspace: [F32],
) -> Bool {
  claim if @shots[picture] == @shots[shot] { not result }

  if @shots[picture] == @shots[shot] { return false }

  (our_view, their_view) = @views(picture, shot)
  is_on_cloth = @on_cloth.has(shot)
  @ask(
    our_view,
    their_view,
    edit workspace,
    split => split.compare_food(placement, is_on_cloth),
  ).has_moved
}

// Splits two shots, and answers a question about them. One that's already in the workspace stays in
// its half.
fn Matcher.ask<T: Owned>(
  edit self,
  picture: Rendering,
  shot: Rendering,
  edit workspace: [F32],
  question: fn(SplitPair) -> T,
) -> T {
  half = Int(@loaded[1] == picture or @loaded[0] == shot)
  @load(half, picture, edit workspace)
  @load(1 - half, shot, edit workspace)
  size = tones.size(@frame)
  question(SplitPair {
    frame: @frame,
    picture: Split { pixels: @shots[picture.shot], planes: workspace.chunk(half, size) },
    shot: Split { pixels: @shots[shot.shot], planes: workspace.chunk(1 - half, size) },
  })
}

// The most contrast that any shot of a group has. Apart from the anchor, one that has never been
// looked at is a copy of another.
pub fn Matcher.contrast_among(edit self, anchor: Int, group: [Int], edit workspace: [F32]) -> F32 {
  for shot in group {
    if @contrasts.has(shot) or (shot != anchor and not @mixes.has(shot)) { continue }
    @load(0, @views(shot, shot).0, edit workspace)
  }

  var most = @contrasts[anchor]
  for contrast in group.filter_map(shot => @contrasts.get(shot)) { most = max(most, contrast) }
  most
}

fn Matcher.load(edit self, half: Int, view: Rendering, edit workspace: [F32]) {
  if @loaded[half] == view { return }
  edit planes = workspace.chunk(half, tones.size(@frame))
  tones.split(@frame, @shots[view.shot], edit planes, view.mix, view.finish)
  @loaded[half] = view
  if view.finish is :as_shot {
    split = Split { pixels: @shots[view.shot], planes }
    @leverages[view] = SplitPair { frame: @frame, picture: split, shot: split }.leverage(unmoved)

    // A shot's contrast mustn't depend on which others it has met.
    if view.mix != @mixes[view.shot] { return }
    levels = tones.levels(@frame, planes)
    @contrasts[view.shot] = contrast_of(pyramid.top(levels.frame, levels.planes))
  }
}

// It's taken from a thumbnail, where noise has averaged out.
fn contrast_of(thumbnail: [F32]) -> F32 {
  var darkest = thumbnail[0], brightest = thumbnail[0]
  for value in thumbnail {
    (darkest, brightest) = (min(darkest, value), max(brightest, value))
  }

  brightest - darkest
}
