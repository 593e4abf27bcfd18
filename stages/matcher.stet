// Aligns any two shots of a stack, and remembers what it has worked out, so that no pair is
// aligned twice.

import ./frame { Frame }
import ./pair { Estimate, SplitPair }
import ./placement { Placement, unmoved }
import ./splitter { Renderings, Splitter }
import ./turns { Turn, no_turn }
import ./verdict { Verdict }

// An accepted placement leads from one shot, the picture, into the other.
pub data Link {
  verdict: Verdict,
  // An excluded link has a turn only if that's too far.
  turn: Turn = no_turn,
  is_on_cloth: Bool = false,
  // The shots match by the plate alone.
  has_other_food: Bool = false,
  // How much the plainer of the two has that could show a turn, before any painting.
  own_leverage: F64 = 0.0,
  // The rest are measured only if it's accepted. This is how many bands the fit was refined on.
  shared_bands: Int = 0,
  // The shot's slopes have this many times as much energy as the picture's.
  sharper_by: F32 = 1.0,
  // How much the shots have in common that could show a turn.
  leverage: F64 = 0.0,
}

// The shots are painted if their glints have been painted over.
pub fn Link.new(split: SplitPair, is_painted: Bool) -> Link {
  Estimate { found, turn } = split.align(is_painted)
  matched = found else return excluded(turn)
  (placement, is_on_cloth) = (matched.fit.placement, matched.is_mostly_cloth)
  food = split.compare_food(placement, is_on_cloth)

  // Blur is put down to levels only when those agree closely, food and all.
  if (food.has_moved and not matched.is_in_levels) or split.is_spun(placement) {
    return Link {
      ..excluded(turn),
      verdict: :excluded(:no_match),
      is_on_cloth,
      has_other_food: true,
    }
  }

  if turn.is_too_far { return Link { ..excluded(turn), is_on_cloth } }
  if split.hidden_turn(placement) is some(hidden) {
    return Link { ..excluded(hidden), is_on_cloth }
  }

  Link {
    verdict: :accepted(placement),
    turn,
    is_on_cloth,
    shared_bands: matched.shared_bands,
    sharper_by: food.sharper_by,
    leverage: split.leverage(placement),
  }
}

fn excluded(turn: Turn) -> Link {
  if turn.is_too_far {
    Link { verdict: :excluded(:turned), turn }
  } else {
    Link { verdict: :excluded(:no_match) }
  }
}

pub fn Link.is_plainly_too_far(self) -> Bool { @turn.is_too_far and @turn.evidence == :plain }

// Whether the shots matched mostly by what's round, which would match at any turn.
pub fn Link.is_loose(self) -> Bool {
  @verdict is :accepted(_)
    and @turn.evidence != :plain
    and @leverage < turns.shared_leverage * @own_leverage
}

pub fn Link.is_in_doubt(self) -> Bool { @turn.evidence == :doubtful }

// Painting over glints wouldn't improve on a plain turn whose error is under this many degrees.
const sure_error = 0.1

fn Link.is_sure(self) -> Bool {
  if @verdict is :excluded(_) { return @has_other_food or @is_plainly_too_far() }
  @turn.evidence == :negligible or (@turn.evidence == :plain and @turn.uncertainty() < sure_error)
}

// `on_cloth` has each shot that has matched another mostly by a cloth.
pub type Matcher {
  pub readonly frame: Frame,
  pub readonly shots: [[u8]],
  splitter: Splitter,
  known: Map<Renderings, Link> = Map(),
  on_cloth: Set<Int> = Set(),
}

pub fn Matcher.new(frame: Frame, shots: [[u8]]) -> Matcher {
  Matcher { frame, shots, splitter: Splitter(frame, shots) }
}

// The link leads from `picture` into `shot`.
pub fn Matcher.align(edit self, picture: Int, shot: Int, edit workspace: [F32]) -> Link {
  claim if @shots[picture] == @shots[shot] {
    result.verdict is :accepted(_) and not result.has_other_food and identical(result.turn, no_turn)
  }

  // A copy is in place, even if it has no detail to align by.
  if @shots[picture] == @shots[shot] {
    return Link { verdict: :accepted(unmoved), shared_bands: pair.band_count(@frame) }
  }

  link = @link_as_shot(picture, shot, edit workspace)
  if link.is_sure() { return link }

  // Glints can hide a turn, as well as mimic one.
  painted = @link_painted(picture, shot, edit workspace)
  if painted.is_plainly_too_far()
      and (link.verdict is :excluded(_) or not link.turn.is_believed()) {
    return painted
  }

  if link.verdict is :excluded(_) or painted.verdict is :excluded(_) { return link }

  if not painted.overrules(link) { return link }
  Link { ..link, verdict: painted.verdict, turn: painted.turn }
}

// Whether painted shots tell the turn better. Painting also wipes out white checks and crumbs, so
// it's mostly the surer reading that wins.
fn Link.overrules(self, as_shot: Link) -> Bool {
  is_surer = @turn.uncertainty() < as_shot.turn.uncertainty()
  match (as_shot.turn.evidence, @turn.evidence) {
    (:negligible | :doubtful, :negligible | :doubtful) => false
    (:negligible | :doubtful, :plain) => true
    (:likely, :negligible | :doubtful) => {
      (seen, read) = (as_shot.turn.angle, if @turn.error is none { 0.0 } else { @turn.angle })
      is_changed = (read - seen).abs() >= same_turn * seen.abs()
      is_changed and (is_surer or not @is_erased())
    }
    else => is_surer
  }
}

// Tries harder than `align`. At the edge of reach, two shots may match only one way round. And a
// blurred glint is a bright disc that the other shot lacks, which can spoil a match or mimic a
// turn. So glossy shots get another try, with their glints painted over.
pub fn Matcher.line_up(edit self, picture: Int, shot: Int, edit workspace: [F32]) -> Placement? {
  if @shots[picture] == @shots[shot] { return unmoved }

  // The way back is tried while both shots are still split, before `align` paints them.
  if @link_as_shot(picture, shot, edit workspace).verdict is :excluded(_) {
    _ = @link_as_shot(shot, picture, edit workspace)
  }

  forth = @align(picture, shot, edit workspace)
  if forth.verdict is :accepted(placement) { return placement }

  back = @align(shot, picture, edit workspace)
  if back.verdict is :accepted(placement) { return unmoved.seen_from(placement) }

  if [forth, back].any(link => link.is_beyond_glints()) { return none }
  if @retry(picture, shot, forth.turn, edit workspace) is some(placement) { return placement }
  unmoved.seen_from(try @retry(shot, picture, back.turn, edit workspace))
}

// A few berries on a plate have no more leverage than this. Their glints can mimic even a plain
// turn, of up to this many degrees.
const few_berries = 0.1
const most_mimicked = 5.7

fn Link.is_beyond_glints(self) -> Bool {
  @turn.evidence == :plain and (@own_leverage > few_berries or @turn.angle.abs() > most_mimicked)
}

// Painting over glints leaves the food that they lay on. If it leaves less than this share of the
// leverage, it took away white checks or crumbs, and any turn with them. But on one dish that
// shows no turn, it may be that the glints hid the berries.
const least_leverage = 0.33

fn Link.is_erased(self) -> Bool { @leverage < least_leverage * @own_leverage }

// Glints didn't cause a turn if painting them over changes it by less than this share.
const same_turn = 0.25

// `seen` is the turn that the shots seemed to have before they were painted.
fn Matcher.retry(
  edit self,
  picture: Int,
  shot: Int,
  seen: Turn,
  edit workspace: [F32],
) -> Placement? {
  painted = @link_painted(picture, shot, edit workspace)
  :accepted(placement) = painted.verdict else return none

  if painted.is_erased()
      and (seen.evidence != :negligible or painted.own_leverage > turns.widespread_leverage) {
    return none
  }

  if placement.is_turned() and @is_spun(picture, shot, placement, edit workspace) { return none }

  if seen.evidence == :negligible { return placement }
  left = if painted.turn.evidence == :negligible { 0.0 } else { painted.turn.angle }
  if (left - seen.angle).abs() < same_turn * seen.angle.abs() { none } else { placement }
}

// Painted shots may match by a spun plate alone, so this looks at the table as it was shot.
fn Matcher.is_spun(
  edit self,
  picture: Int,
  shot: Int,
  placement: Placement,
  edit workspace: [F32],
) -> Bool {
  as_shot = @splitter.as_shot(picture, shot)
  @splitter.ask(as_shot, edit workspace, split => split.is_spun(placement))
}

// Whether any two shots that have been tried matched mostly by what's round.
pub fn Matcher.has_loose_links(self) -> Bool { @known.any((_, link) => link.is_loose()) }

fn Matcher.link_as_shot(edit self, picture: Int, shot: Int, edit workspace: [F32]) -> Link {
  @link_of(@splitter.as_shot(picture, shot), edit workspace)
}

fn Matcher.link_painted(edit self, picture: Int, shot: Int, edit workspace: [F32]) -> Link {
  @link_of(@splitter.painted(picture, shot), edit workspace)
}

fn Matcher.link_of(edit self, renderings: Renderings, edit workspace: [F32]) -> Link {
  if @known.get(renderings) is some(link) { return link }

  (picture, shot) = renderings
  is_painted = picture.finish is :matte(_) or shot.finish is :matte(_)
  own_leverage = @splitter.own_leverage(picture.shot, shot.shot, edit workspace)
  link = @splitter.ask(renderings, edit workspace, split => Link {
    ..Link(split, is_painted),
    own_leverage,
  })

  if link.is_on_cloth { @on_cloth.extend([picture.shot, shot.shot]) }
  @known[renderings] = link
  link
}

// Whether the food plainly differs, if the shot lies where other shots have shown it to.
pub fn Matcher.has_other_food(
  edit self,
  picture: Int,
  shot: Int,
  placement: Placement,
  edit workspace: [F32],
) -> Bool {
  claim if @shots[picture] == @shots[shot] { not result }

  if @shots[picture] == @shots[shot] { return false }

  as_shot = @splitter.as_shot(picture, shot)
  is_on_cloth = @on_cloth.has(shot)
  @splitter.ask(
    as_shot,
    edit workspace,
    split => split.compare_food(placement, is_on_cloth).has_moved,
  )
}

// The most contrast that any shot of an anchor's group has.
pub fn Matcher.contrast_among(edit self, anchor: Int, group: [Int], edit workspace: [F32]) -> F32 {
  @splitter.contrast_among(anchor, group, edit workspace)
}
