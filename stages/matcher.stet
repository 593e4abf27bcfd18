// Aligns any two shots of a stack, and remembers each link so that no pair is aligned twice. The
// rules for when to paint over glints, and whether to believe the result, are in gloss.stet.

import ./frame { Frame }
import ./gloss
import ./links { Link }
import ./pair
import ./placement { Placement, unmoved }
import ./splitter { Renderings, Splitter }
import ./turns { no_turn }

// `on_cloth` has each shot that has matched another mostly by a cloth.
pub type Matcher {
  pub readonly frame: Frame,
  pub readonly shots: [[u8]],
  splitter: Splitter,
  known: Map<Renderings, Link> = Map(),
  on_cloth: Set<Int> = Set(),
}

pub fn Matcher.new(frame: Frame, shots: [[u8]]) -> Matcher {
  Matcher { frame, shots, splitter: Splitter(frame, shots) }
}

// How `shot` lines up with `picture`, tried just that way round. The link leads from the picture.
pub fn Matcher.link(edit self, picture: Int, shot: Int, edit workspace: [F32]) -> Link {
  claim if @shots[picture] == @shots[shot] {
    result.verdict is :accepted(_) and not result.has_other_food and identical(result.turn, no_turn)
  }

  // A copy is in place, even if it has no detail to align by.
  if @shots[picture] == @shots[shot] {
    return Link { verdict: :accepted(unmoved), shared_bands: pair.band_count(@frame) }
  }

  as_shot = @link_as_shot(picture, shot, edit workspace)
  if gloss.is_sure(as_shot) { return as_shot }
  gloss.reconciled(as_shot, @link_painted(picture, shot, edit workspace))
}

// Where `shot` lies, if there's any way to line it up with `picture`. At the edge of reach, two
// shots may match only the other way round. Glossy ones may match only once they're painted.
pub fn Matcher.place_any_way(
  edit self,
  picture: Int,
  shot: Int,
  edit workspace: [F32],
) -> Placement? {
  if @shots[picture] == @shots[shot] { return unmoved }

  // The way back is tried while both shots are still split, before `link` paints them.
  if @link_as_shot(picture, shot, edit workspace).verdict is :excluded(_) {
    _ = @link_as_shot(shot, picture, edit workspace)
  }

  forth = @link(picture, shot, edit workspace)
  if forth.verdict is :accepted(placement) { return placement }

  back = @link(shot, picture, edit workspace)
  if back.verdict is :accepted(placement) { return unmoved.seen_from(placement) }

  if gloss.is_beyond_glints(forth) or gloss.is_beyond_glints(back) { return none }
  @place_painted(picture, shot, forth, edit workspace)
    else unmoved.seen_from(try @place_painted(shot, picture, back, edit workspace))
}

// Where `shot` lies once both are painted, if glints are why their `excluded` link failed.
fn Matcher.place_painted(
  edit self,
  picture: Int,
  shot: Int,
  excluded: Link,
  edit workspace: [F32],
) -> Placement? {
  placement = try gloss.rescued(excluded, @link_painted(picture, shot, edit workspace))
  if not placement.is_turned() { return placement }

  // Painted shots may match by a spun plate alone, so this looks at the table as it was shot.
  as_shot = @splitter.as_shot(picture, shot)
  is_spun = @splitter.ask(as_shot, edit workspace, split => split.is_spun(placement))
  if is_spun { none } else { placement }
}

// Whether any two shots that have been tried matched mostly by what's round.
pub fn Matcher.has_loose_links(self) -> Bool { @known.any((_, link) => link.is_loose()) }

// Whether the food plainly differs, if the shot lies where other shots have shown it to.
pub fn Matcher.has_other_food(
  edit self,
  picture: Int,
  shot: Int,
  placement: Placement,
  edit workspace: [F32],
) -> Bool {
  claim if @shots[picture] == @shots[shot] { not result }

  if @shots[picture] == @shots[shot] { return false }

  as_shot = @splitter.as_shot(picture, shot)
  is_on_cloth = @on_cloth.has(shot)
  @splitter.ask(
    as_shot,
    edit workspace,
    split => split.compare_food(placement, is_on_cloth).has_moved,
  )
}

// The most contrast that any shot of an anchor's group has.
pub fn Matcher.contrast_among(edit self, anchor: Int, group: [Int], edit workspace: [F32]) -> F32 {
  @splitter.contrast_among(anchor, group, edit workspace)
}

fn Matcher.link_as_shot(edit self, picture: Int, shot: Int, edit workspace: [F32]) -> Link {
  @link_of(@splitter.as_shot(picture, shot), edit workspace)
}

fn Matcher.link_painted(edit self, picture: Int, shot: Int, edit workspace: [F32]) -> Link {
  @link_of(@splitter.painted(picture, shot), edit workspace)
}

fn Matcher.link_of(edit self, renderings: Renderings, edit workspace: [F32]) -> Link {
  if @known.get(renderings) is some(link) { return link }

  (picture, shot) = renderings
  is_painted = picture.finish is :matte(_) or shot.finish is :matte(_)
  own_leverage = @splitter.own_leverage(picture.shot, shot.shot, edit workspace)
  link = @splitter.ask(renderings, edit workspace, split => Link {
    ..Link(split, is_painted),
    own_leverage,
  })

  if link.is_on_cloth { @on_cloth.extend([picture.shot, shot.shot]) }
  @known[renderings] = link
  link
}
