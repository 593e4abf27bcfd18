// Aligns one shot with another, from a coarse band of detail down to the finest that they share.

import ./cloth { Cloth }
import ./dishes { Dishes }
import ./fit { Fit, Reading, Tiling, read_turn, refine }
import ./food
import ./frame { Frame }
import ./looks
import ./matches { Match, share_of_agreement }
import ./placement { Placement }
import ./pyramid
import ./rings
import ./tones { Bands }
import ./turns { Evidence, Overlay, Trial, Turn, no_turn }
import ./whites

// The search uses the coarsest band whose short side has at least this many pixels. Blur from focus
// hardly shows there, so that's also where two shots are judged to match.
const search_side = 32

// A fit that has wandered this far from the scales that were searched has found nothing.
const most_magnification = 1.25

// A shot that's turned by more degrees than this is too far from those that were searched.
const most_turn = 7.0

// A turn is slight if it's under this many degrees, or moves the corners by less than a pixel. It
// isn't worth correcting if it moves them by less than the second.
const slight_turn = 0.23
const least_movement = 0.25

// Shots are taken to be blurred in light, unless their levels disagree less by this factor, as they
// may if they were blurred in an editor. A change of scale can mimic a factor of a third.
const clearer_in_levels = 0.25

// What two shots' bands say of how one lies in the other. `found` is in the shots' own pixels, and
// is none if they don't match. If the turn is too far, only what's round can have matched.
pub data Estimate { found: Match? = none, turn: Turn = no_turn }

const no_match = Estimate {}

// A shot's pixels, and the planes that `tones.split` filled from them.
pub data Split { pixels: [u8], planes: [F32] }

// Two shots that are ready to be compared. A placement leads from `picture` into `shot`.
pub data SplitPair { frame: Frame, picture: Split, shot: Split }

fn SplitPair.levels(self) -> Pair {
  Pair { picture: tones.levels(@frame, @picture.planes), shot: tones.levels(@frame, @shot.planes) }
}

fn SplitPair.light(self) -> Pair {
  Pair { picture: tones.light(@frame, @picture.planes), shot: tones.light(@frame, @shot.planes) }
}

// The shots are painted if their glints have been painted over.
pub fn SplitPair.align(self, is_painted: Bool = false) -> Estimate {
  start = @match_in_tone(is_painted) else return no_match
  by_bands = start.fit_by_bands()
  by_rings = start.corrected_by_rings(by_bands) else by_bands
  by_whites = start.corrected_by_whites(by_rings) else by_rings
  if by_whites.found is some(found) and not is_plausible(found.fit) { no_match } else { by_whites }
}

// What each stage of `align` starts from. `rough` is the match on the searched band, and `bands`
// are in the tone that the shots were blurred in.
type Start { frame: Frame, bands: Pair, light: Pair, rough: Match, is_painted: Bool }

// Finds a match in levels, and then the tone to refine it in.
fn SplitPair.match_in_tone(self, is_painted: Bool) -> Start? {
  // So small a frame has no band of detail.
  if pyramid.is_top(@frame) { return none }

  (levels, light) = (@levels(), @light())
  (Pair { picture, shot }, lit) = (levels.searched(), light.searched())
  (ours, theirs) = (Cloth(picture.frame, picture.first()), Cloth(shot.frame, shot.first()))
  var rough = try matches.find(picture.frame, picture.planes, shot.planes, ours, theirs)
  rough.is_mostly_cloth = ours.is_large() or theirs.is_large()
  rough.is_in_levels = is_blurred_in_levels(levels.searched(), lit, rough.fit)

  // Where a dish alone sets the scale, its levels would hold the fit at their false one.
  if not rough.is_in_levels and not rough.is_mostly_cloth {
    rough.dishes =
      Dishes.of(picture.frame, ours.over(lit.picture.first()), theirs.over(lit.shot.first()))
  }

  bands = if rough.is_in_levels { levels } else { light }
  Start { frame: @frame, bands, light, rough, is_painted }
}

// In the right tone, blur leaves a coarse band almost as it was. Both pairs are searched bands.
fn is_blurred_in_levels(levels: Pair, light: Pair, fit: Fit) -> Bool {
  if pyramid.is_top(levels.picture.frame.halved()) { return false }

  start = fit.resized(0.5)
  levels.coarser().mismatch(start) < clearer_in_levels * light.coarser().mismatch(start)
}

// Refines the match with its turn held at the one that's believed, or else at 0.
fn Start.fit_by_bands(self) -> Estimate {
  free = @bands.finish(@rough)
  if not is_plausible(free.fit) { return no_match }

  (turn, straight) = @weigh_turn(free)
  if not turn.is_believed() { return Estimate { found: straight, turn } }
  if turn.angle.abs() > most_turn { return Estimate { turn: Turn { ..turn, is_too_far: true } } }
  Estimate { found: @bands.finish_turned(@rough, turn.angle), turn }
}

// `free` was refined with its turn left free. Returns what the bands show of that turn, and the
// match to use if it isn't believed.
fn Start.weigh_turn(self, take free: Match) -> (Turn, Match) {
  (measured, fitted) = (@measure_turn(free.fit), free.fit.placement.turn)
  (angle, in_levels) = (measured.angle, @rough.fit.placement.turn)

  // A turn that's plain or slight isn't worth a trial against the best fit that has none.
  if measured.evidence == :plain or is_slight(@frame, max(angle.abs(), fitted.abs())) {
    checked = measured.evidence.checked(angle, in_levels)
    evidence = if checked == :doubtful { Evidence.negligible } else { checked }
    return (Turn { ..measured, evidence }, Match { ..free, fit: free.fit.held_at(@frame, 0.0) })
  }

  straight = @bands.finish_at(@rough, 0.0)
  by_trial = @bands.judge_turn(free.fit, straight.fit, @is_painted)
  evidence = measured.evidence.or_stronger(by_trial).checked(angle, in_levels)
  (Turn { ..measured, evidence }, straight)
}

// The finest band may have little but a round rim in its few tiles, so all of them set the turn.
// They're read if it's worth correcting, or if the shots are painted.
fn Start.measure_turn(self, free: Fit) -> Turn {
  unread = Turn { angle: free.placement.turn, evidence: :doubtful }
  if not (@is_painted or movement(@frame, unread.angle) >= least_movement) { return unread }

  reading = turns.pooled(@bands.readings(free, @rough.tiling)) else return unread
  is_too_small = movement(@frame, reading.angle) < least_movement
  Turn.of(reading, if is_too_small { :doubtful } else { turns.weigh(reading) })
}

// A round rim can hold a turn back. It's none unless rings about the dish show the turn better.
fn Start.corrected_by_rings(self, before: Estimate) -> Estimate? {
  if @rough.is_mostly_cloth { return none }

  (found, small) = (try before.found, @bands.small())
  (fit, reading) =
    try rings.corrected(small.picture, small.shot, found.fit, before.turn.uncertainty())
  turn = Turn { ..Turn.of(reading, :plain), is_too_far: reading.angle.abs() > most_turn }
  if turn.is_too_far { return Estimate { found, turn } }

  again = Match { ..@rough, fit: @bands.searched().in_band(fit) }
  Estimate { found: @bands.finish_at(again, turn.angle), turn }
}

// A burnt-out outline moves as it's blurred. It's none unless what's clear of the white shows a
// better fit. A turn that's too far stays so.
fn Start.corrected_by_whites(self, before: Estimate) -> Estimate? {
  if @rough.is_mostly_cloth { return none }

  (found, small) = (try before.found, @light.small())
  (fit, other) = try whites.corrected(small.picture, small.shot, found.fit)
  turn = match other {
    some(reading) if not before.turn.is_too_far => Turn.of(reading, turns.weigh(reading))
    else => before.turn
  }

  Estimate { found: Match { ..found, fit }, turn }
}

// A plain turn that `align` didn't find. It's looked for in levels, where crumbs on a dark table
// stand out.
pub fn SplitPair.hidden_turn(self, placement: Placement) -> Turn? {
  turn = try turns.search(@levels().overlay(placement))
  if is_slight(@frame, turn.angle - placement.turn) { none } else { turn }
}

// Whether a turned placement suits only the plate, and not the table.
pub fn SplitPair.is_spun(self, placement: Placement) -> Bool {
  placement.is_turned() and turns.is_spun(@levels().overlay(placement))
}

// How much the shots have in common that could show a turn. They may be the same one.
pub fn SplitPair.leverage(self, placement: Placement) -> F64 {
  @light().overlay(placement).sums().leverage()
}

// Whether the food lines up, and which shot is the sharper.
pub fn SplitPair.compare_food(self, placement: Placement, is_on_cloth: Bool) -> food.Comparison {
  Pair { picture, shot } = @light()
  ours = looks.Shot { frame: @frame, pixels: @picture.pixels, bands: picture }
  theirs = looks.Shot { frame: @frame, pixels: @shot.pixels, bands: shot }
  food.compare(ours, theirs, placement, is_on_cloth)
}

// How many bands two shots can share, from the searched one down to the finest.
pub fn band_count(frame: Frame) -> Int {
  decreases frame.width

  if is_searched(frame) { 1 } else { 1 + band_count(frame.halved()) }
}

fn is_searched(frame: Frame) -> Bool { frame.halved().short_side() < search_side }

fn is_slight(frame: Frame, turn: F64) -> Bool {
  turn.abs() <= slight_turn or movement(frame, turn) <= 1.0
}

// How many pixels a turn moves the corners by.
fn movement(frame: Frame, turn: F64) -> F64 { turn.to_radians().abs() * frame.radius() }

fn is_plausible(fit: Fit) -> Bool {
  1.0 / most_magnification <= fit.placement.scale <= most_magnification
}

// Two shots' bands, in the same tone.
type Pair { picture: Bands, shot: Bands }

fn Pair.coarser(self) -> Pair { Pair { picture: @picture.coarser(), shot: @shot.coarser() } }

fn Pair.is_searched(self) -> Bool { is_searched(@picture.frame) }

fn Pair.searched(self) -> Pair {
  if @is_searched() { self } else { @coarser().searched() }
}

// How far the first bands are from agreeing at their best, where 0 is perfect.
fn Pair.mismatch(self, start: Fit) -> F64 {
  (_, agreement) = refine(@picture.frame, @picture.planes, @shot.planes, start) else return 1.0
  1.0 - agreement
}

// Takes a fit from the shots' own pixels into those of the first band.
fn Pair.in_band(self, fit: Fit) -> Fit { fit.resized(1.0 / @picture.cell_side) }

// The searched bands, laid one on the other by a placement that's in the shots' own pixels.
fn Pair.overlay(self, placement: Placement) -> Overlay {
  searched = @searched()
  Overlay {
    frame: searched.picture.frame,
    picture: searched.picture.planes,
    shot: searched.shot.planes,
    fit: searched.in_band(Fit { placement }),
  }
}

// Those of the bands that give one. The fit is in the shots' own pixels.
fn Pair.readings(self, fit: Fit, tiling: Tiling) -> List<Reading> {
  var found = if @is_searched() { List<Reading>() } else { @coarser().readings(fit, tiling) }
  ours = read_turn(@picture.frame, @picture.planes, @shot.planes, @in_band(fit), tiling)
  if ours is some(reading) { found.push(reading) }
  found
}

// Both fits are in the shots' own pixels.
fn Pair.judge_turn(self, turned: Fit, straight: Fit, is_painted: Bool) -> Evidence {
  if @is_searched() {
    return turns.judge(@trial(turned, straight), none, is_painted)
  }

  next = @coarser()
  if not next.is_searched() { return next.judge_turn(turned, straight, is_painted) }
  turns.judge(next.trial(turned, straight), @trial(turned, straight), is_painted)
}

fn Pair.trial(self, turned: Fit, straight: Fit) -> Trial {
  Trial {
    frame: @picture.frame,
    picture: @picture.planes,
    shot: @shot.planes,
    turned: @in_band(turned),
    straight: @in_band(straight),
  }
}

// Carries a match from the searched band through the finer ones, into the shots' own pixels.
fn Pair.finish(self, rough: Match) -> Match {
  var found = @fit_bands(rough)
  found.fit = found.fit.resized(@picture.cell_side)
  found
}

// The same, with the turn held at some degrees.
fn Pair.finish_at(self, rough: Match, turn: F64) -> Match {
  @finish(Match { ..rough, fit: rough.fit.held_at(@searched().picture.frame, turn) })
}

// If blur leaves only this many bands to a dish, a twentieth of their pixel shows at the corners.
const coarse_bands = 2

// The searched band and the next finer one, if the frame has that.
fn Pair.small(self) -> Pair {
  if band_count(@picture.frame) <= coarse_bands { self } else { @coarser().small() }
}

// A turn adds its own error to the scale's, so such a fit is made again on steadier bands.
fn Pair.finish_turned(self, rough: Match, turn: F64) -> Match {
  found = @finish_at(rough, turn)
  if found.is_mostly_cloth or found.shared_bands > coarse_bands { return found }

  small = @small()
  (ours, theirs) = (small.picture.steadied(), small.shot.steadied())
  steady = Pair {
    picture: Bands { ..small.picture, planes: ours },
    shot: Bands { ..small.shot, planes: theirs },
  }

  again =
    steady.finish_at(rough, turns.pooled(steady.readings(found.fit, rough.tiling))?.angle else turn)
  Match { ..found, fit: again.fit }
}

fn Pair.fit_bands(self, take start: Match) -> Match {
  // Refining a cloth's searched band again would overrule the dish.
  if @is_searched() {
    return if start.is_mostly_cloth { start } else { @improve(start) }
  }

  var best = @coarser().fit_bands(start)
  best.fit = best.fit.resized(2.0)
  if edit best.dishes is some(dishes) { dishes.cell_side *= 2.0 }
  @improve(best)
}

// Refines a match on the first band, unless that would make it worse.
fn Pair.improve(self, take best: Match) -> Match {
  frame = @picture.frame
  (finer, agreement) =
    refine(frame, @picture.planes, @shot.planes, best.fit, best.tiling) else return best
  if agreement < share_of_agreement * best.agreement { return best }

  // A fit can slide along stripes, even ones too fine for the searched band, and lose the dish.
  if best.dishes is some(dishes) and dishes.prefer(finer.centered_like(frame, best.fit), finer) {
    return best
  }

  Match { ..best, fit: finer, shared_bands: best.shared_bands + 1 }
}
