// Aligns one shot with another, from a coarse band of detail down to the finest that they share.

import ./cloth { Cloth }
import ./dishes { Dishes }
import ./fit { Fit, Reading, Tiling, read_turn, refine }
import ./food
import ./frame { Frame }
import ./looks
import ./matches { Match, share_of_agreement }
import ./placement { Placement }
import ./pyramid
import ./rings
import ./tones { Bands }
import ./turns { Evidence, Overlay, Trial, Turn }
import ./verdict { Verdict }
import ./whites

// The search uses the coarsest band whose short side has at least this many pixels. Blur from focus
// hardly shows there, so that's also where two shots are judged to match.
const search_side = 32

// A fit that has wandered this far from the scales that were searched has found nothing.
const most_magnification = 1.25

// A shot that's turned by more degrees than this is too far from those that were searched.
pub const most_turn = 7.0

// A turn is slight if it's under this many degrees, or moves the corners by less than a pixel. It
// isn't worth correcting if it moves them by less than the second.
const slight_turn = 0.23
const least_movement = 0.25

// Shots are taken to be blurred in light, unless their levels disagree less by this factor, as they
// may if they were blurred in an editor. A change of scale can mimic a factor of a third.
const clearer_in_levels = 0.25

// An accepted placement leads from one shot into the other. The more bands it was refined on, the
// more exact it is. It's `is_in_levels` if the shots seemed to be blurred in levels. There's a
// `turn` if one was believed, or if more than a slight one was measured. A `reading` is taken of
// any that's worth correcting, and of painted shots. With a `far_turn`, the placement suits only
// what's round.
pub data Found {
  verdict: Verdict,
  shared_bands: Int = 0,
  is_on_cloth: Bool = false,
  is_in_levels: Bool = false,
  turn: Turn? = none,
  reading: Reading? = none,
  far_turn: Turn? = none,
}

const no_match = Found { verdict: :excluded(:no_match) }

// A shot's pixels, and the planes that `tones.split` filled from them.
pub data Split { pixels: [u8], planes: [F32] }

// Two shots that are ready to be compared. A placement leads from `picture` into `shot`.
pub data SplitPair { frame: Frame, picture: Split, shot: Split }

fn SplitPair.levels(self) -> Pair {
  Pair { picture: tones.levels(@frame, @picture.planes), shot: tones.levels(@frame, @shot.planes) }
}

fn SplitPair.light(self) -> Pair {
  Pair { picture: tones.light(@frame, @picture.planes), shot: tones.light(@frame, @shot.planes) }
}

// The shots are painted if their glints have been painted over.
pub fn SplitPair.align(self, is_painted: Bool = false) -> Found {
  // So small a frame has no band of detail.
  if pyramid.is_top(@frame) { return no_match }

  (frame, levels, light) = (@frame, @levels(), @light())
  (pair, rough) = match_in_tone(levels, light) else return no_match
  free = pair.finish(rough)
  if not is_plausible(free.fit) { return no_match }

  // The finest band may have little but a round rim in its few tiles, so all of them set the turn.
  is_read = is_painted or movement(frame, free.fit.placement.turn) >= least_movement
  var reading = if is_read { turns.pooled(pair.readings(free.fit, rough.tiling)) } else { none }
  angle = reading?.angle else free.fit.placement.turn
  var evidence = reading.map(found => turns.weigh(found)) else :doubtful
  if movement(frame, angle) < least_movement { evidence = :doubtful }

  var found = Match { ..free, fit: free.fit.held_at(frame, 0.0) }
  is_marked = not is_slight(frame, max(angle.abs(), free.fit.placement.turn.abs()))
  if evidence != :plain and is_marked {
    found = pair.finish_at(rough, 0.0)
    evidence = evidence.or_stronger(pair.judge_turn(free.fit, found.fit, is_painted))
  }

  evidence = evidence.checked(angle, rough.fit.placement.turn)
  is_believed = evidence != :doubtful
  var turn = if is_believed or is_marked { some(Turn { angle, evidence }) } else { none }

  if is_believed {
    if angle.abs() > most_turn { return Found { verdict: :excluded(:turned), turn } }
    found = pair.finish_turned(rough, angle)
  }

  // A round rim can hold a turn back.
  error = reading?.error else F64.infinity()
  var far_turn: Turn? = none
  if not found.is_mostly_cloth
      and pair.small().turn_in_rings(found.fit, error) is some((fit, surer)) {
    plain = Turn { angle: surer.angle, evidence: :plain }
    if surer.angle.abs() > most_turn {
      far_turn = plain
    } else {
      (reading, turn) = (surer, plain)
      found = pair.finish_at(Match { ..rough, fit: pair.searched().in_band(fit) }, surer.angle)
    }
  }

  // A burnt-out outline moves as it's blurred.
  if not found.is_mostly_cloth
      and light.small().fit_clear_of_whites(found.fit) is some((fit, other)) {
    found.fit = fit
    if other is some(surer) {
      (reading, turn) = (surer, Turn { angle: surer.angle, evidence: turns.weigh(surer) })
    }
  }

  if not is_plausible(found.fit) { return no_match }
  Found {
    verdict: :accepted(found.fit.placement),
    shared_bands: found.shared_bands,
    is_on_cloth: found.is_mostly_cloth,
    is_in_levels: found.is_in_levels,
    turn,
    reading,
    far_turn,
  }
}

// A plain turn that `align` didn't find. It's looked for in levels, where crumbs on a dark table
// stand out.
pub fn SplitPair.hidden_turn(self, placement: Placement) -> Turn? {
  turn = try turns.search(@levels().overlay(placement))
  if is_slight(@frame, turn.angle - placement.turn) { none } else { turn }
}

// Whether a turned placement suits only the plate, and not the table.
pub fn SplitPair.is_spun(self, placement: Placement) -> Bool {
  placement.is_turned() and turns.is_spun(@levels().overlay(placement))
}

// How much the shots have in common that could show a turn. They may be the same one.
pub fn SplitPair.leverage(self, placement: Placement) -> F64 {
  @light().overlay(placement).sums().leverage()
}

// Whether the food lines up, and which shot is the sharper.
pub fn SplitPair.compare_food(self, placement: Placement, is_on_cloth: Bool) -> food.Comparison {
  Pair { picture, shot } = @light()
  ours = looks.Shot { frame: @frame, pixels: @picture.pixels, bands: picture }
  theirs = looks.Shot { frame: @frame, pixels: @shot.pixels, bands: shot }
  food.compare(ours, theirs, placement, is_on_cloth)
}

// How many bands two shots can share, from the searched one down to the finest.
pub fn band_count(frame: Frame) -> Int {
  decreases frame.width

  if is_searched(frame) { 1 } else { 1 + band_count(frame.halved()) }
}

fn is_searched(frame: Frame) -> Bool { frame.halved().short_side() < search_side }

fn is_slight(frame: Frame, turn: F64) -> Bool {
  turn.abs() <= slight_turn or movement(frame, turn) <= 1.0
}

// How many pixels a turn moves the corners by.
fn movement(frame: Frame, turn: F64) -> F64 { turn.to_radians().abs() * frame.radius() }

fn is_plausible(fit: Fit) -> Bool {
  1.0 / most_magnification <= fit.placement.scale <= most_magnification
}

// Two shots' bands, in the same tone.
type Pair { picture: Bands, shot: Bands }

fn Pair.coarser(self) -> Pair { Pair { picture: @picture.coarser(), shot: @shot.coarser() } }

fn Pair.is_searched(self) -> Bool { is_searched(@picture.frame) }

fn Pair.searched(self) -> Pair {
  if @is_searched() { self } else { @coarser().searched() }
}

// How far the first bands are from agreeing at their best, where 0 is perfect.
fn Pair.mismatch(self, start: Fit) -> F64 {
  (_, agreement) = refine(@picture.frame, @picture.planes, @shot.planes, start) else return 1.0
  1.0 - agreement
}

// Takes a fit from the shots' own pixels into those of the first band.
fn Pair.in_band(self, fit: Fit) -> Fit { fit.resized(1.0 / @picture.cell_side) }

// The searched bands, laid one on the other by a placement that's in the shots' own pixels.
fn Pair.overlay(self, placement: Placement) -> Overlay {
  searched = @searched()
  Overlay {
    frame: searched.picture.frame,
    picture: searched.picture.planes,
    shot: searched.shot.planes,
    fit: searched.in_band(Fit { placement }),
  }
}

// Those of the bands that give one. The fit is in the shots' own pixels.
fn Pair.readings(self, fit: Fit, tiling: Tiling) -> List<Reading> {
  var found = if @is_searched() { List<Reading>() } else { @coarser().readings(fit, tiling) }
  ours = read_turn(@picture.frame, @picture.planes, @shot.planes, @in_band(fit), tiling)
  if ours is some(reading) { found.push(reading) }
  found
}

// Both fits are in the shots' own pixels.
fn Pair.judge_turn(self, turned: Fit, straight: Fit, is_painted: Bool) -> Evidence {
  if @is_searched() {
    return turns.judge(@trial(turned, straight), none, is_painted)
  }

  next = @coarser()
  if not next.is_searched() { return next.judge_turn(turned, straight, is_painted) }
  turns.judge(next.trial(turned, straight), @trial(turned, straight), is_painted)
}

fn Pair.trial(self, turned: Fit, straight: Fit) -> Trial {
  Trial {
    frame: @picture.frame,
    picture: @picture.planes,
    shot: @shot.planes,
    turned: @in_band(turned),
    straight: @in_band(straight),
  }
}

// Finds a match in levels. Returns it with the bands of the tone that the shots were blurred in.
fn match_in_tone(levels: Pair, light: Pair) -> (Pair, Match)? {
  (Pair { picture, shot }, lit) = (levels.searched(), light.searched())
  (ours, theirs) = (Cloth(picture.frame, picture.first()), Cloth(shot.frame, shot.first()))
  var rough = try matches.find(picture.frame, picture.planes, shot.planes, ours, theirs)
  rough.is_mostly_cloth = ours.is_large() or theirs.is_large()
  rough.is_in_levels = is_blurred_in_levels(levels.searched(), lit, rough.fit)
  if rough.is_in_levels { return (levels, rough) }

  // Where a dish alone sets the scale, its levels would hold the fit at their false one.
  if not rough.is_mostly_cloth {
    rough.dishes =
      Dishes.of(picture.frame, ours.over(lit.picture.first()), theirs.over(lit.shot.first()))
  }

  (light, rough)
}

// In the right tone, blur leaves a coarse band almost as it was. Both pairs are searched bands.
fn is_blurred_in_levels(levels: Pair, light: Pair, fit: Fit) -> Bool {
  if pyramid.is_top(levels.picture.frame.halved()) { return false }

  start = fit.resized(0.5)
  levels.coarser().mismatch(start) < clearer_in_levels * light.coarser().mismatch(start)
}

// Carries a match from the searched band through the finer ones, into the shots' own pixels.
fn Pair.finish(self, rough: Match) -> Match {
  var found = @fit_bands(rough)
  found.fit = found.fit.resized(@picture.cell_side)
  found
}

// The same, with the turn held at some degrees.
fn Pair.finish_at(self, rough: Match, turn: F64) -> Match {
  @finish(Match { ..rough, fit: rough.fit.held_at(@searched().picture.frame, turn) })
}

// If blur leaves only this many bands to a dish, a twentieth of their pixel shows at the corners.
const coarse_bands = 2

// The searched band and the next finer one, if the frame has that.
fn Pair.small(self) -> Pair {
  if band_count(@picture.frame) <= coarse_bands { self } else { @coarser().small() }
}

fn Pair.turn_in_rings(self, fit: Fit, error: F64) -> (Fit, Reading)? {
  rings.corrected(@picture, @shot, fit, error)
}

fn Pair.fit_clear_of_whites(self, fit: Fit) -> (Fit, Reading?)? {
  whites.corrected(@picture, @shot, fit)
}

// A turn adds its own error to the scale's, so such a fit is made again on steadier bands.
fn Pair.finish_turned(self, rough: Match, turn: F64) -> Match {
  found = @finish_at(rough, turn)
  if found.is_mostly_cloth or found.shared_bands > coarse_bands { return found }

  small = @small()
  (ours, theirs) = (small.picture.steadied(), small.shot.steadied())
  steady = Pair {
    picture: Bands { ..small.picture, planes: ours },
    shot: Bands { ..small.shot, planes: theirs },
  }

  again =
    steady.finish_at(rough, turns.pooled(steady.readings(found.fit, rough.tiling))?.angle else turn)
  Match { ..found, fit: again.fit }
}

fn Pair.fit_bands(self, take start: Match) -> Match {
  // Refining a cloth's searched band again would overrule the dish.
  if @is_searched() {
    return if start.is_mostly_cloth { start } else { @improve(start) }
  }

  var best = @coarser().fit_bands(start)
  best.fit = best.fit.resized(2.0)
  if edit best.dishes is some(dishes) { dishes.cell_side *= 2.0 }
  @improve(best)
}

// Refines a match on the first band, unless that would make it worse.
fn Pair.improve(self, take best: Match) -> Match {
  frame = @picture.frame
  (finer, agreement) =
    refine(frame, @picture.planes, @shot.planes, best.fit, best.tiling) else return best
  if agreement < share_of_agreement * best.agreement { return best }

  // A fit can slide along stripes, even ones too fine for the searched band, and lose the dish.
  if best.dishes is some(dishes) and dishes.prefer(finer.centered_like(frame, best.fit), finer) {
    return best
  }

  Match { ..best, fit: finer, shared_bands: best.shared_bands + 1 }
}
