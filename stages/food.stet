// Checks that two shots which match have their food in the same places. A round plate matches by
// its rim alone, however it's turned and whatever it holds.
//
// A cell has changed if no blur, glint or exposure could make one shot look like the other there.
// The plate is what can be reached from a change without crossing an outline that stayed put.

import ./frame { Frame }
import ./looks { Look, Shot, Slope }
import ./placement { Placement }
import ./regions { cells_where }

// Something stands out if it differs from its surroundings by this share of their light, and two
// shots are alike if they're within the second.
const least_relief: F32 = 0.2
const tolerance: F32 = 0.05

// Something has left a trace in the other shot if that has this share of its relief.
const trace_of_relief: F32 = 0.1

// An outline has at least this slope, and the second even when it's blurred. Two run the same way
// if the cosine between them is over the third.
const outline_slope: F32 = 0.1
const blurred_slope: F32 = 0.02
const same_way: F32 = 0.8

// A long, strong edge still has this slope under the usual blur, and a berry doesn't.
const edge_slope: F32 = 0.07

// Any shot may have as much as the second of a look's blurs, which is like a lens's over 5% of the
// short side.
const usual_blurs = 2

// A shot's slopes have this many times less energy when it's blurred all over by about 3% of the
// short side, so it may have the next blur too. The second is at about 4.5%, where the fit can't be
// trusted and nothing is plain.
pub const softer: F32 = 2.0
const too_soft: F32 = 4.0

// In cells, how near an outline is to the change that it belongs to, and how far a glint spreads.
const outline_reach = 3
const glare_reach = 6

// A cell is bare if nothing within this many is white, or has this slope.
const bare_reach = 2
const bare_slope: F32 = 0.008

// As shares of the frame: the least that a plate covers, and the most that a berry does twice.
const least_plate = 0.06
const most_berry = 0.015

const most_of_the_food = 0.55

// `has_moved` is whether most of the food plainly isn't where the picture has it. The shot's slopes
// have `sharper_by` times as much energy as the picture's.
pub data Comparison { has_moved: Bool = false, sharper_by: F32 = 1.0 }

pub fn compare(picture: Shot, shot: Shot, placement: Placement, is_on_cloth: Bool) -> Comparison {
  [ours, theirs] = looks.of_pair(picture, shot, placement) else return Comparison {}
  sharper_by = shared_energy(theirs, ours) / shared_energy(ours, theirs)
  if max(sharper_by, 1.0 / sharper_by) > too_soft { return Comparison { sharper_by } }

  changed = changes(ours, theirs, sharper_by)
  Comparison { has_moved: is_most_of_food(ours, theirs, changed, is_on_cloth), sharper_by }
}

fn is_most_of_food(ours: Look, theirs: Look, changed: [Int], is_on_cloth: Bool) -> Bool {
  shape = ours.shape
  if changed.is_empty() or is_one_berry(shape, changed) { return false }

  is_near_change = regions.around(shape, changed, outline_reach)
  var outlines = List.filled_by(shape.area(), at => {
    Outline(ours.slopes[at], theirs.slopes[at], is_near_change[at])
  })

  plates = regions.parts(shape, outlines.map(outline => outline is :absent | :moved(_)))
  if is_on_cloth { leave_out_cloth(shape, edit outlines) }
  plates.any(plate => {
    if F64(plate.size) < least_plate * F64(shape.area()) { return false }

    var moved = 0, stayed = 0
    for at in regions.spanned(shape, plate) {
      match outlines[at] {
        :moved(shots) => moved += shots
        :stayed(shots) => stayed += shots
        :absent | :unclear => {}
      }
    }

    F64(moved) > most_of_the_food * F64(moved + stayed)
  })
}

// What became of a cell's outline, and how many of the two shots have one there.
type Outline = absent | moved(Int) | stayed(Int) | unclear

fn Outline.new(ours: Slope, theirs: Slope, is_near_change: Bool) -> Outline {
  shots = Int(ours.size >= outline_slope) + Int(theirs.size >= outline_slope)
  if shots == 0 { return :absent }

  if is_near_change and not run_alike(ours, theirs) { return :moved(shots) }
  if min(ours.size, theirs.size) >= blurred_slope { :stayed(shots) } else { :unclear }
}

fn run_alike(ours: Slope, theirs: Slope) -> Bool {
  product = ours.across * theirs.across + ours.down * theirs.down
  min(ours.size, theirs.size) >= blurred_slope and product > same_way * ours.size * theirs.size
}

// A white plate runs into a cloth's white stripes. Their outlines reach the frame's edge.
fn leave_out_cloth(shape: Frame, edit outlines: [Outline]) {
  for part in regions.parts(shape, outlines.map(outline => outline is not :absent)) {
    if part.any(at => regions.is_at_edge(shape, at)) {
      for at in part { outlines[at] = :unclear }
    }
  }
}

// It leaves one place and comes to another.
fn is_one_berry(shape: Frame, changed: [Int]) -> Bool {
  F64(changed.size) <= most_berry * F64(shape.area())
    and regions.parts(shape, regions.around(shape, changed, 1)).size <= 2
}

fn changes(ours: Look, theirs: Look, sharper_by: F32) -> List<Int> {
  our_blurs = usual_blurs + Int(1.0 / sharper_by > softer)
  their_blurs = usual_blurs + Int(sharper_by > softer)
  unlike = cells_where(ours.shape, at => {
    // A fit can be half a cell off.
    slack = tolerance + 0.5 * min(ours.slopes[at].size, theirs.slopes[at].size)
    (stands_out_alone(ours, theirs, at) or stands_out_alone(theirs, ours, at))
      and beyond_blur(ours, our_blurs, at, theirs.light[at]) > slack
      and beyond_blur(theirs, their_blurs, at, ours.light[at]) > slack
      and not is_beside_same_edge(ours, theirs, at)
  })

  if unlike.is_empty() { return unlike }

  (our_gloss, their_gloss) = (Gloss(ours), Gloss(theirs))
  unlike.filter(at => {
    if ours.light[at] < theirs.light[at] {
      not may_be_glare(ours, our_gloss, their_gloss, at)
    } else {
      not may_be_glare(theirs, their_gloss, our_gloss, at)
    }
  })
}

// Blur can put a fit a few cells off, and that shows beside the plate's rim.
fn is_beside_same_edge(ours: Look, theirs: Look, at: Int) -> Bool {
  our_slope = Slope(ours.shape, ours.blurs[usual_blurs - 1], at)
  their_slope = Slope(theirs.shape, theirs.blurs[usual_blurs - 1], at)
  min(our_slope.size, their_slope.size) >= edge_slope and run_alike(our_slope, their_slope)
}

fn stands_out_alone(look: Look, other: Look, at: Int) -> Bool {
  ours = relief(look, at)
  ours.abs() >= least_relief and relief(other, at) / ours < trace_of_relief
}

fn relief(look: Look, at: Int) -> F32 { look.light[at] - look.blurs[usual_blurs][at] }

// The energy of those of a look's slopes that the other has too, so that food doesn't count as
// focus.
fn shared_energy(look: Look, other: Look) -> F32 {
  var energy = blurred_slope * blurred_slope
  for at, slope in look.slopes {
    if run_alike(slope, other.slopes[at]) { energy += slope.size * slope.size }
  }

  energy
}

// How far some light is outside the range that a cell goes through as it's blurred.
fn beyond_blur(look: Look, blurs: Int, at: Int, light: F32) -> F32 {
  var least = look.light[at], most = least
  for plane in look.blurs[..blurs] {
    (least, most) = (min(least, plane[at]), max(most, plane[at]))
  }

  max(least - light, light - most)
}

// Which cells a glint could spread over, and which are too plain to have a glint's spread on them.
type Gloss { is_near_glint: List<Bool>, is_bare: List<Bool> }

fn Gloss.new(look: Look) -> Gloss {
  // A white plate or backdrop isn't a glint.
  (shape, burnt) = (look.shape, look.burnt())
  whites = regions.parts(shape, burnt.map(share => share > 0.5))
  plates = whites.filter(part => F64(part.size) >= least_plate * F64(shape.area()))
  is_plate = regions.around(shape, plates.flat_map(part => part), 1)
  glints = cells_where(shape, at => burnt[at] > 0.0 and not is_plate[at])

  marks = cells_where(shape, at => burnt[at] > 0.0 or look.slopes[at].size >= bare_slope)
  Gloss {
    is_near_glint: regions.around(shape, glints, glare_reach),
    is_bare: regions.around(shape, marks, bare_reach).map(is_marked => not is_marked),
  }
}

// A glint's spread can light up what's beside it, and even hide a berry. But it leaves some trace,
// so a berry has gone if there's only bare plate in its place.
fn may_be_glare(darker: Look, gloss: Gloss, brighter: Gloss, at: Int) -> Bool {
  gloss.is_near_glint[at] and not (relief(darker, at) <= -least_relief and brighter.is_bare[at])
}
