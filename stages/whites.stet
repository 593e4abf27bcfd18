// Fits two shots by what lies clear of their burnt-out areas.
//
// A backdrop that's brighter than white stays white for some way into its blur. So the food on it
// shrinks as it goes out of focus, even in light, and a burnt-out plate grows.

import parallel
import ./fit { Fit, Reading, corner_error, read_turn, refine }
import ./frame { Frame }
import ./placement { Placement, unmoved }
import ./pyramid
import ./regions
import ./tones { Bands }
import ./turns

// In light. Grain can take a burnt-out area down to this.
const white: F32 = 235.0

// Less of the frame than this is only glints, which spread alike on all sides.
const least_area = 0.04

// Blur reaches up to this fraction of the short side past what's white.
const reach = 25

// The outlines are overruled if the rest puts a corner this many of its errors from where they do.
const telling_errors = 2.5

// A band's pixel is left out unless this share of its surroundings is clear.
const least_clear: F32 = 0.67

// A better fit than `outlined`, which was made to the whole shots, if what's clear of their whites
// plainly shows one. It comes with a reading if it has another turn. The bands are of light, and
// both fits are in the shots' own pixels.
pub fn corrected(picture: Bands, shot: Bands, outlined: Fit) -> (Fit, Reading?)? {
  (frame, side) = (picture.frame, picture.cell_side)
  burnt = [picture, shot].map(bands => burnt_cells(bands))
  if burnt.all(cells => F64(cells.size) < least_area * F64(frame.area())) { return none }

  // Both lose the same part of the scene, so that what's left is split alike.
  distance = frame.short_side().ceil_div(reach)
  masks = parallel.map(burnt, cells => regions.around(frame, cells, distance))
  forth = outlined.placement.resized(1.0 / side)
  views = [(picture, forth), (shot, unmoved.seen_from(forth))]
  planes = parallel.map([0, 1], index => {
    (bands, placement) = views[index]
    split_clear(bands, either(frame, masks[index], masks[1 - index], placement))
  })

  rest = Rest {
    picture: Bands { ..picture, planes: planes[0] },
    shot: Bands { ..shot, planes: planes[1] },
  }

  free = (try rest.fit_unlike(outlined, Fit { ..outlined, may_turn: true })).resized(1.0 / side)
  var turn = forth.turn, other: Reading? = none
  if read_turn(frame, planes[0], planes[1], free) is some(reading)
      and turns.weigh(Reading { ..reading, angle: reading.angle - turn }) == :plain {
    (turn, other) = (if turns.weigh(reading) == :doubtful { 0.0 } else { reading.angle }, reading)
  }

  (try rest.fit_unlike(outlined, free.held_at(frame, turn).resized(side)), other)
}

fn burnt_cells(bands: Bands) -> List<Int> {
  light = bands.collapsed()
  regions.cells_where(bands.frame, at => light[at] >= white)
}

// Two shots' bands, without their whites. Its fits and their errors are in the shots' own pixels.
type Rest { picture: Bands, shot: Bands }

// The surer of the fits to the first two bands, if it plainly differs from `outlined`.
fn Rest.fit_unlike(self, outlined: Fit, start: Fit) -> Fit? {
  coarse = Rest { picture: @picture.coarser(), shot: @shot.coarser() }.fit_first(start)
  fine = @fit_first(coarse?.0 else start)
  (fit, error) = try [coarse, fine][..].filter_map(found => found).min_by(((_, error)) => error)

  side = @picture.cell_side
  (ours, theirs) = (fit.placement.resized(1.0 / side), outlined.placement.resized(1.0 / side))
  if side * ours.distance_from(theirs, @picture.frame) > telling_errors * error {
    fit
  } else {
    none
  }
}

// A fit to the first band, and its error at the corners.
fn Rest.fit_first(self, start: Fit) -> (Fit, F64)? {
  (frame, side) = (@picture.frame, @picture.cell_side)
  if pyramid.is_top(frame) { return none }

  (fit, _) = try refine(frame, @picture.planes, @shot.planes, start.resized(1.0 / side))
  (fit.resized(side), side * try corner_error(frame, @picture.planes, @shot.planes, fit))
}

// Joins two shots' masks, in the pixels of the first. The placement leads into the second.
fn either(frame: Frame, ours: [Bool], theirs: [Bool], placement: Placement) -> List<Bool> {
  mapping = placement.mapping()
  List.filled_by(frame.area(), at => {
    (x, y) = mapping.center_of(at % frame.width, at / frame.width)
    (column, row) = (x.to_int_clamped(0, frame.width - 1), y.to_int_clamped(0, frame.height - 1))
    ours[at] or theirs[row * frame.width + column]
  })
}

// Splits a picture again as if what's masked weren't there, so that the mask's edge makes no
// detail. A pixel that's left out is NaN.
fn split_clear(bands: Bands, mask: [Bool]) -> List<F32> {
  frame = bands.frame
  var planes = bands.collapsed(), weights = List.filled(planes.size, F32(1))
  for at, is_masked in mask {
    if is_masked { (planes[at], weights[at]) = (0.0, 0.0) }
  }

  pyramid.halve_repeatedly(frame, edit planes)
  pyramid.halve_repeatedly(frame, edit weights)
  var detail = copy planes, weight_detail = copy weights
  pyramid.split_steadily(frame, edit detail)
  pyramid.split_steadily(frame, edit weight_detail)
  List.filled_by(planes.size, at => {
    clear = weights[at] - weight_detail[at]
    if clear < least_clear { return F32.nan() }
    planes[at] / weights[at] - (planes[at] - detail[at]) / clear
  })
}
