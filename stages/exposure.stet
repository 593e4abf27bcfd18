// Holds back a shot that's darker or brighter than most, as when the flash didn't fire.
//
// A plain area has only grain to be judged by, and a burnt-out one has nothing. Such a shot could
// win it with no more detail than the others have, and would bring its exposure along.

import ./alignment { Alignment }
import ./darkness
import ./frame { Frame }
import ./luma
import ./placement { Placement }

// Flicker moves a shot's mean by up to about this many levels.
const usual_offset: F32 = 4.0

// Being ten levels further off than that takes as much detail as a sensor's grain to make up for.
const cost_of_offset: F32 = 0.02

// Two shots differ clearly in exposure if each is more than the usual offset from their middle.
const clear_offset = 2.0 * usual_offset

const most_samples = 16_384

// What to take off each shot's sharpness. It's zero for one that's exposed like most of the rest.
pub fn handicaps(frame: Frame, shots: [[u8]], alignment: Alignment) -> List<F32> {
  offsets = List.filled_by(shots.size, index => match alignment.verdicts[index] {
    :accepted(placement) => offset_of(frame, shots[alignment.reference], shots[index], placement)
    :excluded(_) => none
  })

  measured = alignment.accepted().filter(index => offsets[index] is not none)
  usual = usual_of(darkness.voters(frame, shots, measured).filter_map(index => offsets[index]))
  offsets.map(offset => {
    excess = max((offset else usual).distance_from(usual) - usual_offset, 0.0)
    cost_of_offset * excess * excess
  })
}

// The median offset. Two shots have no majority, so there the darker counts as the odd one.
fn usual_of(offsets: [Offset]) -> Offset {
  if offsets is [first, second] and first.distance_from(second) > clear_offset {
    return if first.of_light > second.of_light { first } else { second }
  }

  Offset {
    of_levels: median(offsets.map(offset => offset.of_levels)),
    of_light: median(offsets.map(offset => offset.of_light)),
  }
}

fn median(values: [F32]) -> F32 {
  ranked = values.sorted_by(value => value)
  0.5 * (ranked[(ranked.size - 1) / 2] + ranked[ranked.size / 2])
}

// How many levels brighter a shot is than the reference, by the mean of their levels and by the
// mean of their light. A lens's blur raises the first, and an editor's lowers the second.
type Offset { of_levels: F32, of_light: F32 }

// Exposure moves both means the same way, so only as much counts as they agree on.
fn Offset.distance_from(self, other: Offset) -> F32 {
  (levels, light) = (@of_levels - other.of_levels, @of_light - other.of_light)
  if levels * light > 0.0 { min(levels.abs(), light.abs()) } else { 0.0 }
}

// It's measured where the shots overlap. If they don't, it's none.
fn offset_of(frame: Frame, reference: [u8], shot: [u8], placement: Placement) -> Offset? {
  mapping = placement.mapping()
  var total: F32 = 0.0, our_light: F32 = 0.0, their_light: F32 = 0.0, count = 0
  for step in 0..min(frame.area(), most_samples) {
    (x, y) = frame.scattered(step)
    if not mapping.covers(frame, x, y) { continue }

    point = mapping.center_of(x, y)
    shot_x = point.0.to_int_clamped(0, frame.width - 1)
    shot_y = point.1.to_int_clamped(0, frame.height - 1)
    total += luma.level_at(frame, shot, shot_x, shot_y) - luma.level_at(frame, reference, x, y)
    our_light += luma.light_at(frame, shot, shot_x, shot_y)
    their_light += luma.light_at(frame, reference, x, y)
    count += 1
  }

  if count == 0 { return none }

  of_light = level_of(our_light / F32(count)) - level_of(their_light / F32(count))
  Offset { of_levels: total / F32(count), of_light }
}

fn level_of(light: F32) -> F32 { F32(255.0 * (F64(light) / 255.0).pow(1.0 / 2.2)) }

// Light outside this range is lost in grain, or may be clipped.
const darkest_light: F32 = 0.5
const brightest_light: F32 = 230.0

// A cell is even if its neighbors are within this share of it. Blur leaves such a cell as it was.
const even_share: F32 = 0.15

// How many times as much light a plane has as the reference. It's the median over even cells, or
// the ratio of the totals if there are too few of those. A value that's NaN is left out.
pub fn gain(shape: Frame, reference: [F32], plane: [F32]) -> F32 {
  var ratios = List<F32>(), ours = darkest_light, theirs = darkest_light, count = 0
  for at in 0..plane.size by plane.size.ceil_div(most_samples) {
    if plane[at].is_nan() { continue }
    ours += plane[at]
    theirs += reference[at]
    count += 1
    if is_even(shape, reference, at) and is_even(shape, plane, at) {
      ratios.push(plane[at] / reference[at])
    }
  }

  if 500 * ratios.size <= count { return ours / theirs }
  ratios.sorted_by(ratio => ratio)[ratios.size / 2]
}

fn is_even(shape: Frame, plane: [F32], at: Int) -> Bool {
  light = plane[at]
  darkest_light < light < brightest_light and [-shape.width, -1, 1, shape.width].all(step => {
    plane.get(at + step) is some(beside) and (beside - light).abs() < even_share * light
  })
}
