// Holds back a shot that's darker or brighter than most, as when the flash didn't fire.
//
// A plain area has only grain to be judged by, and a burnt-out one has nothing. Such a shot could
// win it with no more detail than the others have, and would bring its exposure along.

import ./alignment { Alignment }
import ./frame { Frame }
import ./luma
import ./placement { Placement }

// Blur and flicker move a shot's mean by up to about this many levels.
const usual_offset: F32 = 4.0

// Being ten levels further off than that takes as much detail as a sensor's grain to make up for.
const cost_of_offset: F32 = 0.02

const most_samples = 16_384

// What to take off each shot's sharpness. It's zero for one that's exposed like most of the rest.
pub fn handicaps(frame: Frame, shots: [[u8]], alignment: Alignment) -> List<F32> {
  offsets = List.filled_by(shots.size, index => match alignment.verdicts[index] {
    :accepted(placement) => offset_of(frame, shots[alignment.reference], shots[index], placement)
    :excluded(_) => none
  })

  ranked = offsets.filter_map(offset => offset).sorted_by(offset => offset)
  median = 0.5 * (ranked[(ranked.size - 1) / 2] + ranked[ranked.size / 2])
  offsets.map(offset => {
    excess = max(((offset else median) - median).abs() - usual_offset, 0.0)
    cost_of_offset * excess * excess
  })
}

// How many levels brighter a shot is than the reference, where they overlap. If they don't, it's
// none.
fn offset_of(frame: Frame, reference: [u8], shot: [u8], placement: Placement) -> F32? {
  var total: F32 = 0.0, count = 0
  for step in 0..min(frame.area(), most_samples) {
    // These two fractions spread the points evenly, and can't keep step with a cloth's checks.
    x = step * 49_471 % 65_536 * frame.width / 65_536
    y = step * 37_345 % 65_536 * frame.height / 65_536
    if not placement.covers_column(frame, x) or not placement.covers_row(frame, y) { continue }

    shot_x = placement.x_of(x).to_int_clamped(0, frame.width - 1)
    shot_y = placement.y_of(y).to_int_clamped(0, frame.height - 1)
    total += luma.level_at(frame, shot, shot_x, shot_y) - luma.level_at(frame, reference, x, y)
    count += 1
  }

  if count > 0 { total / F32(count) } else { none }
}
