// Chooses which mix of a shot's colors to align it by.
//
// That's usually its brightness. But a tomato may be just as bright as the leaves behind it. Its
// outline then shows only where it's blurred, as a pale line that a sharp shot lacks.

import ./frame { Frame }
import ./luma { Mix, light_of }

// Where one color rises as another falls, they cancel in brightness. That won't do if it's left
// with less than this share of their energy. Grain alone leaves about a half.
const least_share: F32 = 0.33

const samples = 4096

// Points are compared with others that are this fraction of the short side away.
const reach = 16

pub fn clearest(frame: Frame, shot: [u8]) -> Mix {
  require shot.size == 3 * frame.area()

  in_levels = changes(frame, shot, level => F32(level))
  if not (cancel(in_levels) or cancel(changes(frame, shot, light_of))) { return :brightness }

  [Mix.red, Mix.green, Mix.blue][..].max_by(mix => energy(in_levels, mix))
    else panic("there are three")
}

// How much red, green and blue change from one point to another.
type Change = [F32; 3]

// They're from points all over the shot to others near them, across and down by turns.
fn changes(frame: Frame, shot: [u8], tone: fn(u8) -> F32) -> List<Change> {
  distance = frame.short_side() / reach
  inner = Frame { width: frame.width - distance, height: frame.height - distance }
  List.filled_by(samples, step => {
    (x, y) = inner.scattered(step)
    start = y * frame.width + x
    end = start + distance * if step % 2 == 0 { 1 } else { frame.width }
    var change = [F32(0); 3]
    for color, edit part in change {
      part = tone(shot[3 * end + color]) - tone(shot[3 * start + color])
    }

    change
  })
}

fn cancel(all: [Change]) -> Bool {
  sizes = all.map(change => [change[0].abs(), change[1].abs(), change[2].abs()])
  energy(all, :brightness) < least_share * energy(sizes, :brightness)
}

fn energy(all: [Change], mix: Mix) -> F32 {
  all.sum(change => mix.of(change[0], change[1], change[2]).powi(2))
}
