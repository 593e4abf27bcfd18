// Finds the shots that are nearly black, as when the lens cap was on. They have no say in which
// shots are accepted, or in what the usual exposure is.

import ./frame { Frame }
import ./luma

const nearly_black: F32 = 40.0

// An area is bright if every pixel of a square this wide is. Grain and hot pixels never fill one.
const area_side = 5

// Those of the candidates that aren't nearly black. If they all are, it's all of them.
pub fn voters(frame: Frame, shots: [[u8]], candidates: [Int]) -> List<Int> {
  lit = candidates.filter(index => has_bright_area(frame, shots[index]))
  if lit.is_empty() { copy candidates } else { lit }
}

fn has_bright_area(frame: Frame, shot: [u8]) -> Bool {
  // For each column, how many rows in a row have had a wide enough run that ends there.
  var heights = List.filled(frame.width, 0)
  for y in 0..frame.height {
    var run = 0
    for x, edit height in heights {
      run = if luma.level_at(frame, shot, x, y) > nearly_black { run + 1 } else { 0 }
      height = if run >= area_side { height + 1 } else { 0 }
      if height >= area_side { return true }
    }
  }

  false
}
