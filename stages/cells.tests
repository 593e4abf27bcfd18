import ./placement { unmoved }
import ./scenes { any_placement, is_covered, snow }

const cells = Cells { frame: Frame { width: 24, height: 16 }, side: 4 }

test "a shot that's upside down has the same cells in reverse" {
  shot = snow(cells.frame, 1)
  upside_down = Placement { scale: 1.0, shift_x: 24.0, shift_y: 16.0, turn: 180.0 }
  reversed = cells.light(shot, unmoved).reversed()
  for at, light in cells.light(shot, upside_down) { expect light.is_near(reversed[at], 0.001) }
}

test "a cell is averaged over just the part that a turned shot covers" (seed: u16) {
  turned = Placement { ..any_placement(cells.frame, seed), turn: each(-2.0, 40.0) }
  for at, share in cells.burnt(List.filled(3 * 24 * 16, u8(255)), turned) {
    pixels = List.filled_by(16, index => (at % 6 * 4 + index % 4, at / 6 * 4 + index / 4))
    is_seen = pixels.any(((x, y)) => is_covered(cells.frame, turned, x, y))
    expect if is_seen { share == 1.0 } else { share.is_nan() }
  }
}
