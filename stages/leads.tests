import ./scenes { placed_point }
import ./verdict { Verdict }

const large = Frame { width: 780, height: 520 }

// A plain gray, with a patch of coarse crumb about a point.
fn crumb_at(x: F64, y: F64) -> List<u8> {
  List.filled_by(3 * large.area(), at => {
    (right, down) = (F64(at / 3 % 780) - x, F64(at / 3 / 780) - y)
    height = if right.hypot(down) < 60.0 { 20.0 } else { 0.0 }
    u8((128.0 + height * (0.5 * right).sin() * (0.5 * down).sin()).to_int_clamped(0, 255))
  })
}

test "a handicap is eased just where the shot has detail that the usual one lacks" {
  placement = each(unmoved, Placement { scale: 1.05, shift_x: 90.0, shift_y: -70.0, turn: 3.0 })
  (x, y) = placed_point(placement, 200.0, 300.0)
  (usual, is_matched) = each((crumb_at(600.0, 150.0), false), (crumb_at(200.0, 300.0), true))
  odd = crumb_at(x, y)
  alignment = Alignment { reference: 0, verdicts: [:accepted(unmoved), :accepted(placement)] }
  leads = Leads(large, [usual[..], odd[..]], alignment, [0.0, 10.0])
  grid = Grid { start: 0, cells: Frame { width: 78, height: 52 }, cell_side: 10 }
  for at, left in leads.eased(10.0, odd, placement, grid) {
    distance = (F64(at % 78 * 10 + 5) - x).hypot(F64(at / 78 * 10 + 5) - y)
    if distance < 40.0 {
      expect left == if is_matched { 10.0 } else { 0.0 }
    }

    if distance > 100.0 { expect left > 9.9 }
  }
}
