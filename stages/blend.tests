import random
import ./paste { paste }
import ./scenes { any_placement, is_covered, snow }
import ./verdict { Verdict }

// The first shot is the reference.
fn blended(frame: Frame, shots: [List<u8>], placements: [Placement], sources: [u16]) -> List<u8> {
  verdicts = placements.map(placement => Verdict.accepted(placement))
  slices = shots.map(shot => shot[..])
  var workspace = List.filled(workspace_size(frame), F32.nan()), merged = snow(frame, 99)
  paste(frame, slices, verdicts, sources, edit merged)
  hide_seams(
    frame,
    slices,
    Alignment { reference: 0, verdicts },
    List.filled(shots.size, []),
    sources,
    edit workspace,
    edit merged,
  )
  merged
}

fn scattered(frame: Frame, seed: u8) -> List<u16> {
  var rng = random.new(seed)
  List.filled_by(frame.area(), at => u16((at / 7 + rng.below(2)) % 3))
}

// The textbook method: every band of every whole shot, weighted by that shot's blurred mask.
fn plain_blend(frame: Frame, shots: [List<u8>], sources: [u16], channel: Int) -> List<F32> {
  (area, size) = (frame.area(), pyramid.size(frame))
  var total = List.filled(size, F32(0))
  for index, shot in shots {
    var bands =
      List.filled_by(size, at => if at < area { F32(shot[3 * at + channel]) } else { 0.0 })
    var mask = List.filled_by(size, at => F32(Int(at < area and sources[at] == index)))
    pyramid.split(frame, edit bands)
    pyramid.halve_repeatedly(frame, edit mask)
    for at in 0..size { total[at] += mask[at] * bands[at] }
  }

  pyramid.collapse(frame, edit total)
  total
}

type BandedSide = Int where 15 <= it <= 70
type SmallSide = Int where 1 <= it <= 40

test "it agrees with the textbook method" (width: BandedSide, height: BandedSide, seed: u8) {
  frame = Frame { width, height }
  shots = [snow(frame, 1), snow(frame, 2), snow(frame, 3)]
  sources = scattered(frame, seed)
  merged = blended(frame, shots, [unmoved; 3], sources)
  for channel in 0..3 {
    plain = plain_blend(frame, shots, sources, channel)
    for at in 0..frame.area() {
      expect F32(merged[3 * at + channel]).is_near(plain[at].clamp(0.0, 255.0), 0.501)
    }
  }
}

test "identical shots blend exactly, whatever the map" (
  width: SmallSide,
  height: SmallSide,
  seed: u8,
) {
  frame = Frame { width, height }
  shot = snow(frame, seed)
  expect blended(frame, [shot, shot, shot], [unmoved; 3], scattered(frame, seed)) == shot
}

const shape = Frame { width: 128, height: 64 }

fn gray(level: u8) -> List<u8> { List.filled(3 * shape.area(), level) }

test "a change of exposure leaves no seam" {
  sources = List.filled_by(shape.area(), at => u16(at % 128 / 64))
  merged = blended(shape, [gray(100), gray(120)], [unmoved; 2], sources)
  row = List.filled_by(128, x => merged[3 * x])
  expect row[0] == 100 and row[127] == 120
  for x in 1..128 { expect 0 <= Int(row[x]) - row[x - 1] <= 2 }
}

test "a change of exposure leaves no seam where a shot's frame ends" {
  (shift_x, shift_y) = each((-12.0, 0.0), (9.5, 0.0), (0.0, -7.0), (5.0, 11.0))
  moved = Placement { scale: 1.0, shift_x, shift_y }
  sources = List.filled_by(shape.area(), at => {
    u16(Int(moved.covers_column(shape, at % 128) and moved.covers_row(shape, at / 128)))
  })

  merged = blended(shape, [gray(100), gray(120)], [unmoved, moved], sources)
  for at in 0..shape.area() {
    level = Int(merged[3 * at])
    expect 100 <= level <= 120
    if at % 128 > 0 { expect (level - merged[3 * (at - 1)]).abs() <= 2 }
    if at >= 128 { expect (level - merged[3 * (at - 128)]).abs() <= 2 }
  }
}

test "no darkness leaks in from outside a shifted shot" {
  moved = Placement { scale: 1.04, shift_x: each(-9.3, 6.6), shift_y: each(-5.2, 3.5) }
  sources = List.filled_by(shape.area(), at => {
    u16(Int(moved.covers_column(shape, at % 128) and moved.covers_row(shape, at / 128)))
  })

  expect blended(shape, [gray(200), gray(200)], [unmoved, moved], sources) == gray(200)
}

type Quarters = Int where -40 <= it <= 40

test "two flat shots of one level blend to just that, wherever one lies" (
  width: BandedSide,
  height: BandedSide,
  zoom: Quarters,
  across: Quarters,
  down: Quarters,
  level: u8,
) {
  frame = Frame { width, height }
  moved = Placement {
    scale: 1.0 + F64(zoom) / 200.0,
    shift_x: F64(across) / 4.0,
    shift_y: F64(down) / 4.0,
  }

  sources = List.filled_by(frame.area(), at => {
    u16(Int(moved.covers_column(frame, at % width) and moved.covers_row(frame, at / width)))
  })

  flat = List.filled(3 * frame.area(), level)
  expect blended(frame, [flat, flat], [unmoved, moved], sources) == flat
}

test "however a shot is turned, its frame's edge leaves no seam and lets no darkness in" (
  seed: u16,
) {
  turned = any_placement(shape, seed)
  sources =
    List.filled_by(shape.area(), at => u16(Int(is_covered(shape, turned, at % 128, at / 128))))
  expect blended(shape, [gray(200), gray(200)], [unmoved, turned], sources) == gray(200)

  merged = blended(shape, [gray(100), gray(120)], [unmoved, turned], sources)
  for at in 0..shape.area() {
    level = Int(merged[3 * at])
    expect 100 <= level <= 120
    if at % 128 > 0 { expect (level - merged[3 * (at - 1)]).abs() <= 2 }
    if at >= 128 { expect (level - merged[3 * (at - 128)]).abs() <= 2 }
  }
}
