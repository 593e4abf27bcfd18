import ./lenses { Blur }
import ./placement { unmoved }
import ./scenes { Camera, any_placement, is_covered, photograph }
import ./verdict { Verdict }

const shape = Frame { width: 96, height: 48 }

// The map for shots that have no glare. The buffers start full of rubbish.
fn sources_of(
  frame: Frame,
  shots: [List<u8>],
  verdicts: [Verdict],
  reference: Size = 0,
) -> List<u16> {
  var workspace = List.filled(workspace_size(frame), F32.nan())
  var sources = List.filled(frame.area(), u16(999))
  (alignment, glare) = (Alignment { reference, verdicts }, List.filled(shots.size, List<Patch>()))
  choose(frame, shots.map(shot => shot[..]), alignment, glare, edit workspace, edit sources)
  sources
}

fn chosen(cameras: [Camera], verdicts: [Verdict], reference: Size = 0) -> List<u16> {
  sources_of(shape, cameras.map(camera => photograph(shape, 1, camera)), verdicts, reference)
}

test "each side comes from the shot that's sharp there" {
  blur = each(0.7, 3.0)
  cameras = [Camera { right_blur: blur, noise: 2.0 }, Camera { left_blur: blur, noise: 2.0 }]
  for at, source in chosen(cameras, [:accepted(unmoved), :accepted(unmoved)], each(0, 1)) {
    if at % 96 < 42 { expect source == 0 }
    if at % 96 >= 54 { expect source == 1 }
  }
}

test "a shot that's darker or brighter than the rest still supplies what only it has sharp" {
  soft = Camera { right_blur: 2.0, noise: 2.0 }
  odd = Camera { left_blur: 2.0, noise: 2.0, exposure: each(0.8, 1.2) }
  for at, source in chosen([soft, odd, soft], [:accepted(unmoved); 3]) {
    if at % 96 < 42 { expect source == 0 }
    if at % 96 >= 54 { expect source == 1 }
  }
}

test "a sharp shot supplies just the pixels that it covers" {
  cameras = [Camera { left_blur: 2.0, right_blur: 2.0 }, Camera { shift_x: 5.0, shift_y: -3.0 }]
  moved = Placement { scale: 1.0, shift_x: 5.0, shift_y: -3.0 }
  for at, source in chosen(cameras, [:accepted(unmoved), :accepted(moved)]) {
    expect source == if at % 96 < 91 and at / 96 >= 3 { 1 } else { 0 }
  }
}

test "a sharp shot supplies just the pixels that it covers, however it's turned" (seed: u16) {
  (cameras, turned) =
    ([Camera { left_blur: 2.0, right_blur: 2.0 }, Camera {}], any_placement(shape, seed))
  for at, source in chosen(cameras, [:accepted(unmoved), :accepted(turned)]) {
    expect source == Int(is_covered(shape, turned, at % 96, at / 96))
  }
}

test "a shot that's upside down supplies the side that it has sharp" {
  cameras = [Camera { right_blur: 3.0 }, Camera { right_blur: 3.0 }]
  upside_down = Placement { scale: 1.0, shift_x: 96.0, shift_y: 48.0, turn: 180.0 }
  for at, source in chosen(cameras, [:accepted(unmoved), :accepted(upside_down)]) {
    if at % 96 < 42 { expect source == 0 }
    if at % 96 >= 54 { expect source == 1 }
  }
}

test "an excluded shot supplies nothing, however sharp it is" {
  cameras = [Camera {}, Camera { left_blur: 2.0, right_blur: 2.0 }]
  expect chosen(cameras, [:excluded(:turned), :accepted(unmoved)], 1).all(source => source == 1)
}

test "the reference wins a tie" {
  reference = each(0, 1)
  sources = chosen([Camera {}, Camera {}], [:accepted(unmoved), :accepted(unmoved)], reference)
  expect sources.all(source => source == reference)
}

// The blurred edge is the only detail in the plate, and taking it would leave a halo.
test "a plain plate next to a sharp edge comes from the shot in which that edge is sharp" {
  wide = Frame { width: 256, height: 256 }
  shots = [40, 1].map(blur => List.filled_by(3 * wide.area(), at => {
    u8((120 + (at / 3 % 256 - 128) * 100 / blur).clamp(20, 220))
  }))

  sources = sources_of(wide, shots[..], [:accepted(unmoved); 2])
  expect sources.chunk(128, 256)[88..168].all(source => source == 1)
}

// Photographs a plate's straight rim, once sharp and once with a lens's blur. Returns the most
// levels by which a pixel of the shot that's chosen differs from the sharp one's.
fn halo_beside_rim(table: u8, plate: u8, radius: Int) -> Int {
  (frame, line) = (Frame { width: 600, height: 600 }, Frame { width: 600, height: 1 })
  sharp = List.filled_by(3 * 600, at => if at < 3 * 300 { table } else { plate })
  rows = [sharp, Blur.in_light.soften(line, sharp, radius, (_, _) => true)]
  shots = rows[..].map(row => List.filled_by(3 * frame.area(), at => row[at % row.size]))
  sources = sources_of(frame, shots, [:accepted(unmoved); 2])

  var worst = 0
  for x, source in sources.chunk(300, 600) {
    worst = max(worst, (Int(rows[source][3 * x]) - sharp[3 * x]).abs())
  }

  worst
}

// On a dark table, the light that a blurred plate spills ends in an edge of its own.
test "a white plate on a dark table gets no halo" { expect halo_beside_rim(25, 235, 24) == 0 }

// README.md gives the limits, which are a nearly black table and a blur of over 4%.
type TableLevel = u8 where it >= 25
type RimBlur = Int where 1 <= it <= 24

test "no blurred rim is chosen, for any plate on any table" (
  table: TableLevel,
  plate: TableLevel,
  radius: RimBlur,
) {
  set_time_limit(120s)
  expect halo_beside_rim(table, plate, radius) <= 1
}
