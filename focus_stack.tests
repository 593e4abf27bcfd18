import ./stages/scenes { Camera, difference, photograph, snow }

const shape = Frame { width: 96, height: 64 }

const cameras = [
  Camera { zoom: 0.98, shift_x: 0.4, left_blur: 2.0 },
  Camera { left_blur: 1.0, right_blur: 1.0 },
  Camera { zoom: 1.02, shift_y: -0.3, right_blur: 2.0 },
]

data Outcome { aligned: Alignment, merged: List<u8>, sources: List<u16> }

// The buffers start full of rubbish, which would show in the outcome if it were ever read.
fn outcome_of(frame: Frame, shots: [List<u8>], rubbish: F32 = F32.nan()) -> Outcome {
  var workspace = List.filled(workspace_size(frame), rubbish)
  var merged = snow(frame, 99), sources = List.filled(frame.area(), u16(999))
  aligned = merge(frame, shots.map(shot => shot[..]), edit workspace, edit merged, edit sources)
  Outcome { aligned, merged, sources }
}

fn stack() -> List<List<u8>> { cameras.map(camera => photograph(shape, 1, camera)) }

test "the merged picture is far nearer to a sharp one than any shot is" {
  outcome = outcome_of(shape, stack())
  expect outcome.aligned.reference == 2

  sharp = photograph(shape, 1, Camera { ..cameras[2], right_blur: 0.0 })
  expect difference(stack()[2], sharp) > 8.0
  expect difference(outcome.merged, sharp) < 1.5
  expect outcome.sources[32 * 96 + 20] == 2 and outcome.sources[32 * 96 + 76] == 0
}

type SmallSide = Int where 1 <= it <= 40

test "identical frames give that frame back" (width: SmallSide, height: SmallSide, seed: u8) {
  frame = Frame { width, height }
  shot = snow(frame, seed)
  outcome = outcome_of(frame, List.filled(1 + seed % 4, shot))
  expect outcome.merged == shot
  expect outcome.aligned.verdicts.all(verdict => verdict is :accepted(_))
}

test "an excluded shot is named, and leaves no trace" {
  stray = each(0..4)
  outcomes = [photograph(shape, 2), snow(shape, 1)].map(shot => {
    var shots = stack()
    shots.insert(stray, shot)
    outcome_of(shape, shots)
  })

  expect outcomes[0] == outcomes[1]
  for index, verdict in outcomes[0].aligned.verdicts {
    expect (verdict is :excluded(:no_match)) == (index == stray)
  }

  expect not outcomes[0].sources.has(u16(stray))
}

test "what the workspace held doesn't matter" {
  expect outcome_of(shape, stack(), 0.0) == outcome_of(shape, stack(), each(F32.nan(), 1e30))
}

fn merge_with_sizes(shots: [Int], workspace: Int = 99, merged: Int = 18, sources: Int = 6) {
  pictures = shots.map(size => List.filled(size, u8(1)))
  var scratch = List.filled(workspace, F32(0))
  var picture = List.filled(merged, u8(0)), indexes = List.filled(sources, u16(0))
  frame = Frame { width: 3, height: 2 }
  _ = merge(frame, pictures.map(shot => shot[..]), edit scratch, edit picture, edit indexes)
}

test "buffers of the wrong size are refused" {
  needed = workspace_size(Frame { width: 3, height: 2 })
  expect merge_with_sizes([18, 18], workspace: needed) succeeds
  expect merge_with_sizes([]) fails :no_shots
  expect merge_with_sizes([18, each(0, 17, 19)]) fails :wrong_shot_size(1)
  expect merge_with_sizes([18], workspace: needed - 1) fails :workspace_too_small(_)
  expect merge_with_sizes([18], merged: each(17, 19)) fails :wrong_merged_size(18)
  expect merge_with_sizes([18], sources: each(5, 7)) fails :wrong_sources_size(6)
}

test "a stack can have as many shots as the source map can name" {
  expect merge_with_sizes(List.filled(65_536, 18)) succeeds
  expect merge_with_sizes(List.filled(65_537, 18)) fails :too_many_shots
}

type Pattern = blank | dot | stripes | checks | ramp | waves | static
data OddShot { pattern: Pattern, offset: Int where -6 <= it <= 6, brightness: u8 }
type OddStack = List<OddShot> where 1 <= it.size <= 5
type OddSide = Int where 1 <= it <= 70

fn OddShot.draw(self, frame: Frame) -> List<u8> {
  List.filled_by(3 * frame.area(), at => {
    (x, y) = (at / 3 % frame.width + @offset + 6, at / 3 / frame.width)
    level = match @pattern {
      :blank => 255
      :dot => 255 * Int(x == 12 and y == 7)
      :stripes => 255 * (x / 3 % 2)
      :checks => 255 * ((x + y) % 2)
      :ramp => x + y
      :waves => (128.0 + 127.0 * (F64(x * x + 2 * y * y) / 90.0).sin()).to_int_clamped()
      :static => (x * x * 31 + y * y * 17 + x * y * 7) % 251
    }

    u8(level * @brightness / 255)
  })
}

test "odd stacks merge from accepted shots, whatever the workspace held" (
  width: OddSide,
  height: OddSide,
  odd_shots: OddStack,
) {
  set_time_limit(120s)
  frame = Frame { width, height }
  shots = odd_shots.map(shot => shot.draw(frame))
  outcome = outcome_of(frame, shots)
  expect outcome == outcome_of(frame, shots, 1e30)
  expect outcome.sources.all(source => outcome.aligned.verdicts[source] is :accepted(_))
}
