// The calls themselves: what they return for any stack, and what they refuse. The tests of
// particular photographs are in tests/, by subject.

import ./stages/crop { Rectangle }
import ./stages/scenes { Camera, difference, photograph, snow }
import ./tests/outcomes { outcome_of }
import ./tests/shots { breakfast, cameras, shape, thumbnail, trio, view, wide_and_tight }

fn merge_with_sizes(
  shots: [Int],
  workspace: Int = 99,
  merged: Int = 18,
  sources: Int = 6,
  frame: Frame = Frame { width: 3, height: 2 },
) {
  pictures = shots.map(size => List.filled(size, u8(1)))
  var scratch = List.filled(workspace, F32(0))
  var picture = List.filled(merged, u8(0)), indexes = List.filled(sources, u16(0))
  _ = merge(frame, pictures.map(shot => shot[..]), edit scratch, edit picture, edit indexes)
}

type Pattern = blank | dot | stripes | checks | ramp | waves | static

data OddShot { pattern: Pattern, offset: Int where -6 <= it <= 6, brightness: u8 }

type OddStack = List<OddShot> where 1 <= it.size <= 5
type OddSide = Int where 1 <= it <= 70

fn OddShot.draw(self, frame: Frame) -> List<u8> {
  List.filled_by(3 * frame.area(), at => {
    (x, y) = (at / 3 % frame.width + @offset + 6, at / 3 / frame.width)
    level = match @pattern {
      :blank => 255
      :dot => 255 * Int(x == 12 and y == 7)
      :stripes => 255 * (x / 3 % 2)
      :checks => 255 * ((x + y) % 2)
      :ramp => x + y
      :waves => (128.0 + 127.0 * (F64(x * x + 2 * y * y) / 90.0).sin()).to_int_clamped()
      :static => (x * x * 31 + y * y * 17 + x * y * 7) % 251
    }

    u8(level * @brightness / 255)
  })
}

test "the merged picture is far nearer to a sharp one than any shot is" {
  outcome = outcome_of(shape, trio())
  expect outcome.aligned.reference == 2

  sharp = photograph(shape, 1, Camera { ..cameras[2], right_blur: 0.0 })
  expect difference(trio()[2], sharp) > 8.0
  expect difference(outcome.merged, sharp) < 1.5
  expect outcome.sources[32 * 96 + 20] == 2 and outcome.sources[32 * 96 + 76] == 0
}

type SmallSide = Int where 1 <= it <= 40

test "identical frames give that frame back" (width: SmallSide, height: SmallSide, seed: u8) {
  frame = Frame { width, height }
  shot = snow(frame, seed)
  outcome = outcome_of(frame, List.filled(1 + seed % 4, shot))
  expect outcome.merged == shot
  expect outcome.aligned.crop == Rectangle { left: 0, top: 0, width, height }
  expect outcome.aligned.verdicts.all(verdict => verdict is :accepted(_))
}

test "what the workspace held doesn't matter" {
  expect outcome_of(shape, trio(), rubbish: 0.0)
    == outcome_of(shape, trio(), rubbish: each(F32.nan(), 1e30))
}

test "odd stacks merge from accepted shots, whatever the workspace held" (
  width: OddSide,
  height: OddSide,
  odd_shots: OddStack,
) {
  set_time_limit(120s)
  frame = Frame { width, height }
  shots = odd_shots.map(shot => shot.draw(frame))
  outcome = outcome_of(frame, shots)
  expect outcome == outcome_of(frame, shots, rubbish: 1e30)
  expect outcome.sources.all(source => outcome.aligned.verdicts[source] is :accepted(_))
}

test "in odd stacks, naming a shot changes the framing or nothing, and never who's accepted" (
  width: OddSide,
  height: OddSide,
  odd_shots: OddStack,
  position: u8,
) {
  set_time_limit(120s)
  frame = Frame { width, height }
  (shots, named) = (odd_shots.map(shot => shot.draw(frame)), Int(position) % odd_shots.size)
  (unnamed, outcome) = (outcome_of(frame, shots), outcome_of(frame, shots, named: named))
  expect outcome.accepted() == unnamed.accepted()
  if unnamed.accepted()[named] and named != unnamed.aligned.reference {
    expect outcome.aligned.reference == named
  } else {
    expect outcome == unnamed
  }
}

test "buffers of the wrong size are refused" {
  needed = workspace_size(Frame { width: 3, height: 2 })
  expect merge_with_sizes([18, 18], workspace: needed) succeeds
  expect merge_with_sizes([]) fails :no_shots
  expect merge_with_sizes([18, each(0, 17, 19)]) fails :wrong_shot_size(1)
  expect merge_with_sizes([18], workspace: needed - 1) fails :workspace_too_small(_)
  expect merge_with_sizes([18], merged: each(17, 19)) fails :wrong_merged_size(18)
  expect merge_with_sizes([18], sources: each(5, 7)) fails :wrong_sources_size(6)
}

test "a stack can have as many shots as the source map can name" {
  expect merge_with_sizes(List.filled(65_536, 18)) succeeds
  expect merge_with_sizes(List.filled(65_537, 18)) fails :too_many_shots
}

// Why a call with a frame of 2 by 2 is refused, in the words that a caller would print.
fn refusal_text(shots: [Int], workspace: Int = 99, merged: Int = 12, sources: Int = 4) -> Text? {
  merge_with_sizes(shots, workspace, merged, sources, Frame { width: 2, height: 2 }) catch refusal {
    return refusal.text()
  }

  none
}

test "each refusal says what's wrong" {
  needed = workspace_size(Frame { width: 2, height: 2 })
  expect refusal_text([]) == "there are no shots to merge"
  expect refusal_text(List.filled(65_537, 12)) == "a stack can have at most 65536 shots"
  expect refusal_text([12, 11]) == "the shot at index 1 isn't the size of the frame"
  expect refusal_text([12], merged: 11) == "the merged picture needs exactly 12 bytes"
  expect refusal_text([12], sources: 3) == "the source map needs exactly 4 items"
  expect refusal_text([12], workspace: 0) == "the workspace needs at least {needed} items"
}

test "an index that isn't in the stack is refused, unless the call would be anyway" {
  named = each(3, 65_536, -1, Int.max_value(), Int.min_value())
  expect outcome_of(shape, trio(), named: named) fails :no_such_shot(index) and index == named
  expect outcome_of(shape, [], named: named) fails :unmergeable(:no_shots)
  expect outcome_of(thumbnail, trio(), named: named) fails :unmergeable(:wrong_shot_size(0))
}

test "naming a third of two shots is refused, but a short shot comes first" {
  var shots = wide_and_tight.map(how => breakfast(how))
  expect outcome_of(view, shots, named: 2) fails :no_such_shot(2)
  _ = shots[1].pop()
  expect outcome_of(view, shots, named: 2) fails :unmergeable(:wrong_shot_size(1))
}
