// Merges photographs that are focused at different depths into one sharp picture.

import ./stages/alignment { Alignment }
import ./stages/blend
import ./stages/buffers
import ./stages/frame { Frame }
import ./stages/glare
import ./stages/paste { paste }
import ./stages/source_map
import ./stages/stack

// The source map has 16 bits for a shot's index.
const most_shots = 65_536

// Why a call did nothing.
pub type Refusal =
  | no_shots
  // There are more shots than the source map can name, which is 65,536.
  | too_many_shots
  // The shot with this index doesn't have three bytes for each pixel.
  | wrong_shot_size(Size)
  // The workspace has to have at least this many items.
  | workspace_too_small(Size)
  // The merged picture has to have exactly this many bytes.
  | wrong_merged_size(Size)
  // The source map has to have exactly this many items.
  | wrong_sources_size(Size)

Refusal is Shown {
  fn text(self) -> Text {
    match self {
      :no_shots => "there are no shots to merge"
      :too_many_shots => "a stack can have at most {most_shots} shots"
      :wrong_shot_size(index) => "the shot at index {index} isn't the size of the frame"
      :workspace_too_small(needed) => "the workspace needs at least {needed} items"
      :wrong_merged_size(needed) => "the merged picture needs exactly {needed} bytes"
      :wrong_sources_size(needed) => "the source map needs exactly {needed} items"
    }
  }
}

// Why `merge_framed_like` did nothing. A new case of Refusal would break a caller's `match` on
// that.
pub type FramingRefusal =
  // `merge` would have refused the call too.
  | unmergeable(Refusal)
  // The stack has no shot with this index.
  | no_such_shot(Int)

FramingRefusal is Shown {
  fn text(self) -> Text {
    match self {
      :unmergeable(refusal) => refusal.text()
      :no_such_shot(index) => "there's no shot at index {index} to frame the picture like"
    }
  }
}

// How many items a merge needs in its workspace, for any number of shots of this size.
export fn workspace_size(frame: Frame) -> Size {
  // The stages take turns with it.
  for_deciding = max(stack.workspace_size(frame), source_map.workspace_size(frame))
  max(for_deciding, blend.workspace_size(frame))
}

// Merges a stack of shots, and says which were accepted, where each of those lies and where to
// crop.
//
// The shots and `merged` are 8-bit RGB, row by row with no padding. For each pixel, `sources` gets
// the index of the shot that supplied it. The workspace may hold anything, and can be used again.
export fn merge(
  frame: Frame,
  shots: [[u8]],
  edit workspace: [F32],
  edit merged: [u8],
  edit sources: [u16],
) -> Alignment fails Refusal {
  // A call is refused only if a size is wrong, and then it changes nothing.
  spec pixels = frame.width * frame.height
  claim succeeds
    == (1 <= shots.size <= 65_536
      and shots.all(shot => shot.size == 3 * pixels)
      and workspace.size >= workspace_size(frame)
      and merged.size == 3 * pixels
      and sources.size == pixels)
  claim if fails {
    merged == old merged and sources == old sources and identical(workspace, old workspace)
  }

  // A refusal names a shot that's really at fault, or a size that would do.
  claim if fails :wrong_shot_size(index) { index < shots.size and shots[index].size != 3 * pixels }
  claim if fails :workspace_too_small(needed) { needed == workspace_size(frame) }
  claim if fails :wrong_merged_size(needed) { needed == 3 * pixels }
  claim if fails :wrong_sources_size(needed) { needed == pixels }

  // Every shot gets a verdict, and the reference is accepted unmoved. Each pixel's source was
  // accepted, and has that pixel in its frame.
  claim if succeeds {
    result.verdicts.size == shots.size and result.is_sound(shots.size)
  }

  claim if succeeds { source_map.is_valid(frame, result.verdicts, sources) }

  // Every pixel of the rectangle lies inside every accepted shot.
  claim if succeeds and result.crop is some(crop) { crop.is_covered(frame, frame, result.verdicts) }

  // Identical frames are all accepted, and give that frame back.
  claim if succeeds and every shot in shots { shot == shots[0] } {
    merged == shots[0] and every verdict in result.verdicts { verdict is :accepted(_) }
  }

  // The outcome is what new buffers would give, whatever these held. The picture and the map are
  // what they'd be if the excluded shots had no pixels at all.
  claim if succeeds { identical(result, aligned_afresh(frame, shots)) }
  claim if succeeds {
    made = composed_afresh(frame, shots, result)
    merged == made.0 and sources == made.1
  }

  check_sizes(frame, shots, workspace, merged, sources)
  align_and_compose(frame, shots, none, edit workspace, edit merged, edit sources)
}

// The same as `merge`, but the picture is framed like the shot whose index is `named`, counted from
// 0. If that shot is excluded, it's framed as by `merge`. The result's `reference` says which shot
// frames it.
export fn merge_framed_like(
  frame: Frame,
  shots: [[u8]],
  named: Int,
  edit workspace: [F32],
  edit merged: [u8],
  edit sources: [u16],
) -> Alignment fails FramingRefusal {
  // The index is blamed only if every size is right, and a refusal changes nothing.
  spec pixels = frame.width * frame.height
  spec has_right_sizes = 1 <= shots.size <= 65_536
    and shots.all(shot => shot.size == 3 * pixels)
    and workspace.size >= workspace_size(frame)
    and merged.size == 3 * pixels
    and sources.size == pixels
  claim succeeds == (has_right_sizes and 0 <= named < shots.size)
  claim if fails :no_such_shot(index) { has_right_sizes and index == named }
  claim if fails :unmergeable(refusal) {
    match refusal {
      :no_shots => shots.is_empty()
      :too_many_shots => shots.size > 65_536
      :wrong_shot_size(index) => index < shots.size and shots[index].size != 3 * pixels
      :workspace_too_small(needed) => needed == workspace_size(frame) and workspace.size < needed
      :wrong_merged_size(needed) => needed == 3 * pixels and merged.size != needed
      :wrong_sources_size(needed) => needed == pixels and sources.size != needed
    }
  }

  claim if fails {
    merged == old merged and sources == old sources and identical(workspace, old workspace)
  }

  // The named shot frames the picture if it's accepted.
  claim if succeeds { result.is_sound(shots.size) }
  claim if succeeds and result.verdicts[named] is :accepted(_) { result.reference == named }

  // Naming it costs or saves no shot. If it's excluded, or would have framed the picture anyway,
  // the result is `merge`'s. By the last claim of each, so are the picture and the map.
  claim if succeeds and aligned_afresh(frame, shots) returns unnamed {
    result.accepts_same_shots(unnamed)
  }

  claim if succeeds and aligned_afresh(frame, shots) returns unnamed {
    if named == unnamed.reference or result.verdicts[named] is :excluded(_) {
      identical(result, unnamed)
    }
  }

  // The rest are `merge`'s own promises, for the picture as it's framed.
  claim if succeeds { source_map.is_valid(frame, result.verdicts, sources) }
  claim if succeeds and result.crop is some(crop) { crop.is_covered(frame, frame, result.verdicts) }
  claim if succeeds and every shot in shots { shot == shots[0] } {
    merged == shots[0] and every verdict in result.verdicts { verdict is :accepted(_) }
  }

  claim if succeeds { identical(result, aligned_afresh(frame, shots, named)) }
  claim if succeeds {
    made = composed_afresh(frame, shots, result)
    merged == made.0 and sources == made.1
  }

  check_sizes(frame, shots, workspace, merged, sources) catch refusal { fail :unmergeable(refusal) }
  if not (0 <= named < shots.size) { fail :no_such_shot(named) }
  align_and_compose(frame, shots, named, edit workspace, edit merged, edit sources)
}

fn check_sizes(frame: Frame, shots: [[u8]], workspace: [F32], merged: [u8], sources: [u16])
    fails Refusal {
  if shots.is_empty() { fail :no_shots }
  if shots.size > most_shots { fail :too_many_shots }
  if shots.find_where(shot => shot.size != 3 * frame.area()) is some(index) {
    fail :wrong_shot_size(index)
  }

  if workspace.size < workspace_size(frame) { fail :workspace_too_small(workspace_size(frame)) }
  if merged.size != 3 * frame.area() { fail :wrong_merged_size(3 * frame.area()) }
  if sources.size != frame.area() { fail :wrong_sources_size(frame.area()) }
}

fn align_and_compose(
  frame: Frame,
  shots: [[u8]],
  named: Size?,
  edit workspace: [F32],
  edit merged: [u8],
  edit sources: [u16],
) -> Alignment {
  edit room = workspace[..workspace_size(frame)]
  buffers.fill(0.0, edit room)
  aligned = stack.align(frame, shots, edit room, named)

  // What aligning left behind came from the excluded shots too.
  buffers.fill(0.0, edit room)
  buffers.fill(0, edit merged)
  buffers.fill(0, edit sources)
  compose(frame, aligned.only_accepted(shots), aligned, edit room, edit merged, edit sources)
  aligned
}

fn compose(
  frame: Frame,
  shots: [[u8]],
  aligned: Alignment,
  edit workspace: [F32],
  edit merged: [u8],
  edit sources: [u16],
) {
  proved require aligned.is_sound(shots.size)
  claim source_map.is_valid(frame, aligned.verdicts, sources)
  claim if aligned.accepts_only_copies(shots) { merged == shots[aligned.reference] }

  if aligned.accepts_only_copies(shots) {
    merged.copy_from(shots[aligned.reference])
    source_map.give_all_to_reference(frame, aligned, edit sources)
    return
  }

  patches = glare.find(frame, shots, aligned)
  source_map.choose(frame, shots, aligned, patches, edit workspace, edit sources)
  paste(frame, shots, aligned.verdicts, sources, edit merged)
  blend.hide_seams(frame, shots, aligned, patches, sources, edit workspace, edit merged)
}

// This and the next are only for the exports' claims.
fn aligned_afresh(frame: Frame, shots: [[u8]], named: Size? = none) -> Alignment {
  var workspace = List.filled(workspace_size(frame), F32(0))
  stack.align(frame, shots, edit workspace, named)
}

fn composed_afresh(frame: Frame, shots: [[u8]], aligned: Alignment) -> (List<u8>, List<u16>) {
  proved require aligned.is_sound(shots.size)

  var workspace = List.filled(workspace_size(frame), F32(0))
  var merged = List.filled(3 * frame.area(), u8(0)), sources = List.filled(frame.area(), u16(0))
  compose(frame, aligned.only_accepted(shots), aligned, edit workspace, edit merged, edit sources)
  (merged, sources)
}
