// Merges a stack for a test, and measures what came of it.

import ../focus_stack { merge, merge_framed_like, workspace_size }
import ../stages/alignment { Alignment }
import ../stages/crop { Rectangle }
import ../stages/dinners { Take }
import ../stages/frame { Frame }
import ../stages/placement { Placement }
import ../stages/scenes { Camera, is_covered, misplacement, snow }
import ./shots { still, view }

pub data Outcome { frame: Frame, aligned: Alignment, merged: List<u8>, sources: List<u16> }

// Calls `merge`, or `merge_framed_like` if a shot is named. The buffers start full of rubbish,
// which would show in the outcome if it were ever read.
pub fn outcome_of(
  frame: Frame,
  shots: [List<u8>],
  named: Int? = none,
  rubbish: F32 = F32.nan(),
) -> Outcome {
  var workspace = List.filled(workspace_size(frame), rubbish)
  var merged = snow(frame, 99), sources = List.filled(frame.area(), u16(999))
  slices = shots.map(shot => shot[..])
  aligned = match named {
    some(index) =>
      merge_framed_like(frame, slices, index, edit workspace, edit merged, edit sources)
    none => merge(frame, slices, edit workspace, edit merged, edit sources)
  }

  Outcome { frame, aligned, merged, sources }
}

pub fn Outcome.accepted(self) -> List<Bool> {
  @aligned.verdicts.map(verdict => verdict is :accepted(_))
}

// Those of the accepted shots.
pub fn Outcome.placements(self) -> List<Placement> {
  @aligned.verdicts.filter_map(verdict => if verdict is :accepted(placement) {
    some(placement)
  } else {
    none
  })
}

pub fn Outcome.turns(self) -> List<F64> { @placements().map(placement => placement.turn) }

// The same outcome, for a stack in which `places[i]` is where shot i now is.
pub fn Outcome.is_same_as(self, other: Outcome, places: [Int]) -> Bool {
  other.merged == @merged
    and other.aligned.crop == @aligned.crop
    and other.aligned.reference == places[@aligned.reference]
    and other.sources == @sources.map(source => u16(places[source]))
    and places.map(place => other.aligned.verdicts[place]) == @aligned.verdicts
}

// How many pixels one shot is from the truth as it's seen from another, at the worst corner. Each
// is an index and the camera that took it. It's endless if either was excluded.
pub fn Outcome.error_between(self, picture: (Int, Camera), shot: (Int, Camera)) -> F64 {
  :accepted(origin) = @aligned.verdicts[picture.0] else return F64.infinity()
  :accepted(placement) = @aligned.verdicts[shot.0] else return F64.infinity()
  misplacement(@frame, placement.seen_from(origin), picture.1, shot.1)
}

// Whether a shot is within a pixel, as it's seen from the unmoved one.
pub fn Outcome.places(self, shot: Int, camera: Camera, unmoved: Int = 0) -> Bool {
  @error_between((unmoved, still), (shot, camera)) <= 1.0
}

// Whether every shot is within the tolerance, as it's seen from the one that frames the picture.
pub fn Outcome.places_all(self, takes: [Take], tolerance: F64 = 1.0) -> Bool {
  picture = (@aligned.reference, takes[@aligned.reference].camera(@frame))
  for index in 0..@aligned.verdicts.size {
    if not (@error_between(picture, (index, takes[index].camera(@frame))) <= tolerance) {
      return false
    }
  }

  true
}

pub fn Outcome.is_cropped_near(self, wanted: Rectangle, tolerance: Int = 2) -> Bool {
  found = @aligned.crop else return false
  [
    found.left - wanted.left,
    found.top - wanted.top,
    found.width - wanted.width,
    found.height - wanted.height,
  ].all(off => off.abs() <= tolerance)
}

// Leaves out a border of 20 pixels.
pub fn inner_part(picture: [u8]) -> List<u8> {
  picture.chunks(3 * 600).list()[20..380].flat_map(row => copy row[3 * 20..3 * 580])
}

// The most pixels that any rectangle has, of those that some shots all cover.
pub fn most_covered(placements: [Placement]) -> Int {
  var heights = List.filled(600, 0), most = 0
  for y in 0..400 {
    for x, edit height in heights {
      is_in_all = placements.all(placement => is_covered(view, placement, x, y))
      height = if is_in_all { height + 1 } else { 0 }
    }

    for left in 0..600 {
      var height = 400
      for right in left..600 {
        height = min(height, heights[right])
        most = max(most, height * (right + 1 - left))
      }
    }
  }

  most
}
