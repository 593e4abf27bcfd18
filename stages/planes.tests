// Prepares a shot for the tests of the stages that work on one band of detail.

import ./frame { Frame }
import ./luma
import ./pyramid

pub fn finest_band(frame: Frame, shot: [u8]) -> List<F32> {
  var bands = List.filled(pyramid.size(frame), F32(0))
  luma.split(frame, shot, edit bands)
  copy bands[..frame.area()]
}
