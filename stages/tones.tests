import ./scenes { snow }

test "light is the level to the power 2.2" {
  frame = Frame { width: 256, height: 1 }
  var planes = List.filled(size(frame), F32.nan())
  split(frame, List.filled_by(3 * 256, at => u8(at / 3)), edit planes)
  for level, value in light(frame, planes).first() {
    expect (F64(value) / 255.0).is_near((F64(level) / 255.0).pow(2.2), 0.01)
  }
}

test "the levels are a shot's own bands, less the finest ones of a large frame" {
  (frame, cell_side) =
    each((Frame { width: 33, height: 30 }, 1.0), (Frame { width: 513, height: 515 }, 2.0))

  shot = snow(frame, 1)
  var planes = List.filled(size(frame), F32.nan())
  var whole = List.filled(pyramid.size(frame), F32.nan())
  split(frame, shot, edit planes)
  luma.split(frame, shot, edit whole)
  bands = levels(frame, planes)
  expect bands.cell_side == cell_side
  expect bands.planes == whole.last_items(pyramid.size(bands.frame))
}
