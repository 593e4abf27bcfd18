// Works on masks, which have a Bool for each cell of a plane, row by row.

import ./frame { Frame }

// The cells of each connected part. Cells that meet only at a corner aren't connected.
pub fn parts(shape: Frame, mask: [Bool]) -> List<List<Int>> {
  var is_left = copy mask, found = List<List<Int>>()
  for start in 0..mask.size {
    if not replace(edit is_left[start], false) { continue }

    var part: List<Int> = [start], done = 0
    while done < part.size {
      (x, y) = (part[done] % shape.width, part[done] / shape.width)
      done += 1
      for (column, row) in [(x - 1, y), (x + 1, y), (x, y - 1), (x, y + 1)] {
        if not (0 <= column < shape.width and 0 <= row < shape.height) { continue }
        at = row * shape.width + column
        if replace(edit is_left[at], false) { part.push(at) }
      }
    }

    found.push(part)
  }

  found
}

// The cells that are within some distance of any of these.
pub fn around(shape: Frame, cells: [Int], distance: Int) -> List<Bool> {
  var mask = List.filled(shape.area(), false)
  for at in cells {
    paint_disc(shape, at % shape.width, at / shape.width, distance, edit mask)
  }

  mask
}

pub fn paint_disc(shape: Frame, x: Int, y: Int, radius: Int, edit mask: [Bool]) {
  for row in max(y - radius, 0)..min(y + radius + 1, shape.height) {
    chord = (radius * (radius + 1) - (row - y).pow(2)).isqrt()
    mask.chunk(row, shape.width)[max(x - chord, 0)..min(x + chord + 1, shape.width)].fill(true)
  }
}

// The cells that lie between two of these, in a row or in a column.
pub fn spanned(shape: Frame, cells: [Int]) -> List<Int> {
  var in_row = List.filled(shape.height, (Int.max_value(), -1))
  var in_column = List.filled(shape.width, (Int.max_value(), -1))
  for at in cells {
    (x, y) = (at % shape.width, at / shape.width)
    in_row[y] = (min(in_row[y].0, x), max(in_row[y].1, x))
    in_column[x] = (min(in_column[x].0, y), max(in_column[x].1, y))
  }

  cells_where(shape, at => {
    (x, y) = (at % shape.width, at / shape.width)
    in_row[y].0 <= x <= in_row[y].1 or in_column[x].0 <= y <= in_column[x].1
  })
}

pub fn is_at_edge(shape: Frame, at: Int) -> Bool {
  not (0 < at % shape.width < shape.width - 1 and 0 < at / shape.width < shape.height - 1)
}

pub inline fn cells_where(shape: Frame, is_in: fn(Int) -> Bool) -> List<Int> {
  var cells = List<Int>()
  for at in 0..shape.area() {
    if is_in(at) { cells.push(at) }
  }

  cells
}
