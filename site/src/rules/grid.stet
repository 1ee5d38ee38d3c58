// The mountainside is a grid of cells. Row 0 is the crest, and the last row is the valley floor.

pub const width = 192
pub const height = 112
pub const cell_count = width * height

pub type Cell = Int where 0 <= it < cell_count

pub fn column_of(cell: Cell) -> Int { cell % width }

pub fn row_of(cell: Cell) -> Int { cell / width }

// Past an edge, this is the nearest cell inside.
pub fn cell_at(x: Int, y: Int) -> Cell { y.clamp(0, height - 1) * width + x.clamp(0, width - 1) }

expect cell_at(3, 2) == 387 and column_of(387) == 3 and row_of(387) == 2
expect cell_at(-5, -5) == 0 and cell_at(999, 999) == cell_count - 1

// Neighbors share a side.
pub spec fn are_neighbors(a: Int, b: Int) -> Bool {
  (a / width == b / width and (a - b).abs() == 1) or (a - b).abs() == width
}

pub fn neighbors(cell: Cell) -> List<Cell> {
  claim every other in result { are_neighbors(cell, other) }
  claim result.size <= 4 and result.all_distinct(other => other)
  claim every other: Cell {
    if are_neighbors(cell, other) { result.has(other) }
  }

  var found = List<Cell>()
  if column_of(cell) > 0 { found.push(cell - 1) }
  if column_of(cell) < width - 1 { found.push(cell + 1) }
  if row_of(cell) > 0 { found.push(cell - width) }
  if row_of(cell) < height - 1 { found.push(cell + width) }
  found
}

expect neighbors(width) == [width + 1, 0, 2 * width]
