// In a picture, a digit is weak snow of that strength, and a dot is strong snow. Every cell bears a
// load of 4, and the top left one bears `push` more. The answer marks the broken cells with #.
fn crack_picture(rows: [Str], push: Size) -> List<Text> {
  var strengths: List<Int?> = List.filled(cell_count, none)
  var loads: List<Size> = List.filled(cell_count, 4)
  for y, row in rows {
    for x, mark in row.bytes {
      if mark != '.' { strengths[grid.cell_at(x, y)] = Int(mark - '0') }
    }
  }

  loads[0] += push
  var crack = Crack.start(strengths, loads, 0) else return []
  while crack.front_size() > 0 { crack.spread() }
  cells = crack.breaks.map(broken => broken.cell)
  expect Set.of(cells).size == cells.size

  var picture = List<Text>()
  for y, row in rows {
    var line = ""
    for x, mark in row.bytes {
      line.push(if cells.has(grid.cell_at(x, y)) { '#' } else { mark })
    }

    picture.push(line)
  }

  picture
}

test "snow that's loaded exactly to its strength holds" {
  expect crack_picture(["55"], 1).is_empty()
  expect crack_picture(["55"], 2) == ["##"]
}

test "a crack goes round corners, but not across strong snow or a diagonal" {
  expect crack_picture(["555.5", "..5.5", ".55..", "5..5."], 2)
    == ["###.5", "..#.5", ".##..", "5..5."]
}

test "a failed cell shares all of its load between its neighbors" {
  // Each of the two is given 3, and so bears 7.
  expect crack_picture(["56", "7."], 2) == ["##", "7."]
}

test "a cell that holds against one neighbor can give way to two" {
  // The cell above it splits 7 into 3 and 4, which brings its load to 8.
  expect crack_picture(["55", ".8"], 2) == ["##", ".8"]
  expect crack_picture(["55", "58"], 2) == ["##", "##"]
}
