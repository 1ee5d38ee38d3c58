test "every cell has a lower one in the next row" {
  altitudes = Terrain(each(1, 2, 3)).altitudes()
  for cell in 0..cell_count - grid.width { expect altitudes[cell + grid.width] < altitudes[cell] }
}

test "the face is steep, with ridges and gullies, and the valley is gentle" {
  land = Terrain(each(1, 2, 3))
  (face, valley) = (cell_at(0, 25), cell_at(0, 105))
  expect land.slopes[face..face + grid.width].count(slope => slope > 0.55) > 150
  expect land.exposures[face..face + grid.width].any(amount => amount > 0.9)
  expect land.exposures[face..face + grid.width].any(amount => amount < -0.7)
  expect land.slopes[valley..valley + grid.width].all(slope => slope < 0.25)
}

test "a place in the picture leads back to its spot" {
  land = Terrain(1)
  spot = each(vec2(0, 0), vec2(70.5, 33.2), vec2(150, 90), far_corner)
  expect (land.spot_at(land.place_of(spot)) - spot).length() < 0.02
}

test "a circle of cells is cut off by the edge of the grid" {
  expect cells_around(vec2(0, 0), 1) == [0, 1, grid.width]
  expect cells_around(vec2(9, 9), 2).size == 13
}
