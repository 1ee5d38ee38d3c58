import random

// A random point between the origin and `most`.
pub fn draw_point(edit rng: random.Rng, most: Vec2) -> Vec2 {
  vec2(F32(rng.float()), F32(rng.float())) * most
}

// A random spot that's no more than this fraction of the way down the mountain.
pub fn draw_spot(edit rng: random.Rng, down_to: F64 = 1) -> Vec2 {
  vec2(F32(rng.float()), F32(rng.float() * down_to)) * far_corner
}

test "every cell has a lower one in the next row" {
  altitudes = Terrain(each(1, 2, 3)).altitudes()
  for cell in 0..cell_count - grid.width { expect altitudes[cell + grid.width] < altitudes[cell] }
}

test "the face is steep, with ridges and gullies, and the valley is gentle" {
  land = Terrain(each(1, 2, 3))
  (face, valley) = (cell_at(0, 25), cell_at(0, 105))
  expect land.slopes[face..face + grid.width].count(slope => slope > 0.55) > 150
  expect land.exposures[face..face + grid.width].any(amount => amount > 0.9)
  expect land.exposures[face..face + grid.width].any(amount => amount < -0.7)
  expect land.slopes[valley..valley + grid.width].all(slope => slope < 0.25)
}

test "a place in the picture leads back to its spot" {
  land = Terrain(1)
  spot = each(vec2(0, 0), vec2(70.5, 33.2), vec2(150, 90), far_corner)
  expect (land.spot_at(land.place_of(spot)) - spot).length() < 0.02
}

test "a circle of cells is cut off by the edge of the grid" {
  expect cells_around(vec2(0, 0), 1) == [0, 1, grid.width]
  expect cells_around(vec2(9, 9), 2).size == 13
}

type Winter = Int where 0 <= it <= 1_000_000_000

// The proofs go by the altitudes, and a forecast supposes that steep snow always has a way down.
test "on any mountain, altitudes follow the heights, and steep ground has lower ground below it" (
  seed: Winter,
) {
  set_time_limit(5m)
  land = Terrain(seed)
  altitudes = land.altitudes()
  for cell in 0..cell_count {
    expect (F32(altitudes[cell]) / 1000 - land.heights[cell] * cell_meters).abs() < 0.002
    if grid.row_of(cell) == grid.height - 1 {
      expect land.slopes[cell] < 0.25
    } else {
      expect altitudes[cell_under(spot_of(cell) + vec2(0, 1))] < altitudes[cell]
    }
  }
}

test "the cell under a spot is the one whose center is nearest" {
  offset = each(vec2(0, 0), vec2(0.49, -0.49), vec2(-0.49, 0.49))
  for cell in 0..cell_count { expect cell_under(spot_of(cell) + offset) == cell }
}
