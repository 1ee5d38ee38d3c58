// The shape of the mountain. A *spot* is a Vec2 on the grid, with cell (x, y) centered on (x, y). A
// *place* is a Vec2 in the picture, which is drawn like a ski map: a spot is raised by its height.
// Both are measured in cells, as heights are.
import shading { Vec2, abs, exp, floor, fract, mix, noise, smoothstep, sqrt, vec2 }
import ./rules/grid { Cell, cell_at, cell_count }

pub const cell_meters = 2
pub const far_corner = vec2(F32(grid.width - 1), F32(grid.height - 1))

// `exposures` run from -1 deep in a gully to 1 on a sharp ridge. `slopes` are rise over run.
pub type Terrain {
  pub readonly heights: List<F32>,
  pub readonly exposures: List<F32>,
  pub readonly slopes: List<F32>,
}

pub fn Terrain.new(seed: Int) -> Terrain {
  offset = vec2(shading.random(seed), shading.random(seed +% 7919)) * 200
  var heights = List.filled_by(cell_count, cell => raw_height(spot_of(cell), offset))

  // Every cell stands above the one in the next row, so that snow always has a way down.
  for cell in reverse 0..cell_count - grid.width {
    heights[cell] = max(heights[cell], heights[cell + grid.width] + 0.02)
  }

  Terrain {
    exposures: List.filled_by(cell_count, cell => exposure(heights, spot_of(cell))),
    slopes: List.filled_by(cell_count, cell => fall_line(heights, spot_of(cell)).length()),
    heights,
  }
}

// Spurs run down from the peaks, with ribs on their flanks, and all fade into the valley floor.
fn raw_height(spot: Vec2, offset: Vec2) -> F32 {
  (across, down) = (spot.x / far_corner.x, spot.y / far_corner.y)
  bend = noise(spot * vec2(0.018, 0.026) + offset) * 0.85
  fanned = (spot.x - far_corner.x / 2) / (41 + down * 14)
  from_spur = rounded(fract(fanned + bend + offset.x) * 2 - 1, 0.06)
  spur = (1 - min(from_spur, 1)).pow(1.35)

  rib_noise = noise(vec2(spot.x * 0.075, (spot.y - from_spur * 26) * 0.07) + offset)
  ribs = 1 - rounded(rib_noise * 2 - 1, 0.1)
  relief = spur * (8 + noise(vec2(spot.x * 0.03, 5) + offset) * 8) + ribs * 3

  massif = 34 + 29 * exp(-((across - 0.5) * 3).powi(2))
  face = max(1 - down / 0.75, 0).pow(1.45) * massif
  hummocks = noise(spot * vec2(0.05, 0.07) + offset) * 1.7
  face + relief * smoothstep(0.78, 0.16, down) + (1 - down) * 8 + hummocks
}

// This is like abs, with its corner rounded off.
fn rounded(x: F32, radius: F32) -> F32 { sqrt(x * x + radius * radius) }

fn exposure(heights: [F32], spot: Vec2) -> F32 {
  // The probes stay inside the grid, or its edges would look like ridges and gullies.
  middle = vec2(spot.x.clamp(6, far_corner.x - 6), spot.y)
  beside = (sample(heights, middle - vec2(6, 0)) + sample(heights, middle + vec2(6, 0))) / 2
  crest = smoothstep(7, 0, spot.y)
  ((sample(heights, middle) - beside) * 0.6 + crest).clamp(-1, 1)
}

fn sample(values: [F32], spot: Vec2) -> F32 {
  (x, y) =
    (floor(spot.x).to_int_clamped(-1, grid.width), floor(spot.y).to_int_clamped(-1, grid.height))
  upper = mix(values[cell_at(x, y)], values[cell_at(x + 1, y)], fract(spot.x))
  lower = mix(values[cell_at(x, y + 1)], values[cell_at(x + 1, y + 1)], fract(spot.x))
  mix(upper, lower, fract(spot.y))
}

fn fall_line(heights: [F32], spot: Vec2) -> Vec2 {
  across = sample(heights, spot - vec2(1, 0)) - sample(heights, spot + vec2(1, 0))
  down = sample(heights, spot - vec2(0, 1)) - sample(heights, spot + vec2(0, 1))
  vec2(across, down) / 2
}

// This points straight downhill, and its length is the slope.
pub fn Terrain.downhill(self, spot: Vec2) -> Vec2 { fall_line(@heights, spot) }

// The heights in whole millimeters, for the rules.
pub fn Terrain.altitudes(self) -> List<Int> {
  @heights.map(height => (height * cell_meters * 1000).to_int_clamped())
}

pub fn spot_of(cell: Cell) -> Vec2 { vec2(F32(grid.column_of(cell)), F32(grid.row_of(cell))) }

pub fn cell_under(spot: Vec2) -> Cell {
  cell_at(
    spot.x.round().to_int_clamped(0, grid.width),
    spot.y.round().to_int_clamped(0, grid.height),
  )
}

// This goes by the straight line between the cells' centers.
pub spec fn is_within(cell: Cell, center: Cell, radius: Int) -> Bool {
  claim if result {
    (grid.column_of(cell) - grid.column_of(center)).abs() <= radius
      and (grid.row_of(cell) - grid.row_of(center)).abs() <= radius
  }

  across = grid.column_of(cell) - grid.column_of(center)
  down = grid.row_of(cell) - grid.row_of(center)
  radius >= 0 and across * across + down * down <= radius * radius
}

pub fn cells_around(spot: Vec2, radius: Int) -> List<Cell> {
  claim every cell: Cell {
    result.has(cell) == is_within(cell, cell_under(spot), radius)
  }

  center = cell_under(spot)
  (x, y) = (grid.column_of(center), grid.row_of(center))
  var cells = List<Cell>()
  for row in max(y - radius, 0)..min(y + radius + 1, grid.height) {
    invariant every cell: Cell {
      cells.has(cell) == (is_within(cell, center, radius) and grid.row_of(cell) < row)
    }

    for column in max(x - radius, 0)..min(x + radius + 1, grid.width) {
      invariant every cell: Cell {
        cells.has(cell) == (is_within(cell, center, radius) and cell < row * grid.width + column)
      }

      if (column - x).pow(2) + (row - y).pow(2) <= radius * radius {
        cells.push(cell_at(column, row))
      }
    }
  }

  cells
}

// The yeti and the crosshair keep this many cells from the mountain's edges.
pub const edge_margin = 3

pub fn keep_inside(spot: Vec2, margin: F32 = 0) -> Vec2 {
  spot.max(vec2(margin, margin)).min(far_corner - margin)
}

// ## The picture

pub fn project(spot: Vec2, height: F32) -> Vec2 { vec2(spot.x, spot.y * 0.53 - height * 0.46 - 12) }

pub fn Terrain.place_of(self, spot: Vec2) -> Vec2 { project(spot, sample(@heights, spot)) }

// Each row is drawn below the one before it, so halving finds the one that's at a place.
pub fn Terrain.spot_at(self, place: Vec2) -> Vec2 {
  var above: F32 = 0, below = far_corner.y
  for _ in 0..14 {
    middle = (above + below) / 2
    if @place_of(vec2(place.x, middle)).y < place.y { above = middle } else { below = middle }
  }

  keep_inside(vec2(place.x, above))
}
