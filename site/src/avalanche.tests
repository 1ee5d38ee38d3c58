import ./mountain { midwinter }
import ./rules/grid { cell_count }

// Strikes at each spot in turn, a second and a half apart, and waits for the snow to stop. It
// returns how much deeper each cell has become.
fn slide(edit mountain: Mountain, spots: [Vec2], radius: Int = 25) -> List<Int> {
  before = mountain.pack.columns.map(column => column.depth)
  var avalanche = Avalanche()
  for tick in 0..20 * 60 {
    if tick % 90 == 0 and spots.get(tick / 90) is some(spot) {
      avalanche.strike(mountain, spot, radius, 2000)
    }

    _ = avalanche.step(edit mountain, 40, 1.0 / 60.0)
  }

  expect avalanche.is_still() and mountain.pack.sliding.is_empty()
  List.filled_by(cell_count, cell => mountain.pack.columns[cell].depth - before[cell])
}

test "when slides overlap, all the snow still arrives, and no height has more above it than before" {
  var mountain = midwinter(each(1, 2, 3))
  changes = slide(edit mountain, [vec2(50, 35), vec2(100, 35), vec2(150, 35)])
  expect changes.count(change => change < 0) > 300

  var gained_above = 0
  for cell in List.filled_by(cell_count, k => k).sorted_by(k => -mountain.pack.altitudes[k]) {
    gained_above += changes[cell]
    expect gained_above <= 0
  }

  expect gained_above == 0
}

test "a crack on the valley floor crushes the frost, and moves nothing" {
  var mountain = midwinter(1)
  expect slide(edit mountain, [vec2(60, 108), vec2(130, 108)], radius: 8).all(change => change == 0)
  expect mountain.pack.columns.any(column => column.layers.any(layer => layer.grain == :crushed))

  before = midwinter(1).pack.columns
  for cell, stack in mountain.pack.columns {
    for level, was in before[cell].layers {
      now = stack.layers[level]
      expect now == was or (was.grain == :frost and now == column.Layer { ..was, grain: :crushed })
    }
  }
}

fn breadth(blocks: [Block]) -> F32 {
  across = blocks.map(block => block.spot.x).sorted()
  across[across.size - 1] - across[0]
}

test "blocks that come down one gully spread into a fan" {
  land = Terrain(1)
  gully = terrain.cells_around(vec2(96, 30), 20).min_by(cell => land.exposures[cell])
    else panic("no cells")
  var blocks = terrain.cells_around(spot_of(gully), 3).map(cell => Block.new(0, 1, cell))
  for _ in 0..12 * 60 {
    for edit block in blocks { block.slide(land, 1.0 / 60.0) }
  }

  expect breadth(blocks) > 20
  expect blocks.all(block => block.spot.y > 70 and block.velocity.length() < 0.5)
}

fn span(numbers: [Int]) -> Int { (numbers.max() else 0) - (numbers.min() else 0) }

test "most of a real slab comes to rest far below, in a fan that's wider than it was" {
  var mountain = midwinter(1)
  changes = slide(edit mountain, [vec2(88, 20)], radius: 4)
  cells = List.filled_by(cell_count, cell => cell)
  slab = cells.filter(cell => changes[cell] < 0)
  fan = cells.filter(cell => changes[cell] > 20 and grid.row_of(cell) > 60)
  expect slab.size > 300 and slab.all(cell => grid.row_of(cell) < 35)
  expect fan.sum(cell => changes[cell]) > -slab.sum(cell => changes[cell]) * 3 / 4
  expect span(fan.map(grid.column_of)) > span(slab.map(grid.column_of)) * 3 / 2
}
