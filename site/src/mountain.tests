import ./rules/column { Layer }
import ./rules/grid

pub fn midwinter(seed: Int = 1) -> Mountain {
  var mountain = Mountain(seed)
  mountain.weather_until(40)
  mountain
}

test "snow cracks under a load that's past its margin, and not under one that's equal" {
  mountain = midwinter()
  cell = grid.cell_at(each(30, 90, 150), 40)
  weak = terrain.cells_around(terrain.spot_of(cell), 9)
      .filter_map(near => mountain.weakest(near))
      .min_by(found => found.margin())
    else panic("no frost is near")
  expect mountain.strike(terrain.spot_of(cell), 9, weak.margin()) is none
  expect mountain.strike(terrain.spot_of(cell), 9, weak.margin() + 1)?.frost_day == weak.day
}

test "before any frost is buried, nothing can crack" {
  expect Mountain(1).strike(shading.vec2(90, 40), 60, 1_000_000) is none
}

test "a crack keeps to cells that really have that night's frost" {
  mountain = midwinter(each(1, 2, 3))
  var fracture = mountain.strike(shading.vec2(90, 40), 30, 200) else panic("the snow held")
  while fracture.crack.front_size() > 0 { fracture.crack.spread() }
  expect fracture.crack.breaks.size > 50  // It has spread, so the loop below checks something.
  for broken in fracture.crack.breaks {
    expect mountain.pack.columns[broken.cell].layers.any(
      layer => layer.grain == :frost and layer.day == fracture.frost_day
    )
  }
}

test "a crack is given the load and the strength of the snow that's there, on that slope and day" {
  var mountain = Mountain(1)
  mountain.weather_until(1)  // This day is always calm.
  cell = grid.cell_at(90, 60)
  mountain.pack.fall(cell, Layer { grain: :frost, day: 0, depth: 20 })
  mountain.pack.fall(cell, Layer { grain: :powder, day: 1, depth: 500 })
  expect 0.76 < mountain.land.slopes[cell] < 0.77

  fracture = mountain.strike(terrain.spot_of(cell), 0, 300) else panic("the snow held")
  expect fracture.crack.strengths[cell] == 250 + 4 + 320 - 100
  expect fracture.crack.loads[cell] == 380 + 300
}
