fn after(skies: [Sky], land: Terrain, heading: F32 = 1) -> Snowpack {
  var pack = first_snow(land)
  for k, sky in skies { Day { number: k + 1, sky, heading }.act_on(edit pack, land) }
  pack
}

expect [date(0), date(30), date(31), date(winter_days - 1)]
  == ["1 Jan", "31 Jan", "1 Feb", "28 Feb"]

test "every winter buries frost several times in its first weeks" (seed: Int) {
  days = make_winter(seed)
  expect days.size == winter_days
  expect days[..40].count(day => day.sky == :frost and days[day.number + 1].sky == :storm) >= 4
}

test "wind moves snow from ridges into gullies, and loses none" {
  land = Terrain(1)
  (still, blown) = (after([:storm], land), after([:storm, :wind], land, heading: each(1.0, -1.0)))
  changes =
    List.filled_by(cell_count, cell => blown.columns[cell].depth - still.columns[cell].depth)
  expect changes.sum() == 0
  expect changes.count(change => change > 50) > 1000
  for cell, change in changes {
    if land.exposures[cell] > 0.5 { expect change < -100 }
    if land.exposures[cell] < 0 { expect change >= 0 }
  }
}

test "a storm buries the frost, which lies in patches and off the ridges" {
  land = Terrain(1)
  pack = after([:frost, :storm], land)
  expect cell_count / 8 < pack.columns.count(column => column.layers.size == 3) < cell_count * 2 / 3
  for cell, column in pack.columns {
    grains = column.layers.map(layer => layer.grain)
    expect grains == [:old, :powder]
      or (grains == [:old, :frost, :powder] and land.exposures[cell] < 0.9)
  }
}
