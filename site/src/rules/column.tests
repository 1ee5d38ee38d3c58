fn three_layers() -> Column {
  var column = Column()
  column.lay(Layer { grain: :old, day: 0, depth: 300 })
  column.lay(Layer { grain: :frost, day: 2, depth: 20 })
  column.lay(Layer { grain: :powder, day: 3, depth: 150 })
  column
}

test "one day's snow makes one layer, and the next day's makes another" {
  var column = three_layers()
  column.lay(Layer { grain: :powder, day: 3, depth: 50 })
  column.lay(Layer { grain: :powder, day: 4, depth: 70 })
  expect column.layers.map(layer => layer.depth) == [300, 20, 200, 70]
}

test "two grains of the same day stay two layers" {
  var column = three_layers()
  column.lay(Layer { grain: :debris, day: 3, depth: 50 })
  expect column.layers == three_layers().layers + [Layer { grain: :debris, day: 3, depth: 50 }]
}

test "what scraping leaves keeps its grain and its day" {
  var column = three_layers()
  expect column.scrape(100) == 100
  expect column.layers.last() == Layer { grain: :powder, day: 3, depth: 50 }
}

test "scraping stops at the bottom of the top layer" {
  var column = three_layers()
  expect column.scrape(100) == 100
  expect column.scrape(100) == 50
  expect column.layers.map(layer => layer.grain) == [:old, :frost]
}

test "bare ground has nothing to scrape" {
  var column = Column()
  expect column.scrape(100) == 0
}

test "shearing takes a layer with all that lies on it" {
  var column = three_layers()
  expect column.shear(1) == 170
  expect column.depth == 300
}

test "crushed frost keeps its place, its day and its depth" {
  var column = three_layers()
  column.crush(1)
  expect column.layers[1] == Layer { grain: :crushed, day: 2, depth: 20 }
}
