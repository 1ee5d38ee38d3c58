fn visit(edit family: Family, yeti: Yeti, land: Terrain) {
  for _ in 0..20 * 60 { family.step(yeti, land, 1.0 / 60.0) }
}

test "a cub waits to be fetched, rides on the yeti, and stays at the cave" {
  land = Terrain(each(1, 2, 3))
  var family = Family(land)
  visit(edit family, Yeti(family.cave), land)
  expect family.count(:stranded) == cub_count

  visit(edit family, Yeti(family.cubs[1].spot), land)
  expect family.cubs.map(cub => cub.plight) == [:stranded, :riding, :stranded]
  visit(edit family, Yeti(family.cave), land)
  visit(edit family, Yeti(vec2(20, 100)), land)
  expect family.cubs[1].plight == :home and (family.cubs[1].spot - family.cave).length() < 5
}

test "a cub is stranded again when the yeti is swept away" {
  land = Terrain(1)
  var family = Family(land)
  visit(edit family, Yeti(family.cubs[0].spot), land)
  var yeti = Yeti(vec2(90, 40))
  family.step(yeti, land, 1.0 / 60.0)
  expect yeti.step(land, vec2(0, 20), 0.01) == :fell
  family.step(yeti, land, 0)
  expect family.count(:stranded) == cub_count and family.cubs[0].spot == vec2(90, 40)
  visit(edit family, yeti, land)
  expect family.count(:stranded) == cub_count
  expect (family.cubs[0].spot - ridge_near(vec2(90, 40), land)).length() < 0.2
}
