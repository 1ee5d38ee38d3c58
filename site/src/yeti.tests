fn run(edit yeti: Yeti, seconds: Int, flow: Vec2? = none) -> List<Deed> {
  land = Terrain(1)
  var deeds = List<Deed>()
  for _ in 0..seconds * 60 {
    if yeti.step(land, flow, 1.0 / 60.0) is some(deed) { deeds.push(deed) }
  }

  deeds
}

test "it walks to where it's led, a step at a time, and stops" {
  var yeti = Yeti(vec2(50, 100))
  yeti.lead_to(vec2(34, 100))
  expect run(edit yeti, 4) == List.filled(10, Deed.stepped)
  expect (yeti.spot - vec2(34, 100)).length() < 0.3
  expect yeti.pose == :standing and yeti.facing == -1
}

test "it can't be led off the mountain" {
  var yeti = Yeti(vec2(10, 10))
  yeti.lead_to(vec2(-50, -50))
  _ = run(edit yeti, 5)
  expect (yeti.spot - vec2(3, 3)).length() < 0.3
}

test "it finishes one thing before it begins another" {
  var yeti = Yeti(vec2(50, 50))
  yeti.dig()
  yeti.stomp()
  expect run(edit yeti, 3) == [:dug]
}

test "a slide carries it off, and it climbs out once the snow has stopped" {
  var yeti = Yeti(vec2(50, 20))
  expect run(edit yeti, 1, flow: vec2(0, 2)).is_empty()
  expect run(edit yeti, 2, flow: vec2(0, 15)) == [:fell]
  yeti.lead_to(vec2(50, 20))
  _ = run(edit yeti, 3)
  expect yeti.pose == :buried
  _ = run(edit yeti, 3)
  expect yeti.pose == :standing and yeti.spot.y > 50
}
