import ../game { put_riders, put_yeti, run, after_walking }

test "cubs who are dropped together stand side by side, and any other on its own spot" {
  var game = after_walking(1, :free, [vec2(62, 72)])
  for k, cub in game.family.cubs { expect set_apart(game.family.cubs, k) == cub }

  put_riders(edit game, [0, 1, 2])
  game.obey(:stomp)
  _ = run(edit game, 10)
  spots = List.filled_by(3, k => set_apart(game.family.cubs, k).spot)
  for k, cub in game.family.cubs {
    expect cub.plight == :stranded and (spots[k] - cub.spot).length() < 4.01
    expect spots[..k].all(other => (other - spots[k]).length() > 3.5)
  }
}

test "a cub hops from where it stood, and is in its seat within a third of a second" {
  var game = after_walking(1, :free, [])
  (land, waiting) = (game.mountain.land, game.family.cubs[0])
  put_yeti(edit game, waiting.spot + vec2(-6, 0))
  carrier = of_yeti(game.yeti, land)
  var bellies = List<Vec2>()
  for _ in 0..20 {
    game.step(1.0 / 60.0)
    rider = of_cub(game.family.cubs[0], 0, carrier, land, 0) else panic("the cub is gone")
    bellies.push(rider.belly())
  }

  expect (bellies[0] - land.place_of(waiting.spot)).length() < 3.5
  expect (bellies[19] - carrier.belly() - seats[0] * carrier.size).length() < 0.01
  for k in 1..20 { expect (bellies[k] - bellies[k - 1]).length() < 1.2 }
}
