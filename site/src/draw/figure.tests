import ../game { put_riders, run, walk_through }

test "cubs who are dropped together stand side by side, and any other on its own spot" {
  var game = walk_through(1, :free, [vec2(62, 72)])
  for k, cub in game.family.cubs { expect set_apart(game.family.cubs, k) == cub }

  put_riders(edit game, [0, 1, 2])
  game.obey(:stomp)
  _ = run(edit game, 10)
  spots = List.filled_by(3, k => set_apart(game.family.cubs, k).spot)
  for k, cub in game.family.cubs {
    expect cub.plight == :stranded and (spots[k] - cub.spot).length() < 4.01
    expect spots[..k].all(other => (other - spots[k]).length() > 3.5)
  }
}
