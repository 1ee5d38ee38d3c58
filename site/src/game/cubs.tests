import shading { vec2 }
import ../rules/rescue { Win }

// ## Carrying

test "a cub stays on while the yeti walks, digs, stomps, throws and rests" {
  var game = after_walking(1, each(Kind.rescue, Kind.free), [vec2(33, 34)])
  orders: List<Order> = [:walk_to(vec2(36, 62)), :dig, :stomp, :throw_at(trailhead), :rest]
  for order in orders {
    game.obey(order)
    for _ in 0..4 * 60 {
      game.step(1.0 / 60.0)
      expect game.family.cubs[0].plight == :riding and game.family.cubs[0].spot == game.yeti.spot
    }
  }

  expect game.season.day == 41 and game.snowballs.left == 3
}

test "riders get off where the yeti is caught, and run to a ridge while it's carried away" {
  var game = after_walking(1, :free, [vec2(62, 72)])
  put_riders(edit game, [0, 1, 2])
  game.obey(:stomp)
  while not game.yeti.is_caught() {
    expect game.family.count(:riding) == 3
    game.step(1.0 / 60.0)
  }

  caught_at = game.yeti.spot
  expect game.family.cubs.all(
    cub => cub.plight == :stranded and (cub.spot - caught_at).length() < 0.2
  )
  _ = run(edit game, 3)
  for cub in game.family.cubs {
    expect cub.plight == :stranded and (cub.spot - cub.perch).length() < 0.2
    expect cub.perch.y == caught_at.y and (cub.perch - caught_at).length() <= 16
    expect (game.yeti.spot - cub.spot).length() > 5
  }
}

// The yeti stands in its pit on snow that bears its footstep, but wouldn't with a rider.
test "a cub that climbs on cracks nothing, though the open pit turns touchy at once" {
  var game = after_first_slides()
  settle(edit game)
  cell = terrain.cells_around(game.family.cubs[0].spot, 6)
      .first_where(near => 125 <= (game.mountain.weakest(near)?.margin() else 9999) < 155)
    else panic("there's no such snow")
  put_yeti(edit game, terrain.spot_of(cell))
  game.obey(:dig)
  while game.yeti.pose == :digging { game.step(1.0 / 60.0) }
  snow = game.mountain.pack
  expect game.family.count(:riding) == 1 and game.open_pit()?.danger is some(:touchy(_))
  expect run(edit game, 2).is_empty() and game.mountain.pack == snow
}

// ## A rescue

test "the first cub turns up after the six weeks, and its time runs out at sunrise on 14 Feb" {
  set_time_limit(2m)
  var game = Game(1, :rescue)
  _ = run(edit game, 13)
  expect plights(game) == [:absent, :absent, :absent]
  game.obey(:dig)
  expect plights(game) == [:stranded, :absent, :absent]
  _ = run(edit game, 233)
  expect plights(game) == [:stranded, :absent, :absent] and game.family.cubs[0].spot == vec2(33, 34)
  expect not game.has_ended()
  _ = run(edit game, 2)
  expect game.rescue?.outcome == :out_of_time and game.rescue?.hearts == 3

  _ = run(edit game, 70)
  expect weather.date(game.season.day) == "14 Feb"
    and plights(game) == [:stranded, :absent, :absent]
}

test "the cubs come left, right and middle, and the third one home wins" {
  set_time_limit(2m)
  var game = first_morning(1, :rescue)
  game.step(1.0 / 60.0)
  put_yeti(edit game, spot_with_margin(game, 0, Cause.footstep.load))
  game.obey(:stomp)
  _ = run(edit game, 15)
  expect game.rescue?.hearts == 2

  fetch_in(edit game, 12.5)
  expect plights(game) == [:home, :absent, :absent]
  fetch_in(edit game, 10.25)
  expect plights(game) == [:home, :absent, :home] and weather.date(game.season.day) == "14 Feb"
  fetch_in(edit game, 14.5)
  expect weather.date(game.season.day) == "18 Feb"
  expect game.rescue?.outcome == :won(Win { hearts: 2, hours: 37 })
}

test "in winter 5, the straight way home is too weak for the yeti and a cub" {
  var game = first_morning(5, :rescue)
  expect fetch_blindly(edit game) == [25, 47]
}

test "the third tumble loses a rescue, and free play goes on with every cub on a ridge" {
  var game = first_morning(2, :rescue)
  expect fetch_blindly(edit game) == [6, 25, 40, 40]
  expect game.rescue?.outcome == :out_of_hearts

  snow = game.mountain.pack
  game.play_freely()
  expect game.rescue is none and game.mountain.pack == snow
  expect game.family.cubs.all(cub => cub.plight == :stranded and cub.spot == cub.perch)
}

test "a cub that's riding when its time runs out goes back to its ridge for free play" {
  var game = first_morning(1, :rescue)
  put_yeti(edit game, vec2(33, 34))
  _ = run(edit game, 1)
  put_yeti(edit game, trailhead)
  while not game.has_ended() {
    game.obey(:rest)
    _ = run(edit game, 1)
  }

  expect plights(game) == [:riding, :absent, :absent]
  game.play_freely()
  _ = run(edit game, 1)
  expect plights(game) == [:stranded, :stranded, :stranded]
  expect game.family.cubs.map(cub => cub.spot)
    == Family(game.mountain.land).cubs.map(cub => cub.spot)
}
