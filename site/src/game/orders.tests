import random
import shading { vec2 }
import ../terrain { draw_spot }

// ## Throw

test "there are three snowballs each day" {
  var game = after_first_slides()
  for _ in 0..5 { game.obey(:throw_at(trailhead)) }
  expect run(edit game, 3).count(event => event is :blow(:snowball, _)) == 3
  game.obey(:rest)
  _ = run(edit game, 6)
  expect game.snowballs.left == 3
}

test "every throw flies as soon as the yeti is free, unless it's replaced or the yeti is caught" {
  set_time_limit(5m)
  var put_off = 0, dropped = 0
  for seed in 1..5 {
    var game = Game(seed), rng = random.new(seed)
    var waiting: Vec2? = none, thrown = List<Vec2>(), landed = List<Vec2>()
    for _ in 0..150 {
      spot = draw_spot(edit rng, down_to: 0.7)
      in_harms_way = rng.choice(game.avalanche.blocks).map(block => block.spot + block.velocity)
      if game.yeti.is_free() and rng.chance(0.2) { put_yeti(edit game, in_harms_way else spot) }
      game.snowballs.refill()
      (day, spent) = (game.season.day, thrown.size)
      orders: List<Order> = [:walk_to(spot), :throw_at(spot), :throw_at(spot), :stomp, :dig, :halt]
      order = orders[rng.below(orders.size)]
      if order is :throw_at(_) and game.yeti.is_free() { thrown.push(spot) }
      if order is :throw_at(_) and game.yeti.pose is :digging | :stomping { waiting = spot }
      game.obey(order)

      for _ in 0..rng.below(40) {
        game.step(1.0 / 60.0)
        if game.yeti.is_caught() and waiting.take() is not none { dropped += 1 }
        if game.yeti.is_free() and waiting.take() is some(target) {
          expect game.snowballs.flying.last()?.to == target
          thrown.push(target)
          put_off += 1
        }

        if game.season.day == day { expect game.snowballs.left == 3 - (thrown.size - spent) }
      }

      for event in game.take_events() {
        if event is :blow(:snowball, target) { landed.push(target) }
      }

      expect landed + game.snowballs.flying.map(flight => flight.to) == thrown
    }
  }

  expect put_off >= 20 and dropped >= 1
}

test "a far throw lands at forty cells in a rescue, even one that waits for the yeti" {
  var game = first_morning(1, :rescue)
  _ = run(edit game, 20)
  game.obey(each(Order.halt, Order.dig))
  game.obey(:throw_at(vec2(150, 30)))
  expect run(edit game, 10) is [:blow(:snowball, spot), :held]
    and spot.map(shading.round) == vec2(51, 69)
  expect game.snowballs.left == 2
}

// ## Rest

test "in free play, a rest ends at the next sunrise, even as the first order" {
  var game = Game(1, :free)
  game.obey(:rest)
  _ = run(edit game, 5)
  expect weather.date(game.season.day) == "10 Feb"
  _ = run(edit game, 10)
  expect weather.date(game.season.day) == "11 Feb"
}

test "a rescue's first Rest only brings the first cub's morning, and the next lasts until sunrise" {
  var game = Game(1, :rescue)
  _ = run(edit game, 2)
  game.obey(:rest)
  _ = run(edit game, 10)
  expect weather.date(game.season.day) == "10 Feb" and game.rescue?.deadline_day() == 44
  expect plights(game) == [:stranded, :absent, :absent]

  game.obey(:rest)
  while game.season.is_resting { game.step(1.0 / 60.0) }
  expect weather.date(game.season.day) == "11 Feb" and game.season.hour == 0
}

test "with no cub out, a rest lasts until the next one's sunrise, with all the weather" {
  var game = first_morning(13, :rescue)
  expect fetch_blindly(edit game) == [25]
  expect plights(game) == [:home, :absent, :absent] and game.next_cubs_day() == 44

  game.obey(:rest)
  _ = run(edit game, 10 * game.season.speed())
  expect weather.date(game.season.day) == "13 Feb" and plights(game) == [:home, :absent, :absent]
  _ = run(edit game, 1)
  expect weather.date(game.season.day) == "14 Feb" and game.season.hour < 0.02
  expect game.mountain.today == 43 and not game.season.is_resting
  expect plights(game) == [:home, :absent, :stranded]
  expect game.rescue?.deadline_day() == 48 and game.rescue?.hearts == 3
}

test "any other order cuts a long rest short" {
  var game = first_morning(13, :rescue)
  _ = fetch_blindly(edit game)
  game.obey(:rest)
  _ = run(edit game, 3 * game.season.speed())
  game.obey(
    each(Order.halt, Order.dig, Order.stomp, Order.walk_to(trailhead), Order.throw_at(trailhead))
  )
  _ = run(edit game, 10)
  expect weather.date(game.season.day) == "11 Feb" and game.season.speed() == 1
}

test "a long rest has the very slides that a rest on each of its days has in free play" {
  set_time_limit(2m)
  var game = first_morning(each(1, 4, 6), :rescue)
  fetch_in(edit game, 10)
  var free = Game { ..game, rescue: none }
  game.obey(:rest)
  while game.season.is_resting {
    free.obey(:rest)
    free.step(1.0 / 60.0)
    game.step(1.0 / 60.0)
  }

  expect game.season.day == 44 and game.mountain == free.mountain
  slides = game.take_events().filter(event => event is :avalanche(_, _))
  expect slides.size >= 2
    and slides == free.take_events().filter(event => event is :avalanche(_, _))
}

// ## Peek

test "a rescue has no peeking, and asking for it isn't even an order" {
  var game = Game(1, :rescue)
  game.obey(:peek)
  expect not game.survey.is_peeking and game.season.is_rushing()
}
