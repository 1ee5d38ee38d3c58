import random
import ./game {
  Game, Kind, after_walking, first_morning, is_caught_at, put_yeti, run, stomp_at, walk,
}
import ./terrain { draw_spot }

// A spot at this distance from a shelter where sliding snow would topple a yeti, if there's one
// now.
fn slide_near(game: Game, shelter: Vec2, least: F32, most: F32) -> Vec2? {
  game.avalanche.blocks
    .map(block => block.spot)
    .first_where(
      spot => least <= (spot - shelter).length() <= most
        and (game.avalanche.flow_at(spot)?.length() else 0) > 4
    )
}

// Walks straight to a cub and then toward the cave, and gives the spot where a slide ends the walk.
fn carry_until_caught(edit game: Game, cub: Vec2) -> Vec2 {
  walk(edit game, [cub, vec2(176, 18)])
  expect game.yeti.is_caught()
  game.yeti.spot
}

// Whether these blocks would topple a yeti that stood at this spot.
fn would_topple(blocks: [avalanche.Block], spot: Vec2) -> Bool {
  near = blocks.filter(block => (block.spot - spot).length_squared() <= 1.6 * 1.6)
  var push = Vec2.zero()
  for block in near { push += block.velocity }
  near.size >= 4 and (push / F32(near.size)).length() > 3
}

// ## Shelter

test "in a rescue no slide catches the yeti within seven cells of the cave, but only there" {
  set_time_limit(5m)
  (kind, least, most, is_caught) = each(
    (Kind.rescue, 6.7, 7.0, false),
    (Kind.rescue, 7.01, 7.3, true),
    (Kind.free, 0.0, 7.0, true),
  )
  var tried = 0
  for seed in 0..12 {
    var game = first_morning(seed, kind)
    _ = run(edit game, 1)
    for side in [-8, 0, 8] { stomp_at(edit game, game.family.cave + vec2(F32(side), -8)) }

    for _ in 0..4 * 60 {
      game.step(1.0 / 60.0)
      spot = slide_near(game, game.family.cave, F32(least), F32(most)) else continue
      expect is_caught_at(edit game, spot) == is_caught
      tried += 1
      break
    }
  }

  expect tried >= 2
}

// In these winters, the first morning's slide runs over the trailhead.
test "in a rescue no slide catches the yeti within seven cells of the trailhead, but only there" {
  (kind, least, most, is_caught) = each(
    (Kind.rescue, 0.0, 6.7, false),
    (Kind.rescue, 6.7, 7.0, false),
    (Kind.rescue, 7.01, 7.3, true),
    (Kind.free, 0.0, 7.0, true),
  )
  var game = first_morning(each(9, 51, 73), kind)
  for _ in 0..20 * 60 {
    game.step(1.0 / 60.0)
    spot = slide_near(game, vec2(14, 84), F32(least), F32(most)) else continue
    expect is_caught_at(edit game, spot) == is_caught
    return
  }

  panic("no slide came by")
}

test "a player who only watches a rescue's first slides keeps the yeti and its three hearts" {
  var game = Game(each(9, 51, 73), :rescue)
  expect run(edit game, 40).any(event => event is :avalanche(_, _))
  expect game.yeti.spot == vec2(14, 84) and game.rescue?.hearts == 3
}

test "a slide that catches the yeti above the trailhead carries it on through the shelter" {
  var game = first_morning(9, :rescue)
  put_yeti(edit game, vec2(15, 74))
  var carried = List<Vec2>()
  for _ in 0..20 * 60 {
    game.step(1.0 / 60.0)
    if game.yeti.pose == :tumbling { carried.push(game.yeti.spot) }
  }

  expect carried.any(spot => (spot - trailhead).length() < 4) and game.rescue?.hearts == 2
}

// ## One tumble to a slide

test "in free play, the slide that runs over the trailhead sweeps the yeti away just once" {
  var game = Game(each(9, 51), :free)
  expect run(edit game, 40).count(event => event == :swept_away) == 1
}

test "a yeti that climbs out into the slide that caught it stays on its feet" {
  var game = after_walking(31, :rescue, [vec2(57, 71)])
  game.obey(:stomp)
  expect run(edit game, 25).count(event => event == :swept_away) == 1
  expect game.yeti.pose == :standing and game.rescue?.hearts == 2
}

test "a new slide sweeps the yeti away again" {
  var game = after_walking(1, :rescue, [])
  expect (carry_until_caught(edit game, vec2(33, 34)) - vec2(64, 31)).length() < 1.5
  _ = run(edit game, 20)
  expect (game.family.cubs[0].spot - vec2(69, 31)).length() < 1.5
  expect (carry_until_caught(edit game, vec2(69, 31)) - vec2(89, 28)).length() < 1.5
  _ = run(edit game, 20)
  expect game.rescue?.hearts == 1
}

// The yeti is put in the way of some sliding snow whenever it's free, and new slides keep coming.
// `spent` says of each parcel whether it was sliding when the yeti was last caught.
test "sliding snow catches the yeti just when it has let go since the yeti was last caught" {
  set_time_limit(5m)
  kind = each(Kind.rescue, Kind.free)
  var spared = 0, caught_among_spent = 0
  for seed in 0..8 {
    var game = first_morning(seed, kind), rng = random.new(seed), spent = Map<Int, Bool>()
    for tick in 0..40 * 60 {
      if tick % 60 == 0 {
        spot = draw_spot(edit rng, down_to: 0.5)
        stomp_at(edit game, spot)
      }

      if game.yeti.is_free() and rng.choice(game.avalanche.blocks) is some(block) {
        put_yeti(edit game, block.spot)
      }

      (before, tumbles) = (game.yeti, game.tumbles.count)
      game.step(1.0 / 60.0)
      blocks = game.avalanche.blocks
      for block in blocks {
        if block.age == 0 { spent[block.parcel] = false }
      }

      is_sheltered = kind == :rescue
        and min((before.spot - trailhead).length(), (before.spot - game.family.cave).length()) <= 7
      if before.is_caught() or is_sheltered {
        expect game.tumbles.count == tumbles
        continue
      }

      fresh = blocks.filter(block => spent.get(block.parcel) != true)
      expect (game.tumbles.count > tumbles) == would_topple(fresh, before.spot)
      if game.tumbles.count > tumbles {
        if fresh.size < blocks.size { caught_among_spent += 1 }
        for block in blocks { spent[block.parcel] = true }
      } else if would_topple(blocks, before.spot) {
        spared += 1
      }
    }
  }

  expect spared >= 100 and caught_among_spent >= 5
}
