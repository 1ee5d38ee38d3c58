import random
import shading { Vec2, vec2 }
import ../avalanche
import ../game { Game, Order, put_yeti, run, after_first_slides, settle, after_walking, walk }
import ../terrain { draw_spot }
import ../yeti { trailhead }

fn snow_news(events: [Event]) -> List<Text> {
  events.filter(event => event != :swept_away).filter_map(headline)
}

test "each stomp on a still mountain gets one piece of news, by the time that its crack stops" {
  set_time_limit(5m)
  seed = each(0..8)
  var game = after_first_slides(seed), rng = random.new(seed), counted = 0
  for _ in 0..30 {
    settle(edit game)
    put_yeti(edit game, draw_spot(edit rng))
    today = game.mountain.today
    game.obey(:stomp)
    var told = snow_news(run(edit game, 4))
    while game.avalanche.fracture is not none { told += snow_news(run(edit game, 1)) }

    // New snow may slide by itself, which is news too.
    if game.mountain.today != today { continue }
    expect told.size == 1
    counted += 1
  }

  expect counted >= 20
}

test "snowballs that land together get one piece of news each" {
  set_time_limit(5m)
  seed = each(0..16)
  var game = after_first_slides(seed), rng = random.new(seed)
  settle(edit game)
  for _ in 0..3 { game.obey(:throw_at(draw_spot(edit rng))) }
  expect snow_news(run(edit game, 12)).size == 3
}

fn is_small_crack_ending(game: Game) -> Bool {
  running = game.avalanche.fracture else return false
  running.crack.front_size() == 0 and running.crack.breaks.size < avalanche.smallest_slab
}

test "small cracks from footsteps and from the snow's own weight aren't news, even after a stomp" {
  set_time_limit(5m)
  seed = each(2, 3, 5)
  var game = Game(seed), rng = random.new(seed), counted = 0
  for _ in 0..60 {
    game.obey(:stomp)
    _ = run(edit game, 2)
    game.obey(:walk_to(draw_spot(edit rng)))
    for _ in 0..10 * 60 {
      is_ending = is_small_crack_ending(game)
      game.step(1.0 / 60.0)
      told = snow_news(game.take_events())
      if not is_ending { continue }
      expect told.is_empty()
      counted += 1
    }
  }

  expect counted > 0
}

// The yeti stands at `spot`, and its snowball has just started a long crack far away.
fn during_far_crack(spot: Vec2) -> Game {
  var game = after_walking(1, :free, [spot])
  settle(edit game)
  game.obey(:throw_at(vec2(130, 50)))
  for _ in 0..90 { game.step(1.0 / 60.0) }
  expect game.avalanche.fracture is not none
  game
}

// The news of the next ten seconds, without the volumes of snow.
fn brief_news(edit game: Game) -> List<Text> {
  run(edit game, 10).filter_map(headline).map(text => Text(text.cut_text(" let go").0))
}

test "a footstep on red snow counts while a crack runs far away" {
  var game = during_far_crack(vec2(76, 26))
  game.obey(:walk_to(vec2(86, 26)))
  expect brief_news(edit game) == [
    "Avalanche! The frost of 26 Jan",
    "Avalanche! The frost of 26 Jan",
    "The yeti is swept away!",
  ]
}

test "a stomp cracks its own frost while a crack runs far away" {
  var game = during_far_crack(vec2(62, 72))
  game.obey(:stomp)
  expect brief_news(edit game) == [
    "Avalanche! The frost of 26 Jan",
    "Avalanche! The frost of 3 Jan",
    "The yeti is swept away!",
  ]
}

test "a stomp on solid snow is answered once while a crack runs far away" {
  var game = during_far_crack(vec2(30, 78))
  game.obey(:stomp)
  expect brief_news(edit game) == ["Avalanche! The frost of 26 Jan", "The snow holds."]
}

// ## Carrying the cubs

fn news_after(edit game: Game, order: Order) -> List<Text> {
  _ = game.take_events()
  game.obey(order)
  run(edit game, 6).filter_map(headline)
}

test "tracks that bore the yeti alone give way as it carries a cub back along them" {
  var game = after_walking(6, :rescue, [vec2(41, 34)])
  expect game.tumbles.count == 0
  _ = game.take_events()
  walk(edit game, [trailhead])
  expect game.take_events().filter_map(headline)
    == ["Avalanche! The frost of 24 Jan let go of 992 m³ of snow.", "The yeti is swept away!"]
  caught_at = game.yeti.spot
  expect (caught_at - vec2(32, 50)).length() < 1 and game.rescue?.hearts == 2

  _ = run(edit game, 10)
  cub = game.family.cubs[0]
  expect cub.plight == :stranded
    and (cub.spot - cub.perch).length() < 0.2
    and cub.perch.y == caught_at.y
}

test "a stomp with a rider cracks snow that holds without one" {
  var laden = after_walking(1, :rescue, [vec2(33, 34), vec2(36, 62)])
  expect news_after(edit laden, :stomp)
    == ["The frost of 3 Feb cracked a little, and nothing slid."]
  var alone = after_walking(1, :rescue, [vec2(36, 62)])
  expect news_after(edit alone, :stomp) == ["The snow holds."]
}

test "a snowball hits no harder for a rider" {
  var game = after_walking(1, :rescue, [vec2(33, 34)])
  expect game.family.count(:riding) == 1 and game.mountain.strike(vec2(34, 56), 4, 250) is not none
  expect news_after(edit game, :throw_at(vec2(34, 56))) == ["The snow holds."]
}

test "a stomp with two riders cracks snow that holds with one" {
  var two =
    after_walking(6, :free, [vec2(41, 34), vec2(78, 34), vec2(86, 14), vec2(82, 36), vec2(122, 70)])
  expect two.family.count(:riding) == 2
  expect news_after(edit two, :stomp) == ["The frost of 30 Jan cracked a little, and nothing slid."]
  var one = after_walking(6, :free, [vec2(41, 34), vec2(78, 34), vec2(82, 36), vec2(122, 70)])
  expect one.family.count(:riding) == 1
  expect news_after(edit one, :stomp) == ["The snow holds."]
}

test "in a rescue, a stomp with no rider releases the slab that it always did" {
  var game = after_walking(1, :rescue, [vec2(62, 72)])
  expect news_after(edit game, :stomp)
    == ["Avalanche! The frost of 3 Jan let go of 6,424 m³ of snow.", "The yeti is swept away!"]
}
