// The helpers for any test that plays a game. The tests of each part of the game are beside it.
import random
import shading { vec2 }
import ./family { Plight }
import ./rules/column
import ./rules/rescue { Win }
import ./terrain { draw_spot }

// ## Openings

// The first six weeks have been skipped, and their weather will come with the next step.
pub fn first_morning(seed: Int, kind: Kind = :free) -> Game {
  var game = Game(seed, kind)
  game.obey(:halt)
  game
}

// Fifteen seconds into free play's first morning, when whatever was ready to slide has slid.
pub fn after_first_slides(seed: Int = 1) -> Game {
  var game = first_morning(seed)
  _ = run(edit game, 15)
  game
}

// The yeti has waited at the trailhead for twenty seconds, and then walked to each stop.
pub fn after_walking(seed: Int, kind: Kind, stops: [Vec2]) -> Game {
  var game = first_morning(seed, kind)
  _ = run(edit game, 20)
  walk(edit game, stops)
  game
}

// The yeti has walked to a spot in winter 1, let the snow come to rest, and dug there.
pub fn after_digging_at(spot: Vec2) -> Game {
  var game = after_walking(1, :free, [spot])
  settle(edit game)
  game.obey(:dig)
  _ = run(edit game, 2)
  game
}

// ## Playing on

pub fn run(edit game: Game, seconds: Int) -> List<Event> {
  for _ in 0..seconds * 60 { game.step(1.0 / 60.0) }
  game.take_events()
}

// This stops on the very step in which the mountain becomes still and the yeti is free.
pub fn settle(edit game: Game) {
  while not (game.is_still() and game.unrest == 0 and game.yeti.is_free()) { game.step(1.0 / 60.0) }

  _ = game.take_events()
}

// Walks to each stop in a straight line. A slide ends the walk where it catches the yeti.
pub fn walk(edit game: Game, stops: [Vec2]) {
  for stop in stops {
    game.obey(:walk_to(stop))
    while game.yeti.goal is not none { game.step(1.0 / 60.0) }
  }
}

// Walks straight to the cub and then to the cave, until it's home or the rescue has ended. This
// returns the whole seconds until each time that the yeti was swept away, and then until the end.
fn fetch_blindly(edit game: Game) -> List<Int> {
  var steps = 0, seconds = List<Int>()
  while game.family.cubs.first_where(cub => cub.plight is :stranded | :riding) is some(cub)
      and not game.has_ended() {
    game.obey(:walk_to(if cub.plight == :stranded { cub.spot } else { game.family.cave }))
    game.step(1.0 / 60.0)
    steps += 1
    if game.take_events().has(:swept_away) { seconds.push(steps / 60) }
  }

  seconds + [steps / 60]
}

// The yeti jumps to the cub, and gets it to the cave this many hours after the cub's sunrise.
fn fetch_in(edit game: Game, hours: F32) {
  while game.family.count(:stranded) == 0 { game.step(1.0 / 60.0) }
  cub = game.family.cubs.first_where(cub => cub.plight == :stranded) else panic("no cub is out")
  put_yeti(edit game, cub.spot)
  game.step(1.0 / 60.0)
  put_yeti(edit game, trailhead)
  while game.season.hour * 24 < hours { game.step(1.0 / 60.0) }
  put_yeti(edit game, game.family.cave)
  game.step(1.0 / 60.0)
}

// ## Setting things up as no order can

// The yeti gets there without a footstep.
pub fn put_yeti(edit game: Game, spot: Vec2) { game.yeti = Yeti(spot) }

// Just these cubs are riding, wherever the yeti is. Any others that aren't home are on their
// ridges.
pub fn put_riders(edit game: Game, cubs: [Int]) {
  game.family.strand()
  for k in cubs {
    game.family.step(Yeti(game.family.cubs[k].spot), game.mountain.land, 0)
  }

  game.family.step(game.yeti, game.mountain.land, 0)
}

pub fn draw_riders(edit game: Game, edit rng: random.Rng) {
  put_riders(edit game, [0, 1, 2][..rng.below(4)])
}

// The rescue ends, with no weather between.
pub fn run_out_of_time(edit game: Game) {
  if edit game.rescue is some(score) { score.pass_time(score.deadline_day() * rescue.day_length) }
}

// A stomp joins the line, wherever the yeti is.
pub fn stomp_at(edit game: Game, spot: Vec2) { game.deal(:stomp, spot) }

pub fn lay_snow(edit game: Game, cell: Cell, layer: column.Layer) {
  game.mountain.pack.fall(cell, layer)
}

// Puts the yeti there, and gives it one step on the snow as it's moving now.
pub fn is_caught_at(edit game: Game, spot: Vec2) -> Bool {
  put_yeti(edit game, spot)
  game.move_yeti(1.0 / 60.0)
  game.yeti.is_caught()
}

// ## Looking

fn plights(game: Game) -> List<Plight> { game.family.cubs.map(cub => cub.plight) }

// A spot on the steep face where all the snow nearby has a margin in this range.
fn spot_with_margin(game: Game, least: Int, most: Int) -> Vec2 {
  cell = terrain.cells_around(vec2(96, 35), 30).first_where(
    middle => terrain.cells_around(terrain.spot_of(middle), 3)
      .all(near => least <= (game.mountain.weakest(near)?.margin() else 9999) < most)
  )
  terrain.spot_of(cell else panic("there's no such snow"))
}

// ## The whole game

// The free yeti is put wherever the other stands, with the same riders, since only one of them has
// any shelter, and the cubs come at different times.
test "the same weather and blows do the same to the snow in both kinds of play" {
  set_time_limit(5m)
  seed = each(0..4)
  var game = Game(seed, :rescue), free = Game(seed, :free), rng = random.new(seed), slides = 0
  for _ in 0..40 {
    spot = draw_spot(edit rng, down_to: 0.7)
    if rng.chance(0.3) { put_yeti(edit game, spot) }
    orders: List<Order> = [:walk_to(spot), :throw_at(spot), :stomp, :dig, :rest]
    order = orders[rng.below(orders.size)]
    free.yeti = game.yeti
    free.obey(if order is :throw_at(_) { :throw_at(game.landing(spot)) } else { order })
    game.obey(order)
    for _ in 0..rng.below(180) {
      if game.has_ended() { break }
      (free.yeti, free.family) = (game.yeti, game.family)
      free.step(1.0 / 60.0)
      game.step(1.0 / 60.0)
    }

    expect game.mountain == free.mountain
    slides += game.take_events().count(event => event is :avalanche(_, _))
    if game.has_ended() { break }
  }

  expect slides >= 2
}
