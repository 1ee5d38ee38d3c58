import random
import shading { vec2 }
import ../terrain { draw_spot }

// A plain model of the blows, which knows only what was seen to be made, and how many cubs were
// riding then. `is_heeded` says that a stomp or a snowball began the running crack.
data Ledger { line: List<(Event, Int)> = [], is_heeded: Bool = false, longest_line: Int = 0 }

fn Ledger.step_and_check(edit self, edit game: Game) {
  ending = game.avalanche.fracture.map(
    running => (running.crack.front_size() == 0, running.crack.breaks.size >= 12)
  )
  riders = game.family.count(:riding)
  game.step(1.0 / 60.0)
  events = game.take_events()
  @line += events.filter(event => event is :blow(_, _)).map(blow => (blow, riders))

  var reports = 0, holds = 0
  if ending is some((true, is_large)) {
    if is_large or @is_heeded { reports = 1 }
    @is_heeded = false
  }

  // A crack that has spread began before this step's blows.
  if (game.avalanche.fracture?.crack.thrown else 0) == 0 {
    var fracture: mountain.Fracture? = none
    while fracture is none and not @line.is_empty() {
      (:blow(cause, spot), carried) = @line.remove(0) else panic("only blows wait")
      fracture = match cause {
        :footstep => game.mountain.strike(spot, 0, 125 + 30 * carried)
        :stomp => game.mountain.strike(spot, 8, 220 + 30 * carried)
        :snowball => game.mountain.strike(spot, 4, 220)
      }

      if cause == :footstep { continue }
      if fracture is none { holds += 1 } else { @is_heeded = true }
    }

    expect game.avalanche.fracture == fracture
  }

  expect events.count(event => event is :avalanche(_, _) | :whumpf(_) | :small_crack(_)) == reports
  expect events.count(event => event == :held) == holds
  @longest_line = max(@longest_line, @line.size)
}

test "one footstep on touchy snow releases buried frost, and sweeps the yeti down" {
  var game = after_first_slides()
  start = spot_with_margin(game, 0, Cause.footstep.load)
  put_yeti(edit game, start)
  game.obey(:walk_to(start + vec2(2, 0)))
  expect run(edit game, 15) is [:blow(:footstep, _), :avalanche(day, _), :swept_away] and day < 40
  expect game.yeti.spot.y > start.y + 20
}

test "firmer snow bears a footstep, but not a stomp" {
  var game = after_first_slides()
  start = spot_with_margin(game, Cause.footstep.load, Cause.stomp.load)
  put_yeti(edit game, start)
  game.obey(:walk_to(start + vec2(2, 0)))
  expect run(edit game, 2) is [:blow(:footstep, _)]
  game.obey(:stomp)
  expect run(edit game, 4) is [:blow(:stomp, _), :avalanche(_, _), ..]
}

test "a stomp reaches eight cells, and no farther" {
  var game = Game(1)
  game.mountain.weather_until(1)  // This day is always calm.
  cell = grid.cell_at(90, 40)
  lay_snow(edit game, cell, column.Layer { grain: :frost, day: 0, depth: 40 })
  lay_snow(edit game, cell, column.Layer { grain: :powder, day: 1, depth: 300 })

  (way, is_reached) =
    each((vec2(8, 0), true), (vec2(0, -8), true), (vec2(8, 1), false), (vec2(-6, 6), false))
  put_yeti(edit game, terrain.spot_of(cell) + way)
  game.yeti.stomp()
  game.move_yeti(1)
  game.strike_blows()
  expect (game.avalanche.fracture is not none) == is_reached
}

test "a snowball releases a slab far from the yeti" {
  var game = after_first_slides()
  game.obey(:throw_at(spot_with_margin(game, 0, Cause.footstep.load)))
  expect run(edit game, 15) is [:blow(:snowball, _), :avalanche(_, _)]
}

test "riders add to a footstep and a stomp, but not to a snowball, a stomp's reach or the pace" {
  (riders, footstep, stomp) = each((0, 125, 220), (1, 155, 250), (2, 185, 280), (3, 215, 310))
  var game = after_first_slides(), alone = copy game.yeti
  put_riders(edit game, [0, 1, 2][..riders])
  game.obey(:walk_to(vec2(30, 84)))
  alone.lead_to(vec2(30, 84))

  // Nothing strikes here, so the blows stay in line.
  game.move_yeti(0.3)
  _ = alone.step(game.mountain.land, none, 0.3)
  expect game.yeti == alone
  game.obey(:throw_at(trailhead))
  game.obey(:stomp)
  game.move_yeti(1)
  game.move_snowballs(2)
  expect game.line.waiting.map(blow => (blow.load, blow.cause.reach))
    == [(footstep, 0), (stomp, 8), (220, 4)]
}

test "a stomp that lands while a footstep's small crack is running doesn't make it news" {
  var game = after_first_slides(2)
  settle(edit game)
  game.avalanche.strike(game.mountain, vec2(165, 1), 0, Cause.footstep.load)
  expect game.avalanche.fracture is not none
  stomp_at(edit game, vec2(90, 105))
  expect run(edit game, 2) is [:blow(:stomp, _), :held]
}

test "however blows crowd together, each strikes once in its turn, and gets the news that it's due" {
  set_time_limit(5m)
  seed = each(0..8)
  var game = Game(seed), rng = random.new(seed), ledger = Ledger {}
  var cubs_rng = each(none, some(random.new(seed + 100)))
  for _ in 0..300 {
    if edit cubs_rng is some(luck) and game.yeti.is_free() and luck.chance(0.2) {
      draw_riders(edit game, edit luck)
    }

    spot = draw_spot(edit rng, down_to: 0.7)
    if game.yeti.is_free() and rng.chance(0.2) { put_yeti(edit game, spot) }
    game.snowballs.refill()
    orders: List<Order> = [:walk_to(spot), :throw_at(spot), :stomp, :dig]
    game.obey(orders[rng.below(orders.size)])
    for _ in 0..rng.below(20) { ledger.step_and_check(edit game) }
  }

  game.obey(:halt)
  for _ in 0..20 * 60 { ledger.step_and_check(edit game) }
  expect ledger.line.is_empty() and ledger.longest_line >= 3
}
