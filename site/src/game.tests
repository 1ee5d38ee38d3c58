import random
import shading { vec2 }
import ./family { Plight }
import ./rules/column
import ./rules/rescue { Win }
import ./terrain { draw_spot }

pub fn run(edit game: Game, seconds: Int) -> List<Event> {
  for _ in 0..seconds * 60 { game.step(1.0 / 60.0) }
  game.take_events()
}

// This stops on the very step in which the mountain becomes still and the yeti is free.
pub fn settle(edit game: Game) {
  while not (game.is_still() and game.unrest == 0 and game.yeti.is_free()) { game.step(1.0 / 60.0) }

  _ = game.take_events()
}

// The yeti gets there without a footstep.
pub fn put_yeti(edit game: Game, spot: Vec2) { game.yeti = Yeti(spot) }

// Walks to each stop in a straight line. A slide ends the walk where it catches the yeti.
pub fn walk(edit game: Game, stops: [Vec2]) {
  for stop in stops {
    game.obey(:walk_to(stop))
    while game.yeti.goal is not none { game.step(1.0 / 60.0) }
  }
}

// The first six weeks have been skipped, and their weather will come with the next step.
pub fn first_morning(seed: Int, kind: Kind = :free) -> Game {
  var game = Game(seed, kind)
  game.obey(:halt)
  game
}

// Fifteen seconds into free play's first morning, when whatever was ready to slide has slid.
pub fn after_first_slides(seed: Int = 1) -> Game {
  var game = first_morning(seed)
  _ = run(edit game, 15)
  game
}

// The yeti has waited at the trailhead for twenty seconds, and then walked to each stop.
pub fn after_walking(seed: Int, kind: Kind, stops: [Vec2]) -> Game {
  var game = first_morning(seed, kind)
  _ = run(edit game, 20)
  walk(edit game, stops)
  game
}

// The yeti has walked to a spot in winter 1, let the snow come to rest, and dug there.
pub fn after_digging_at(spot: Vec2) -> Game {
  var game = after_walking(1, :free, [spot])
  settle(edit game)
  game.obey(:dig)
  _ = run(edit game, 2)
  game
}

// A spot on the steep face where all the snow nearby has a margin in this range.
fn spot_with_margin(game: Game, least: Int, most: Int) -> Vec2 {
  cell = terrain.cells_around(vec2(96, 35), 30).first_where(
    middle => terrain.cells_around(terrain.spot_of(middle), 3)
      .all(near => least <= (game.mountain.weakest(near)?.margin() else 9999) < most)
  )
  terrain.spot_of(cell else panic("there's no such snow"))
}

test "one footstep on touchy snow releases buried frost, and sweeps the yeti down" {
  var game = after_first_slides()
  start = spot_with_margin(game, 0, Cause.footstep.load)
  put_yeti(edit game, start)
  game.obey(:walk_to(start + vec2(2, 0)))
  expect run(edit game, 15) is [:blow(:footstep, _), :avalanche(day, _), :swept_away] and day < 40
  expect game.yeti.spot.y > start.y + 20
}

test "firmer snow bears a footstep, but not a stomp" {
  var game = after_first_slides()
  start = spot_with_margin(game, Cause.footstep.load, Cause.stomp.load)
  put_yeti(edit game, start)
  game.obey(:walk_to(start + vec2(2, 0)))
  expect run(edit game, 2) is [:blow(:footstep, _)]
  game.obey(:stomp)
  expect run(edit game, 4) is [:blow(:stomp, _), :avalanche(_, _), ..]
}

test "left alone, the mountain slides after storms until the winter ends" {
  set_time_limit(120s)
  var game = Game(each(1, 2, 3))
  expect run(edit game, 20 * season.day_seconds).count(event => event is :avalanche(_, _)) >= 3
  expect game.season.is_over()
  expect game.mountain.pack.columns.sum(column => column.depth) == game.mountain.pack.fallen
}

test "an open pit keeps up with the snow, and closes when the yeti leaves" {
  var game = after_first_slides()
  game.obey(:dig)
  expect game.open_pit() is none
  _ = run(edit game, 2)
  fresh = column.Layer { grain: :crust, day: 40, depth: 7 }
  game.mountain.pack.fall(terrain.cell_under(game.yeti.spot), fresh)
  expect game.open_pit() is some(open) and open.bands[0].layer == fresh

  game.obey(:walk_to(vec2(30, 90)))
  _ = run(edit game, 1)
  expect game.open_pit() is none
}

test "digging a pit and leaving it open changes no layer, and makes no news" {
  var game = after_walking(1, :free, [vec2(62, 72)])
  settle(edit game)
  before = game.mountain.pack
  game.obey(:dig)
  expect run(edit game, 7).is_empty()
  expect game.open_pit() is not none and game.avalanche.is_still()
  expect game.mountain.pack == before
}

// Counts the steps on which the open pit's forecast is made afresh.
fn count_forecasts(edit game: Game, seconds: Int) -> Int {
  var count = 0
  for _ in 0..seconds * 60 {
    game.step(1.0 / 60.0)
    if game.survey.reading?.age == 0 { count += 1 }
  }

  count
}

test "an open pit makes no forecasts while the snow is still, and two a second while it slides" {
  var game = after_digging_at(vec2(70, 36))
  expect count_forecasts(edit game, 2) == 0
  before = game.open_pit()?.stomp
  game.obey(:stomp)
  _ = run(edit game, 3)
  expect not game.avalanche.is_still()
  expect game.open_pit() is some(open) and open.stomp != before
  expect 7 <= count_forecasts(edit game, 4) <= 8
}

test "a cell's mark says whether its own frost would bear a footstep or a stomp" {
  var game = after_first_slides()
  (riders, footstep, stomp) = each((0, 125, 220), (1, 155, 250), (2, 185, 280), (3, 215, 310))
  put_riders(edit game, [0, 1, 2][..riders])
  for cell in 0..grid.cell_count by 307 {
    spot = terrain.spot_of(cell)
    expect (game.danger_at(cell) is :touchy(_))
      == (game.mountain.strike(spot, 0, footstep) is not none)
    expect (game.danger_at(cell) == :solid) == (game.mountain.strike(spot, 0, stomp) is none)
  }
}

test "a stomp reaches eight cells, and no farther" {
  var game = Game(1)
  game.mountain.weather_until(1)  // This day is always calm.
  cell = grid.cell_at(90, 40)
  game.mountain.pack.fall(cell, column.Layer { grain: :frost, day: 0, depth: 40 })
  game.mountain.pack.fall(cell, column.Layer { grain: :powder, day: 1, depth: 300 })

  (way, is_reached) =
    each((vec2(8, 0), true), (vec2(0, -8), true), (vec2(8, 1), false), (vec2(-6, 6), false))
  put_yeti(edit game, terrain.spot_of(cell) + way)
  game.yeti.stomp()
  game.move_yeti(1)
  game.strike_blows()
  expect (game.avalanche.fracture is not none) == is_reached
}

test "a snowball releases a slab far from the yeti" {
  var game = after_first_slides()
  game.obey(:throw_at(spot_with_margin(game, 0, Cause.footstep.load)))
  expect run(edit game, 15) is [:blow(:snowball, _), :avalanche(_, _)]
}

test "debris has the date of its slide, even before that day's weather has come" {
  var game = first_morning(1)
  _ = run(edit game, 1)
  game.obey(:throw_at(spot_with_margin(game, 0, Cause.footstep.load)))
  _ = run(edit game, 15)
  expect game.season.day == 40 and game.mountain.today == 39

  layers = game.mountain.pack.columns.flat_map(stack => stack.layers)
  expect Set.of(layers.filter(layer => layer.grain == :debris).map(layer => layer.day))
    == Set.of([40])
}

test "a stomp that lands while a footstep's small crack is running doesn't make it news" {
  var game = after_first_slides(2)
  settle(edit game)
  game.avalanche.strike(game.mountain, vec2(165, 1), 0, Cause.footstep.load)
  expect game.avalanche.fracture is not none
  game.deal(:stomp, vec2(90, 105))
  expect run(edit game, 2) is [:blow(:stomp, _), :held]
}

test "there are three snowballs each day" {
  var game = after_first_slides()
  for _ in 0..5 { game.obey(:throw_at(trailhead)) }
  expect run(edit game, 3).count(event => event is :blow(:snowball, _)) == 3
  game.obey(:rest)
  _ = run(edit game, 6)
  expect game.snowballs.left == 3
}

// The weather that leaves each grain. Autumn's snow and debris need none.
table maker_of(grain: column.Grain) -> weather.Sky? {
  :powder            => :storm
  :slab              => :wind
  :frost or :crushed => :frost
  :crust             => :sleet
  :old or :debris    => none
}

// Wherever a pit were dug, its dates would be in order and agree with the diary.
fn expect_true_dates(game: Game) {
  for stack in game.mountain.pack.columns {
    expect stack.layers.is_sorted_by(layer => layer.day)
    expect stack.layers.all(layer => layer.day <= game.season.day)
    expect stack.layers.all(
      layer => maker_of(layer.grain).map(sky => sky == game.mountain.winter[layer.day].sky)
        else true
    )

    // A crack finds its layer by date.
    nights = stack.layers.filter(layer => layer.grain == :frost).map(layer => layer.day)
    expect Set.of(nights).size == nights.size
  }
}

test "a reckless player can't lose any snow, muddle its dates, or get the yeti stuck" {
  set_time_limit(5m)
  seed = each(0..12)
  var game = Game(seed), rng = random.new(seed)
  for turn in 0..40 {
    if turn % 10 == 5 { expect_true_dates(game) }
    spot = draw_spot(edit rng, down_to: 0.7)
    orders: List<Order> = [:walk_to(spot), :walk_to(spot), :throw_at(spot), :stomp, :dig, :rest]
    game.obey(orders[rng.below(orders.size)])
    _ = run(edit game, rng.below(9))
  }

  // The checks are made in the morning, when no weather is due.
  game.obey(:halt)
  game.obey(:rest)
  _ = run(edit game, 22)
  expect game.avalanche.is_still() and game.yeti.is_free()
  expect game.mountain.pack.columns.sum(stack => stack.depth) == game.mountain.pack.fallen
  expect_true_dates(game)
}

// The height of the snow's surface on each cell, in millimeters.
fn surfaces(mountain: Mountain) -> List<Int> {
  List.filled_by(cell_count, cell => {
    ground = mountain.land.heights[cell] * terrain.cell_meters * 1000
    ground.to_int_clamped() + mountain.pack.columns[cell].depth
  })
}

// On the first morning of these winters, a slide stops in a narrow gully.
test "snow never lands on a heap that's higher than the slope it left" {
  set_time_limit(5m)
  var game = first_morning(each(4, 15, 19))
  game.step(1.0 / 60.0)
  began = surfaces(game.mountain)
  var landings = 0
  while not game.avalanche.is_still() {
    (heaps, before) = (surfaces(game.mountain), copy game.mountain.pack.sliding)
    game.step(1.0 / 60.0)
    for k, was in before {
      parcel = game.mountain.pack.sliding.get(k) else continue
      if parcel.amount == was.amount { continue }
      expect heaps[parcel.over] < began[parcel.from]
      landings += 1
    }
  }

  expect landings > 1000
}

// The most that any cell's debris stands above that of a lower neighbor.
fn tallest_wall(mountain: Mountain) -> Int {
  tops = surfaces(mountain)
  debris = mountain.pack.columns.map(
    stack => column.total_depth(stack.layers.filter(layer => layer.grain == :debris))
  )
  var tallest = 0
  for cell in 0..cell_count {
    for other in grid.neighbors(cell) {
      tallest = max(tallest, min(debris[cell] - debris[other], tops[cell] - tops[other]))
    }
  }

  tallest
}

test "a slide that stops in a narrow gully spreads out, and doesn't stand in a tower" {
  var game = after_first_slides(each(4, 11, 15))
  settle(edit game)
  expect 0 < tallest_wall(game.mountain) < 4000
}

// A plain model of the blows, which knows only what was seen to be made, and how many cubs were
// riding then. `is_heeded` says that a stomp or a snowball began the running crack.
data Ledger { line: List<(Event, Int)> = [], is_heeded: Bool = false, longest_line: Int = 0 }

fn Ledger.step_and_check(edit self, edit game: Game) {
  ending = game.avalanche.fracture.map(
    running => (running.crack.front_size() == 0, running.crack.breaks.size >= 12)
  )
  riders = game.family.count(:riding)
  game.step(1.0 / 60.0)
  events = game.take_events()
  @line += events.filter(event => event is :blow(_, _)).map(blow => (blow, riders))

  var reports = 0, holds = 0
  if ending is some((true, is_large)) {
    if is_large or @is_heeded { reports = 1 }
    @is_heeded = false
  }

  // A crack that has spread began before this step's blows.
  if (game.avalanche.fracture?.crack.thrown else 0) == 0 {
    var fracture: mountain.Fracture? = none
    while fracture is none and not @line.is_empty() {
      (:blow(cause, spot), carried) = @line.remove(0) else panic("only blows wait")
      fracture = match cause {
        :footstep => game.mountain.strike(spot, 0, 125 + 30 * carried)
        :stomp => game.mountain.strike(spot, 8, 220 + 30 * carried)
        :snowball => game.mountain.strike(spot, 4, 220)
      }

      if cause == :footstep { continue }
      if fracture is none { holds += 1 } else { @is_heeded = true }
    }

    expect game.avalanche.fracture == fracture
  }

  expect events.count(event => event is :avalanche(_, _) | :whumpf(_) | :small_crack(_)) == reports
  expect events.count(event => event == :held) == holds
  @longest_line = max(@longest_line, @line.size)
}

test "however blows crowd together, each strikes once in its turn, and gets the news that it's due" {
  set_time_limit(5m)
  seed = each(0..8)
  var game = Game(seed), rng = random.new(seed), ledger = Ledger {}
  var cubs_rng = each(none, some(random.new(seed + 100)))
  for _ in 0..300 {
    if edit cubs_rng is some(luck) and game.yeti.is_free() and luck.chance(0.2) {
      draw_riders(edit game, edit luck)
    }

    spot = draw_spot(edit rng, down_to: 0.7)
    if game.yeti.is_free() and rng.chance(0.2) { put_yeti(edit game, spot) }
    game.snowballs.refill()
    orders: List<Order> = [:walk_to(spot), :throw_at(spot), :stomp, :dig]
    game.obey(orders[rng.below(orders.size)])
    for _ in 0..rng.below(20) { ledger.step_and_check(edit game) }
  }

  game.obey(:halt)
  for _ in 0..20 * 60 { ledger.step_and_check(edit game) }
  expect ledger.line.is_empty() and ledger.longest_line >= 3
}

test "every throw flies as soon as the yeti is free, unless it's replaced or the yeti is caught" {
  set_time_limit(5m)
  var put_off = 0, dropped = 0
  for seed in 1..5 {
    var game = Game(seed), rng = random.new(seed)
    var waiting: Vec2? = none, thrown = List<Vec2>(), landed = List<Vec2>()
    for _ in 0..150 {
      spot = draw_spot(edit rng, down_to: 0.7)
      in_harms_way = rng.choice(game.avalanche.blocks).map(block => block.spot + block.velocity)
      if game.yeti.is_free() and rng.chance(0.2) { put_yeti(edit game, in_harms_way else spot) }
      game.snowballs.refill()
      (day, spent) = (game.season.day, thrown.size)
      orders: List<Order> = [:walk_to(spot), :throw_at(spot), :throw_at(spot), :stomp, :dig, :halt]
      order = orders[rng.below(orders.size)]
      if order is :throw_at(_) and game.yeti.is_free() { thrown.push(spot) }
      if order is :throw_at(_) and game.yeti.pose is :digging | :stomping { waiting = spot }
      game.obey(order)

      for _ in 0..rng.below(40) {
        game.step(1.0 / 60.0)
        if game.yeti.is_caught() and waiting.take() is not none { dropped += 1 }
        if game.yeti.is_free() and waiting.take() is some(target) {
          expect game.snowballs.flying.last()?.to == target
          thrown.push(target)
          put_off += 1
        }

        if game.season.day == day { expect game.snowballs.left == 3 - (thrown.size - spent) }
      }

      for event in game.take_events() {
        if event is :blow(:snowball, target) { landed.push(target) }
      }

      expect landed + game.snowballs.flying.map(flight => flight.to) == thrown
    }
  }

  expect put_off >= 20 and dropped >= 1
}

// ## A rescue

fn plights(game: Game) -> List<Plight> { game.family.cubs.map(cub => cub.plight) }

// Walks straight to the cub and then to the cave, until it's home or the rescue has ended. This
// returns the whole seconds until each time that the yeti was swept away, and then until the end.
fn fetch_blindly(edit game: Game) -> List<Int> {
  var steps = 0, seconds = List<Int>()
  while game.family.cubs.first_where(cub => cub.plight is :stranded | :riding) is some(cub)
      and not game.has_ended() {
    game.obey(:walk_to(if cub.plight == :stranded { cub.spot } else { game.family.cave }))
    game.step(1.0 / 60.0)
    steps += 1
    if game.take_events().has(:swept_away) { seconds.push(steps / 60) }
  }

  seconds + [steps / 60]
}

test "the first cub turns up after the six weeks, and its time runs out at sunrise on 14 Feb" {
  set_time_limit(2m)
  var game = Game(1, :rescue)
  _ = run(edit game, 13)
  expect plights(game) == [:absent, :absent, :absent]
  game.obey(:dig)
  expect plights(game) == [:stranded, :absent, :absent]
  _ = run(edit game, 233)
  expect plights(game) == [:stranded, :absent, :absent] and game.family.cubs[0].spot == vec2(33, 34)
  expect not game.has_ended()
  _ = run(edit game, 2)
  expect game.rescue?.outcome == :out_of_time and game.rescue?.hearts == 3

  _ = run(edit game, 70)
  expect weather.date(game.season.day) == "14 Feb"
    and plights(game) == [:stranded, :absent, :absent]
}

test "the third tumble loses a rescue, and free play goes on with every cub on a ridge" {
  var game = first_morning(2, :rescue)
  expect fetch_blindly(edit game) == [6, 25, 40, 40]
  expect game.rescue?.outcome == :out_of_hearts

  snow = game.mountain.pack
  game.play_freely()
  expect game.rescue is none and game.mountain.pack == snow
  expect game.family.cubs.all(cub => cub.plight == :stranded and cub.spot == cub.perch)
}

test "a cub that's riding when its time runs out goes back to its ridge for free play" {
  var game = first_morning(1, :rescue)
  put_yeti(edit game, vec2(33, 34))
  _ = run(edit game, 1)
  put_yeti(edit game, trailhead)
  while not game.has_ended() {
    game.obey(:rest)
    _ = run(edit game, 1)
  }

  expect plights(game) == [:riding, :absent, :absent]
  game.play_freely()
  _ = run(edit game, 1)
  expect plights(game) == [:stranded, :stranded, :stranded]
  expect game.family.cubs.map(cub => cub.spot)
    == Family(game.mountain.land).cubs.map(cub => cub.spot)
}

// The yeti jumps to the cub, and gets it to the cave this many hours after the cub's sunrise.
fn fetch_in(edit game: Game, hours: F32) {
  while game.family.count(:stranded) == 0 { game.step(1.0 / 60.0) }
  cub = game.family.cubs.first_where(cub => cub.plight == :stranded) else panic("no cub is out")
  put_yeti(edit game, cub.spot)
  game.step(1.0 / 60.0)
  put_yeti(edit game, trailhead)
  while game.season.hour * 24 < hours { game.step(1.0 / 60.0) }
  put_yeti(edit game, game.family.cave)
  game.step(1.0 / 60.0)
}

test "the cubs come left, right and middle, and the third one home wins" {
  set_time_limit(2m)
  var game = first_morning(1, :rescue)
  game.step(1.0 / 60.0)
  put_yeti(edit game, spot_with_margin(game, 0, Cause.footstep.load))
  game.obey(:stomp)
  _ = run(edit game, 15)
  expect game.rescue?.hearts == 2

  fetch_in(edit game, 12.5)
  expect plights(game) == [:home, :absent, :absent]
  fetch_in(edit game, 10.25)
  expect plights(game) == [:home, :absent, :home] and weather.date(game.season.day) == "14 Feb"
  fetch_in(edit game, 14.5)
  expect weather.date(game.season.day) == "18 Feb"
  expect game.rescue?.outcome == :won(Win { hearts: 2, hours: 37 })
}

// A spot at this distance from a shelter where sliding snow would topple a yeti, if there's one
// now.
fn slide_near(game: Game, shelter: Vec2, least: F32, most: F32) -> Vec2? {
  game.avalanche.blocks
    .map(block => block.spot)
    .first_where(
      spot => least <= (spot - shelter).length() <= most
        and (game.avalanche.flow_at(spot)?.length() else 0) > 4
    )
}

test "in a rescue no slide catches the yeti within seven cells of the cave, but only there" {
  set_time_limit(5m)
  (kind, least, most, is_caught) = each(
    (Kind.rescue, 6.7, 7.0, false),
    (Kind.rescue, 7.01, 7.3, true),
    (Kind.free, 0.0, 7.0, true),
  )
  var tried = 0
  for seed in 0..12 {
    var game = first_morning(seed, kind)
    _ = run(edit game, 1)
    for side in [-8, 0, 8] { game.deal(:stomp, game.family.cave + vec2(F32(side), -8)) }

    for _ in 0..4 * 60 {
      game.step(1.0 / 60.0)
      put_yeti(edit game, slide_near(game, game.family.cave, F32(least), F32(most)) else continue)
      game.move_yeti(1.0 / 60.0)
      expect game.yeti.is_caught() == is_caught
      tried += 1
      break
    }
  }

  expect tried >= 2
}

test "in winter 5, the straight way home is too weak for the yeti and a cub" {
  var game = first_morning(5, :rescue)
  expect fetch_blindly(edit game) == [25, 47]
}

test "with no cub out, a rest lasts until the next one's sunrise, with all the weather" {
  var game = first_morning(13, :rescue)
  expect fetch_blindly(edit game) == [25]
  expect plights(game) == [:home, :absent, :absent] and game.next_cubs_day() == 44

  game.obey(:rest)
  _ = run(edit game, 10 * game.season.speed())
  expect weather.date(game.season.day) == "13 Feb" and plights(game) == [:home, :absent, :absent]
  _ = run(edit game, 1)
  expect weather.date(game.season.day) == "14 Feb" and game.season.hour < 0.02
  expect game.mountain.today == 43 and not game.season.is_resting
  expect plights(game) == [:home, :absent, :stranded]
  expect game.rescue?.deadline_day() == 48 and game.rescue?.hearts == 3
}

test "any other order cuts a long rest short" {
  var game = first_morning(13, :rescue)
  _ = fetch_blindly(edit game)
  game.obey(:rest)
  _ = run(edit game, 3 * game.season.speed())
  game.obey(
    each(Order.halt, Order.dig, Order.stomp, Order.walk_to(trailhead), Order.throw_at(trailhead))
  )
  _ = run(edit game, 10)
  expect weather.date(game.season.day) == "11 Feb" and game.season.speed() == 1
}

test "a long rest has the very slides that a rest on each of its days has in free play" {
  set_time_limit(2m)
  var game = first_morning(each(1, 4, 6), :rescue)
  fetch_in(edit game, 10)
  var free = Game { ..game, rescue: none }
  game.obey(:rest)
  while game.season.is_resting {
    free.obey(:rest)
    free.step(1.0 / 60.0)
    game.step(1.0 / 60.0)
  }

  expect game.season.day == 44 and game.mountain == free.mountain
  slides = game.take_events().filter(event => event is :avalanche(_, _))
  expect slides.size >= 2
    and slides == free.take_events().filter(event => event is :avalanche(_, _))
}

test "a rescue's first Rest only brings the first cub's morning, and the next lasts until sunrise" {
  var game = Game(1, :rescue)
  _ = run(edit game, 2)
  game.obey(:rest)
  _ = run(edit game, 10)
  expect weather.date(game.season.day) == "10 Feb" and game.rescue?.deadline_day() == 44
  expect plights(game) == [:stranded, :absent, :absent]

  game.obey(:rest)
  while game.season.is_resting { game.step(1.0 / 60.0) }
  expect weather.date(game.season.day) == "11 Feb" and game.season.hour == 0
}

test "in free play, a rest ends at the next sunrise, even as the first order" {
  var game = Game(1, :free)
  game.obey(:rest)
  _ = run(edit game, 5)
  expect weather.date(game.season.day) == "10 Feb"
  _ = run(edit game, 10)
  expect weather.date(game.season.day) == "11 Feb"
}

test "a rescue has no peeking, and asking for it isn't even an order" {
  var game = Game(1, :rescue)
  game.obey(:peek)
  expect not game.survey.is_peeking and game.season.is_rushing()
}

test "a far throw lands at forty cells in a rescue, even one that waits for the yeti" {
  var game = first_morning(1, :rescue)
  _ = run(edit game, 20)
  game.obey(each(Order.halt, Order.dig))
  game.obey(:throw_at(vec2(150, 30)))
  expect run(edit game, 10) is [:blow(:snowball, spot), :held]
    and spot.map(shading.round) == vec2(51, 69)
  expect game.snowballs.left == 2
}

test "any throw in a rescue lands on its line, at its aim or at forty cells" {
  var rng = random.new(1)
  for _ in 0..20_000 {
    from = draw_spot(edit rng)
    aim = draw_spot(edit rng)
    landing = snowballs.within_reach(from, aim)
    (flown, rest) = ((landing - from).length(), (aim - landing).length())
    expect flown <= 40 and (landing == aim or flown > 39.999)
    expect flown + rest < (aim - from).length() + 0.001
  }
}

// The free yeti is put wherever the other stands, with the same riders, since only one of them has
// any shelter, and the cubs come at different times.
test "the same weather and blows do the same to the snow in both kinds of play" {
  set_time_limit(5m)
  seed = each(0..4)
  var game = Game(seed, :rescue), free = Game(seed, :free), rng = random.new(seed), slides = 0
  for _ in 0..40 {
    spot = draw_spot(edit rng, down_to: 0.7)
    if rng.chance(0.3) { put_yeti(edit game, spot) }
    orders: List<Order> = [:walk_to(spot), :throw_at(spot), :stomp, :dig, :rest]
    order = orders[rng.below(orders.size)]
    free.yeti = game.yeti
    free.obey(if order is :throw_at(_) { :throw_at(game.landing(spot)) } else { order })
    game.obey(order)
    for _ in 0..rng.below(180) {
      if game.has_ended() { break }
      (free.yeti, free.family) = (game.yeti, game.family)
      free.step(1.0 / 60.0)
      game.step(1.0 / 60.0)
    }

    expect game.mountain == free.mountain
    slides += game.take_events().count(event => event is :avalanche(_, _))
    if game.has_ended() { break }
  }

  expect slides >= 2
}

// ## Carrying the cubs

// Just these cubs are riding, wherever the yeti is. Any others that aren't home are on their
// ridges.
pub fn put_riders(edit game: Game, cubs: [Int]) {
  game.family.strand()
  for k in cubs {
    game.family.step(Yeti(game.family.cubs[k].spot), game.mountain.land, 0)
  }

  game.family.step(game.yeti, game.mountain.land, 0)
}

// The rescue ends, with no weather between.
pub fn run_out_of_time(edit game: Game) {
  if edit game.rescue is some(score) { score.pass_time(score.deadline_day() * rescue.day_length) }
}

pub fn draw_riders(edit game: Game, edit rng: random.Rng) {
  put_riders(edit game, [0, 1, 2][..rng.below(4)])
}

test "a cub stays on while the yeti walks, digs, stomps, throws and rests" {
  var game = after_walking(1, each(Kind.rescue, Kind.free), [vec2(33, 34)])
  orders: List<Order> = [:walk_to(vec2(36, 62)), :dig, :stomp, :throw_at(trailhead), :rest]
  for order in orders {
    game.obey(order)
    for _ in 0..4 * 60 {
      game.step(1.0 / 60.0)
      expect game.family.cubs[0].plight == :riding and game.family.cubs[0].spot == game.yeti.spot
    }
  }

  expect game.season.day == 41 and game.snowballs.left == 3
}

test "riders get off where the yeti is caught, and run to a ridge while it's carried away" {
  var game = after_walking(1, :free, [vec2(62, 72)])
  put_riders(edit game, [0, 1, 2])
  game.obey(:stomp)
  while not game.yeti.is_caught() {
    expect game.family.count(:riding) == 3
    game.step(1.0 / 60.0)
  }

  caught_at = game.yeti.spot
  expect game.family.cubs.all(
    cub => cub.plight == :stranded and (cub.spot - caught_at).length() < 0.2
  )
  _ = run(edit game, 3)
  for cub in game.family.cubs {
    expect cub.plight == :stranded and (cub.spot - cub.perch).length() < 0.2
    expect cub.perch.y == caught_at.y and (cub.perch - caught_at).length() <= 16
    expect (game.yeti.spot - cub.spot).length() > 5
  }
}

test "riders add to a footstep and a stomp, but not to a snowball, a stomp's reach or the pace" {
  (riders, footstep, stomp) = each((0, 125, 220), (1, 155, 250), (2, 185, 280), (3, 215, 310))
  var game = after_first_slides(), alone = copy game.yeti
  put_riders(edit game, [0, 1, 2][..riders])
  game.obey(:walk_to(vec2(30, 84)))
  alone.lead_to(vec2(30, 84))

  // Nothing strikes here, so the blows stay in line.
  game.move_yeti(0.3)
  _ = alone.step(game.mountain.land, none, 0.3)
  expect game.yeti == alone
  game.obey(:throw_at(trailhead))
  game.obey(:stomp)
  game.move_yeti(1)
  game.move_snowballs(2)
  expect game.line.waiting.map(blow => (blow.load, blow.cause.reach))
    == [(footstep, 0), (stomp, 8), (220, 4)]
}

// The yeti stands in its pit on snow that bears its footstep, but wouldn't with a rider.
test "a cub that climbs on cracks nothing, though the open pit turns touchy at once" {
  var game = after_first_slides()
  settle(edit game)
  cell = terrain.cells_around(game.family.cubs[0].spot, 6)
      .first_where(near => 125 <= (game.mountain.weakest(near)?.margin() else 9999) < 155)
    else panic("there's no such snow")
  put_yeti(edit game, terrain.spot_of(cell))
  game.obey(:dig)
  while game.yeti.pose == :digging { game.step(1.0 / 60.0) }
  snow = game.mountain.pack
  expect game.family.count(:riding) == 1 and game.open_pit()?.danger is some(:touchy(_))
  expect run(edit game, 2).is_empty() and game.mountain.pack == snow
}

// ## Shelter, and one tumble to a slide

test "a player who only watches a rescue's first slides keeps the yeti and its three hearts" {
  var game = Game(each(9, 51, 73), :rescue)
  expect run(edit game, 40).any(event => event is :avalanche(_, _))
  expect game.yeti.spot == vec2(14, 84) and game.rescue?.hearts == 3
}

// In these winters, the first morning's slide runs over the trailhead.
test "in a rescue no slide catches the yeti within seven cells of the trailhead, but only there" {
  (kind, least, most, is_caught) = each(
    (Kind.rescue, 0.0, 6.7, false),
    (Kind.rescue, 6.7, 7.0, false),
    (Kind.rescue, 7.01, 7.3, true),
    (Kind.free, 0.0, 7.0, true),
  )
  var game = first_morning(each(9, 51, 73), kind)
  for _ in 0..20 * 60 {
    game.step(1.0 / 60.0)
    put_yeti(edit game, slide_near(game, vec2(14, 84), F32(least), F32(most)) else continue)
    game.move_yeti(1.0 / 60.0)
    expect game.yeti.is_caught() == is_caught
    return
  }

  panic("no slide came by")
}

test "a slide that catches the yeti above the trailhead carries it on through the shelter" {
  var game = first_morning(9, :rescue)
  put_yeti(edit game, vec2(15, 74))
  var carried = List<Vec2>()
  for _ in 0..20 * 60 {
    game.step(1.0 / 60.0)
    if game.yeti.pose == :tumbling { carried.push(game.yeti.spot) }
  }

  expect carried.any(spot => (spot - trailhead).length() < 4) and game.rescue?.hearts == 2
}

test "in free play, the slide that runs over the trailhead sweeps the yeti away just once" {
  var game = Game(each(9, 51), :free)
  expect run(edit game, 40).count(event => event == :swept_away) == 1
}

test "a yeti that climbs out into the slide that caught it stays on its feet" {
  var game = after_walking(31, :rescue, [vec2(57, 71)])
  game.obey(:stomp)
  expect run(edit game, 25).count(event => event == :swept_away) == 1
  expect game.yeti.pose == :standing and game.rescue?.hearts == 2
}

// Walks straight to a cub and then toward the cave, and gives the spot where a slide ends the walk.
fn carry_until_caught(edit game: Game, cub: Vec2) -> Vec2 {
  walk(edit game, [cub, vec2(176, 18)])
  expect game.yeti.is_caught()
  game.yeti.spot
}

test "a new slide sweeps the yeti away again" {
  var game = after_walking(1, :rescue, [])
  expect (carry_until_caught(edit game, vec2(33, 34)) - vec2(64, 31)).length() < 1.5
  _ = run(edit game, 20)
  expect (game.family.cubs[0].spot - vec2(69, 31)).length() < 1.5
  expect (carry_until_caught(edit game, vec2(69, 31)) - vec2(89, 28)).length() < 1.5
  _ = run(edit game, 20)
  expect game.rescue?.hearts == 1
}

// Whether these blocks would topple a yeti that stood at this spot.
fn would_topple(blocks: [avalanche.Block], spot: Vec2) -> Bool {
  near = blocks.filter(block => (block.spot - spot).length_squared() <= 1.6 * 1.6)
  var push = Vec2.zero()
  for block in near { push += block.velocity }
  near.size >= 4 and (push / F32(near.size)).length() > 3
}

// The yeti is put in the way of some sliding snow whenever it's free, and new slides keep coming.
// `spent` says of each parcel whether it was sliding when the yeti was last caught.
test "sliding snow catches the yeti just when it has let go since the yeti was last caught" {
  set_time_limit(5m)
  kind = each(Kind.rescue, Kind.free)
  var spared = 0, caught_among_spent = 0
  for seed in 0..8 {
    var game = first_morning(seed, kind), rng = random.new(seed), spent = Map<Int, Bool>()
    for tick in 0..40 * 60 {
      if tick % 60 == 0 {
        spot = draw_spot(edit rng, down_to: 0.5)
        game.deal(:stomp, spot)
      }

      if game.yeti.is_free() and rng.choice(game.avalanche.blocks) is some(block) {
        put_yeti(edit game, block.spot)
      }

      (before, tumbles) = (game.yeti, game.tumbles.count)
      game.step(1.0 / 60.0)
      blocks = game.avalanche.blocks
      for block in blocks {
        if block.age == 0 { spent[block.parcel] = false }
      }

      is_sheltered = kind == :rescue
        and min((before.spot - trailhead).length(), (before.spot - game.family.cave).length()) <= 7
      if before.is_caught() or is_sheltered {
        expect game.tumbles.count == tumbles
        continue
      }

      fresh = blocks.filter(block => spent.get(block.parcel) != true)
      expect (game.tumbles.count > tumbles) == would_topple(fresh, before.spot)
      if game.tumbles.count > tumbles {
        if fresh.size < blocks.size { caught_among_spent += 1 }
        for block in blocks { spent[block.parcel] = true }
      } else if would_topple(blocks, before.spot) {
        spared += 1
      }
    }
  }

  expect spared >= 100 and caught_among_spent >= 5
}
