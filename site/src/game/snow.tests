import random
import ../terrain { draw_spot }

// The weather that leaves each grain. Autumn's snow and debris need none.
table maker_of(grain: column.Grain) -> weather.Sky? {
  :powder            => :storm
  :slab              => :wind
  :frost or :crushed => :frost
  :crust             => :sleet
  :old or :debris    => none
}

// Wherever a pit were dug, its dates would be in order and agree with the diary.
fn expect_true_dates(game: Game) {
  for stack in game.mountain.pack.columns {
    expect stack.layers.is_sorted_by(layer => layer.day)
    expect stack.layers.all(layer => layer.day <= game.season.day)
    expect stack.layers.all(
      layer => maker_of(layer.grain).map(sky => sky == game.mountain.winter[layer.day].sky)
        else true
    )

    // A crack finds its layer by date.
    nights = stack.layers.filter(layer => layer.grain == :frost).map(layer => layer.day)
    expect Set.of(nights).size == nights.size
  }
}

// The height of the snow's surface on each cell, in millimeters.
fn surfaces(mountain: Mountain) -> List<Int> {
  List.filled_by(cell_count, cell => {
    ground = mountain.land.heights[cell] * terrain.cell_meters * 1000
    ground.to_int_clamped() + mountain.pack.columns[cell].depth
  })
}

// The most that any cell's debris stands above that of a lower neighbor.
fn tallest_wall(mountain: Mountain) -> Int {
  tops = surfaces(mountain)
  debris = mountain.pack.columns.map(
    stack => column.total_depth(stack.layers.filter(layer => layer.grain == :debris))
  )
  var tallest = 0
  for cell in 0..cell_count {
    for other in grid.neighbors(cell) {
      tallest = max(tallest, min(debris[cell] - debris[other], tops[cell] - tops[other]))
    }
  }

  tallest
}

test "left alone, the mountain slides after storms until the winter ends" {
  set_time_limit(120s)
  var game = Game(each(1, 2, 3))
  expect run(edit game, 20 * season.day_seconds).count(event => event is :avalanche(_, _)) >= 3
  expect game.season.is_over()
  expect game.mountain.pack.columns.sum(column => column.depth) == game.mountain.pack.fallen
}

test "debris has the date of its slide, even before that day's weather has come" {
  var game = first_morning(1)
  _ = run(edit game, 1)
  game.obey(:throw_at(spot_with_margin(game, 0, Cause.footstep.load)))
  _ = run(edit game, 15)
  expect game.season.day == 40 and game.mountain.today == 39

  layers = game.mountain.pack.columns.flat_map(stack => stack.layers)
  expect Set.of(layers.filter(layer => layer.grain == :debris).map(layer => layer.day))
    == Set.of([40])
}

test "a reckless player can't lose any snow, muddle its dates, or get the yeti stuck" {
  set_time_limit(5m)
  seed = each(0..12)
  var game = Game(seed), rng = random.new(seed)
  for turn in 0..40 {
    if turn % 10 == 5 { expect_true_dates(game) }
    spot = draw_spot(edit rng, down_to: 0.7)
    orders: List<Order> = [:walk_to(spot), :walk_to(spot), :throw_at(spot), :stomp, :dig, :rest]
    game.obey(orders[rng.below(orders.size)])
    _ = run(edit game, rng.below(9))
  }

  // The checks are made in the morning, when no weather is due.
  game.obey(:halt)
  game.obey(:rest)
  _ = run(edit game, 22)
  expect game.avalanche.is_still() and game.yeti.is_free()
  expect game.mountain.pack.columns.sum(stack => stack.depth) == game.mountain.pack.fallen
  expect_true_dates(game)
}

// On the first morning of these winters, a slide stops in a narrow gully.
test "snow never lands on a heap that's higher than the slope it left" {
  set_time_limit(5m)
  var game = first_morning(each(4, 15, 19))
  game.step(1.0 / 60.0)
  began = surfaces(game.mountain)
  var landings = 0
  while not game.avalanche.is_still() {
    (heaps, before) = (surfaces(game.mountain), copy game.mountain.pack.sliding)
    game.step(1.0 / 60.0)
    for k, was in before {
      parcel = game.mountain.pack.sliding.get(k) else continue
      if parcel.amount == was.amount { continue }
      expect heaps[parcel.over] < began[parcel.from]
      landings += 1
    }
  }

  expect landings > 1000
}

test "a slide that stops in a narrow gully spreads out, and doesn't stand in a tower" {
  var game = after_first_slides(each(4, 11, 15))
  settle(edit game)
  expect 0 < tallest_wall(game.mountain) < 4000
}
