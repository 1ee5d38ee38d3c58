import random
import shading { vec2 }
import ../game {
  Game, after_digging_at, draw_riders, put_riders, put_yeti, run, run_out_of_time, after_walking,
  after_first_slides, settle,
}
import ../terrain { draw_spot }
import ./news

fn verdict_in(game: Game) -> Text {
  pit = game.open_pit() else panic("no pit is open")
  verdict(pit.danger, pit.stomp)
}

fn news_of_stomp(edit game: Game) -> List<Text> {
  game.obey(:stomp)
  run(edit game, 10).filter_map(news.headline)
}

test "a pit warns of a crack that would start nearby and run under the yeti" {
  var game = after_digging_at(vec2(62, 72))
  expect verdict_in(game)
    == "Danger! A stomp would crack the frost of 3 Jan under the yeti, and snow would slide."
  expect news_of_stomp(edit game)
    == ["Avalanche! The frost of 3 Jan let go of 6,424 m³ of snow.", "The yeti is swept away!"]
}

test "a pit names the frost that would crack, though another is weaker underfoot" {
  var game = after_digging_at(vec2(70, 66))
  expect verdict_in(game)
    == "Danger! A stomp would crack the frost of 18 Jan under the yeti, and snow would slide."
  expect news_of_stomp(edit game)
    == ["Avalanche! The frost of 18 Jan let go of 2,778 m³ of snow.", "The yeti is swept away!"]
}

test "a pit with no frost in it warns of a slide nearby" {
  var game = after_digging_at(vec2(70, 36))
  expect game.open_pit() is some(pit) and pit.bands.all(band => band.layer.grain != :frost)
  expect verdict_in(game)
    == "Danger! A stomp would crack the frost of 18 Jan nearby, and snow would slide, perhaps onto the yeti."
  expect news_of_stomp(edit game) == ["Avalanche! The frost of 18 Jan let go of 2,819 m³ of snow."]
}

test "a pit tells of a small crack nearby, and so does the news" {
  var game = after_digging_at(each(vec2(22, 60), vec2(14, 66)))
  expect verdict_in(game)
    == "Doubtful. A stomp would crack the frost of 26 Jan nearby, but nothing would slide."
  expect news_of_stomp(edit game) == ["The frost of 26 Jan cracked a little, and nothing slid."]
}

test "a solid pit holds" {
  var game = after_digging_at(vec2(30, 78))
  expect verdict_in(game).starts_with("Solid.")
  expect news_of_stomp(edit game) == ["The snow holds."]
}

test "a touchy pit names the frost that a step would crack" {
  expect verdict_in(after_digging_at(vec2(86, 30)))
    == "Touchy! One step would crack the frost of 26 Jan."
}

test "an open pit changes its verdict as a cub climbs on, and as free play takes it off again" {
  var game = after_walking(1, :rescue, [vec2(36, 62)])
  game.obey(:dig)
  _ = run(edit game, 2)
  alone = verdict_in(game)
  expect alone == "Solid. A stomp here would crack nothing."
  put_riders(edit game, [0])
  game.step(1.0 / 60.0)
  expect verdict_in(game)
    == "Doubtful. A stomp would crack the frost of 3 Feb nearby, but nothing would slide."

  run_out_of_time(edit game)
  game.play_freely()
  expect verdict_in(game) == alone
}

// What a real stomp was seen to do.
data Seen { frost_day: Int, is_underfoot: Bool, has_slid: Bool }

fn watch_stomp(edit game: Game) -> Seen? {
  game.obey(:stomp)
  while game.yeti.pose == :stomping { game.step(1.0 / 60.0) }
  frost_day = try game.avalanche.fracture?.frost_day
  cell = terrain.cell_under(game.yeti.spot)
  var is_underfoot = false
  while game.avalanche.fracture is some(running) {
    is_underfoot = running.crack.breaks.any(broken => broken.cell == cell)
    game.step(1.0 / 60.0)
  }

  Seen { frost_day, is_underfoot, has_slid: not game.mountain.pack.sliding.is_empty() }
}

// `step_day` is the date of the frost that a footstep would have cracked.
fn expect_true(said: Str, step_day: Int?, stomp: Seen?) {
  expect said.contains("Solid") == (stomp is none)
  expect said.contains("Touchy") == (step_day is not none)
  seen = stomp else return
  if step_day is some(day) {
    warning = "Touchy! One step would crack the frost of {date(day)}."
    expect said.starts_with(warning)

    // With nothing added, the player expects the worst of that frost.
    if said == warning {
      expect seen == Seen { frost_day: day, is_underfoot: true, has_slid: true }
      return
    }
  }

  expect said.contains("stomp would crack the frost of {date(seen.frost_day)}")
  expect said.contains("under the yeti") == seen.is_underfoot
  expect said.contains("nearby") == not seen.is_underfoot
  expect said.contains("snow would slide") == seen.has_slid
  expect said.contains("nothing would slide") == not seen.has_slid
}

// The yeti often stays in its pit through a stomp, a slide, a night or a change of riders, and then
// reads it again.
test "wherever and whenever a pit is read, a stomp does what it said" {
  set_time_limit(5m)
  seed = each(0..12)
  var game = after_first_slides(seed), rng = random.new(seed), compared = 0
  var cubs_rng = each(none, some(random.new(seed + 100)))
  for _ in 0..40 {
    settle(edit game)
    if game.open_pit() is none or rng.chance(0.5) {
      put_yeti(edit game, draw_spot(edit rng))
      game.obey(:dig)
      _ = run(edit game, 2)
    }

    if rng.chance(0.15) {
      game.obey(:rest)
      _ = run(edit game, 6)
    }

    settle(edit game)
    if edit cubs_rng is some(luck) {
      draw_riders(edit game, edit luck)
      game.step(1.0 / 60.0)
      settle(edit game)
    }

    if game.open_pit() is none { continue }
    (said, today) = (verdict_in(game), game.mountain.today)
    footstep = 125 + 30 * game.family.count(:riding)
    step_day = game.mountain.strike(game.yeti.spot, 0, footstep)?.frost_day
    stomp = watch_stomp(edit game)
    if game.mountain.today != today { continue }
    expect_true(said, step_day, stomp)
    compared += 1
  }

  expect compared >= 30
}

test "a layer is highlighted just when it's a frost whose date is in the verdict" {
  danger = each(Danger.solid, Danger.doubtful, Danger.touchy(2), Danger.touchy(9))
  forecast = Forecast { frost_day: 2, is_underfoot: each(true, false), would_slide: true }
  stomp = each(none, some(forecast))
  for day in [2, 9, 17] {
    for grain in column.Grain.all {
      expect is_named(Layer { grain, day, depth: 20 }, danger, stomp)
        == (grain == :frost and verdict(danger, stomp).contains("frost of {date(day)}"))
    }
  }
}
