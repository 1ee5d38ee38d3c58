import ./game {
  Game, after_digging_at, after_first_slides, after_walking, lay_snow, put_riders, run, settle,
}
import shading { vec2 }
import ./rules/column

// Counts the steps on which the open pit's forecast is made afresh.
fn count_forecasts(edit game: Game, seconds: Int) -> Int {
  var count = 0
  for _ in 0..seconds * 60 {
    game.step(1.0 / 60.0)
    if game.survey.reading?.age == 0 { count += 1 }
  }

  count
}

test "an open pit keeps up with the snow, and closes when the yeti leaves" {
  var game = after_first_slides()
  game.obey(:dig)
  expect game.open_pit() is none
  _ = run(edit game, 2)
  fresh = column.Layer { grain: :crust, day: 40, depth: 7 }
  lay_snow(edit game, terrain.cell_under(game.yeti.spot), fresh)
  expect game.open_pit() is some(open) and open.bands[0].layer == fresh

  game.obey(:walk_to(vec2(30, 90)))
  _ = run(edit game, 1)
  expect game.open_pit() is none
}

test "digging a pit and leaving it open changes no layer, and makes no news" {
  var game = after_walking(1, :free, [vec2(62, 72)])
  settle(edit game)
  before = game.mountain.pack
  game.obey(:dig)
  expect run(edit game, 7).is_empty()
  expect game.open_pit() is not none and game.avalanche.is_still()
  expect game.mountain.pack == before
}

test "an open pit makes no forecasts while the snow is still, and two a second while it slides" {
  var game = after_digging_at(vec2(70, 36))
  expect count_forecasts(edit game, 2) == 0
  before = game.open_pit()?.stomp
  game.obey(:stomp)
  _ = run(edit game, 3)
  expect not game.avalanche.is_still()
  expect game.open_pit() is some(open) and open.stomp != before
  expect 7 <= count_forecasts(edit game, 4) <= 8
}

test "a cell's mark says whether its own frost would bear a footstep or a stomp" {
  var game = after_first_slides()
  (riders, footstep, stomp) = each((0, 125, 220), (1, 155, 250), (2, 185, 280), (3, 215, 310))
  put_riders(edit game, [0, 1, 2][..riders])
  for cell in 0..grid.cell_count by 307 {
    spot = terrain.spot_of(cell)
    expect (game.danger_at(cell) is :touchy(_))
      == (game.mountain.strike(spot, 0, footstep) is not none)
    expect (game.danger_at(cell) == :solid) == (game.mountain.strike(spot, 0, stomp) is none)
  }
}
