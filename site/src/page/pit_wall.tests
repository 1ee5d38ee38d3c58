import shading { vec2 }
import ../game { Game, dig_at, run }
import ./news

fn verdict_in(game: Game) -> Text {
  verdict((game.open_pit() else panic("no pit is open")).danger)
}

fn news_of_stomp(edit game: Game) -> List<Text> {
  game.obey(:stomp)
  run(edit game, 10).filter_map(news.headline)
}

test "a pit warns of a crack that would start nearby and run under the yeti" {
  var game = dig_at(vec2(62, 72))
  expect verdict_in(game)
    == "Danger! A stomp would crack the frost of 3 Jan under the yeti, and snow would slide."
  expect news_of_stomp(edit game)
    == ["Avalanche! The frost of 3 Jan let go of 6,424 m³ of snow.", "The yeti is swept away!"]
}

test "a pit names the frost that would crack, though another is weaker underfoot" {
  var game = dig_at(vec2(70, 66))
  expect verdict_in(game)
    == "Danger! A stomp would crack the frost of 18 Jan under the yeti, and snow would slide."
  expect news_of_stomp(edit game)
    == ["Avalanche! The frost of 18 Jan let go of 2,778 m³ of snow.", "The yeti is swept away!"]
}

test "a pit with no frost in it warns of a slide nearby" {
  var game = dig_at(vec2(70, 36))
  expect game.open_pit() is some(pit) and pit.bands.all(band => band.layer.grain != :frost)
  expect verdict_in(game)
    == "Danger! A stomp would crack the frost of 18 Jan nearby, and snow would slide, perhaps onto the yeti."
  expect news_of_stomp(edit game) == ["Avalanche! The frost of 18 Jan let go of 2,819 m³ of snow."]
}

test "a pit tells of a small crack nearby" {
  game = dig_at(each(vec2(22, 60), vec2(14, 66)))
  expect verdict_in(game)
    == "Doubtful. A stomp would crack the frost of 26 Jan nearby, but nothing would slide."
}

test "a solid pit holds" {
  var game = dig_at(vec2(30, 78))
  expect verdict_in(game).starts_with("Solid.")
  expect news_of_stomp(edit game) == ["The snow holds."]
}

test "a touchy pit names the frost that a step would crack" {
  expect verdict_in(dig_at(vec2(86, 30))) == "Touchy! One step would crack the frost of 26 Jan."
}
