// The red and amber marks, from Peek and around a pit.
import shading { Vec2, vec2 }
import test_tabs { BrowserTab, css, wait }
import ../game { Game, after_first_slides }
import ../rules/grid
import ../terrain
import ./helpers { color_of, colors_in, open_world, pass_time, pixel_at, pixel_of, redraw, tap }

with test_tabs

// The places of the touchy cells above the firs, but for those behind a cub or the cave.
fn touchy_places(game: Game) -> List<Vec2> {
  land = game.mountain.land
  in_front =
    (game.family.cubs.map(cub => cub.spot) + [game.family.cave]).map(spot => land.place_of(spot))
  List
    .filled_by(grid.cell_count, cell => terrain.spot_of(cell))
    .filter(spot => spot == terrain.keep_inside(spot, margin: 3) and spot.y < 48)
    .filter(spot => game.danger_at(terrain.cell_under(spot)) is :touchy(_))
    .map(spot => land.place_of(spot))
    .filter(place => in_front.all(other => (other - place).length() > 11))
}

fn redness(tab: BrowserTab, place: Vec2) -> Int {
  pixel = pixel_at(place)
  color = tab.color_at(css("canvas"), F64(pixel.x), F64(pixel.y))
  color.r - color.g
}

// The shadows creep, so two pictures are compared only if they're taken at the same moment.
fn redness_after_keys(spot: Vec2, keys: [Str], places: [Vec2]) -> List<Int> {
  tab = open_world(address: "/?winter=1")
  tap(tab, spot)
  wait(14s)
  for key in keys { tab.press(key) }
  wait(3s)
  redraw(tab)
  seen = places.map(place => redness(tab, place))
  tab.close()
  seen
}

test "peeking colors touchy snow red and doubtful snow amber, until it's turned off" {
  set_time_limit(10m)
  tab = open_world()
  (x, y) = pixel_of(vec2(88, 20))
  tab.click("Peek")
  wait(3s)
  redraw(tab)
  expect colors_in(tab, x, y, 10, 0, 2).any(color => color.r > color.g + 60)
  expect colors_in(tab, 170, 306, 8, 8, 2).any(color => color.g > color.b + 40)

  tab.click("Peek")
  pass_time(tab, 2s)
  redraw(tab)
  expect colors_in(tab, x, y, 10, 0, 2).all(color => color.r < color.g + 15)
}

test "a rock doesn't hide the red mark of the touchy snow that it stands in" {
  set_time_limit(10m)
  spot = vec2(128, 11)
  expect after_first_slides().danger_at(terrain.cell_under(spot)) is :touchy(_)

  tab = open_world()
  tab.click("Peek")
  wait(15s)
  redraw(tab)
  color = color_of(tab, spot)
  expect color.r > color.g + 60
}

test "peeking reddens every touchy cell, whatever its surface looks like" {
  set_time_limit(20m)
  winter = each(1, 2, 4)
  places = touchy_places(after_first_slides(winter))
  expect places.size > 1000

  tab = open_world(address: "/?winter={winter}&play=free")
  tab.click("Stomp")
  wait(13s)
  redraw(tab)
  plain = places.map(place => redness(tab, place))
  tab.click("Peek")
  pass_time(tab, 2s)
  redraw(tab)
  expect List
      .filled_by(places.size, k => redness(tab, places[k]) - plain[k])
      .count(rise => rise < 5)
    == 0
}

test "in a rescue, marks stop at the pit's reach, even after P" {
  set_time_limit(20m)
  (pit, twin) = (vec2(70, 36), after_first_slides())
  places = touchy_places(twin)
  distances = places.map(place => (twin.mountain.land.spot_at(place) - pit).length())
  expect distances.count(cells => 10 < cells < 20) > 20
  expect distances.count(cells => 26.3 < cells < 27) > 5

  // A pixel is up to a third of a cell from the place that it shows.
  (plain, marked) =
    (redness_after_keys(pit, [], places), redness_after_keys(pit, ["d", "p"], places))
  for k, cells in distances {
    if 10 < cells < 20 { expect marked[k] - plain[k] >= 5 }
    if cells > 26.3 { expect marked[k] == plain[k] }
  }
}
