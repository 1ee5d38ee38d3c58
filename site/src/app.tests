import test_tabs {
  BoundingBox, BrowserTab, TestColor, becomes_true, css, open_blank_tab, open_tab, role, wait,
}

import shading { Vec2, vec2 }
import ./draw/camera { Camera, Rect }
import ./draw/figure
import ./family { Family }
import ./game { Game, after_first_slides }
import ./mountain { Mountain }
import ./page/news
import ./rules/grid
import ./weather
import ./terrain { Terrain }

with test_tabs

fn open_world(
  address: Str = "/?winter=1&play=free",
  width: Int = 764,
  height: Int = 480,
  has_touch_screen: Bool = false,
) -> BrowserTab {
  tab = open_blank_tab()
  tab.add_gpu()
  if has_touch_screen { tab.add_touch_screen() }
  tab.resize(width, height)
  tab.set_frame_rate(5)
  tab.visit(address)
  wait_for_game(tab)
  tab
}

// A page that has just loaded takes a few frames to find its GPU and begin.
fn wait_for_game(tab: BrowserTab) { pass_time(tab, 600ms) }

// Drawing is slow without a real GPU, so it's only on for the frames that a test looks at.
fn redraw(tab: BrowserTab) {
  tab.set_gpu_drawing(true)
  wait(400ms)
}

fn pass_time(tab: BrowserTab, time: Duration) {
  tab.set_gpu_drawing(false)
  wait(time)
}

fn brightness(color: TestColor) -> Int { (color.r + color.g + color.b) / 3 }

test "a browser with no GPU is told so" {
  expect open_tab("/").is_visible("This page needs WebGPU.")
}

test "the sky is blue in the morning, and dark with an aurora at night" {
  set_time_limit(10m)
  tab = open_world()
  pass_time(tab, 14s)
  redraw(tab)
  morning = tab.color_at(css("canvas"), 300.0, 4.0)
  expect morning.b > 150 and morning.b > morning.r + 30

  pass_time(tab, 42s)
  redraw(tab)
  expect brightness(tab.color_at(css("canvas"), 700.0, 4.0)) < 70
  expect colors_in(tab, 100, 70, 0, 60, 5).any(color => color.g > color.r + 60)
}

// The colors at evenly spaced points of a rectangle.
fn colors_in(
  tab: BrowserTab,
  left: Int,
  top: Int,
  width: Int,
  height: Int,
  gap: Int,
) -> List<TestColor> {
  var colors = List<TestColor>()
  for y in top..=top + height by gap {
    for x in left..=left + width by gap { colors.push(tab.color_at(css("canvas"), F64(x), F64(y))) }
  }

  colors
}

test "the face is rock and snow, and the winter buries much of the rock" {
  set_time_limit(10m)
  tab = open_world()
  redraw(tab)
  early_rocks = colors_in(tab, 20, 240, 720, 0, 8).count(color => color.b < 130)
  pass_time(tab, 17s)
  redraw(tab)
  late = colors_in(tab, 20, 240, 720, 0, 8)
  expect 0 < late.count(color => color.b < 130) < early_rocks - 8
  expect late.count(color => brightness(color) > 215) > 15
  expect late.count(color => color.b > 160 and color.b > color.r + 50) > 8
}

// The usual window is 4 pixels to a cell, and its top is at -75 in the picture.
fn pixel_at(place: Vec2) -> Vec2 { (place + vec2(0, 75)) * 4 }

fn pixel_of(spot: Vec2, winter: Int = 1) -> (Int, Int) {
  pixel = pixel_at(Terrain(winter).place_of(spot))
  (pixel.x.to_int_clamped(), pixel.y.to_int_clamped())
}

fn tap_pixel(tab: BrowserTab, x: F64, y: F64) {
  tab.point_at(css("canvas"), x, y)
  tab.pointer_down()
  tab.pointer_up()
}

// The window is `scale` times the usual size.
fn tap(tab: BrowserTab, spot: Vec2, winter: Int = 1, scale: Int = 1) {
  (x, y) = pixel_of(spot, winter: winter)
  tap_pixel(tab, F64(x * scale), F64(y * scale))
}

fn color_of(tab: BrowserTab, spot: Vec2) -> TestColor {
  (x, y) = pixel_of(spot)
  tab.color_at(css("canvas"), F64(x), F64(y))
}

// Whether this is the scarf of the left cub, the middle one or the right one, which are yellow,
// green and purple.
fn is_scarf_of(cub: Int, color: TestColor) -> Bool {
  match cub {
    0 => color.g > color.b + 80 and color.r > color.g
    1 => color.g > color.r + 60 and color.g > color.b + 30
    else => color.b > color.g + 80 and color.r > color.g + 60
  }
}

fn is_red(color: TestColor) -> Bool { color.r > 170 and color.g < 110 and color.b < 110 }

// Where a yeti at (3, 84) is seen, since the view moves three cells to show all of it.
const left_edge = vec2(6, 84)

// This looks for its scarf.
fn yeti_is_at(tab: BrowserTab, spot: Vec2) -> Bool {
  (x, y) = pixel_of(spot)
  colors_in(tab, x, y - 24, 0, 10, 1).any(is_red)
}

test "the yeti walks to a tap, leaving footprints, and then follows an arrow key" {
  set_time_limit(20m)
  tab = open_world()
  redraw(tab)
  expect yeti_is_at(tab, vec2(14, 84)) and not yeti_is_at(tab, vec2(34, 84))

  tap(tab, vec2(34, 84))
  pass_time(tab, 4s)
  redraw(tab)
  expect yeti_is_at(tab, vec2(34, 84)) and not yeti_is_at(tab, vec2(14, 84))
  (x, y) = pixel_of(vec2(20, 84))
  expect colors_in(tab, x, y - 4, 12, 8, 2).count(color => 60 < color.r < 140) >= 3

  tab.key_down("left")
  pass_time(tab, 6s)
  tab.key_up("left")
  redraw(tab)
  expect yeti_is_at(tab, left_edge)
}

test "the game carries on after the GPU is lost" {
  set_time_limit(10m)
  tab = open_world()
  tap(tab, vec2(34, 84))
  pass_time(tab, 4s)
  tab.lose_gpu(missing_for: 1s)
  pass_time(tab, 4s)
  redraw(tab)
  expect yeti_is_at(tab, vec2(34, 84))
}

// How much the brightness varies near a spot.
fn roughness(tab: BrowserTab, spot: Vec2) -> Int {
  (x, y) = pixel_of(spot)
  levels = colors_in(tab, x - 9, y - 3, 18, 6, 3).map(brightness).sorted()
  levels[levels.size - 1] - levels[0]
}

// In this winter, the way from the ridge to the head of the middle gully crosses a touchy slab.
fn walk_onto_slab(tab: BrowserTab) {
  tap(tab, vec2(70, 28))
  pass_time(tab, 14s)
  tap(tab, vec2(92, 19))
}

test "a slide leaves a fan of rough debris on the smooth snow below" {
  set_time_limit(10m)
  tab = open_world()
  walk_onto_slab(tab)
  redraw(tab)
  expect roughness(tab, vec2(87, 76)) < 25
  pass_time(tab, 4s)
  expect tab.has_text(css(".toasts"), "Avalanche! The frost of 26 Jan let go")
  expect tab.has_text(css(".toasts"), "The yeti is swept away!")
  pass_time(tab, 11s)
  redraw(tab)
  expect roughness(tab, vec2(87, 76)) > 50
}

test "firs stand in the valley" {
  set_time_limit(10m)
  tab = open_world()
  tap(tab, vec2(14, 84))
  pass_time(tab, 6s)
  redraw(tab)
  expect colors_in(tab, 10, 465, 740, 0, 10).count(color => color.r + 8 < color.g < 120) > 8
}

test "the diary follows the winter, through a rest and on to a new one" {
  set_time_limit(10m)
  tab = open_world()
  expect tab.has_text(css("header"), "Six weeks of weather")
  tab.click("Rest")
  wait(1s)
  expect tab.texts(css(".diary strong")) == ["10 Feb: Calm"]
  expect tab.texts(css(".diary p small")) == ["Next: Snowstorm"]
  wait(6s)
  expect tab.texts(css(".diary strong")) == ["11 Feb: Snowstorm"]
  expect tab.count(css(".days [data-tip]")) == 42

  tab.press("n")
  wait(1s)
  expect tab.has_text(css(".diary strong"), "Jan")
}

test "a link gives its winter, whatever other parameters it has picked up" {
  set_time_limit(10m)
  tab = open_world(address: each("/?winter=7", "/?winter=7&from=mail", "/?last_winter=3&winter=7"))
  tab.click("Dig")
  wait(1s)
  skies = List.filled_by(41, k => tab.attribute(css(".days i:nth-child({k + 1})"), "class") else "")
  expect skies == weather.make_winter(7)[..41].map(day => "sky-{day.sky.name}")
}

test "the help opens from the keyboard, and closes" {
  tab = open_tab("/")
  tab.press("?")
  expect tab.has_text(css("dialog"), "rock is the safest footing")
  expect tab.has_text(css("dialog"), "Unmarked snow can break too")
  expect tab.has_text(css("dialog"), "each rider adds 3 cm to both")
  expect tab.has_text(
    css("dialog"),
    "move the crosshair with the arrow keys and press Enter. Escape",
  )
  tab.click("Got it")
  expect tab.count(css("dialog")) == 0
}

test "a pit lists every layer under the yeti from the top down, and leaves a hole" {
  set_time_limit(10m)
  var twin = Mountain(1)
  twin.weather_until(39)
  layers = twin.pack.columns[terrain.cell_under(vec2(14, 84))].layers.reversed()
  expect layers.size > 8

  tab = open_world()
  tab.press("d")
  wait(2s)
  expect tab.texts(css(".pit li")) == layers.map(
    layer => "{layer.grain.label} {weather.date(layer.day)} {(F64(layer.depth) / 10.0).to_fixed(1)} cm"
  )
  expect tab.texts(css(".pit h2"))
    == ["{(F64(layers.sum(layer => layer.depth)) / 10.0).to_fixed(1)} cm of snow"]
  expect tab.has_text(css(".pit p"), "Solid.")

  // The style sheet could turn the wall upside down.
  expect tab.bounding_box(css(".pit li:first-child")).y
    < tab.bounding_box(css(".pit li:last-child")).y

  tap(tab, vec2(34, 84))
  wait(2s)
  redraw(tab)
  (x, y) = pixel_of(vec2(14, 84))
  expect tab.count(css(".pit")) == 0
  expect colors_in(tab, x - 4, y, 8, 0, 4).all(color => color.r < 110)
}

// In winter 1, the yeti waits out the first slide, walks to a spot, and comes to rest there.
fn stand_at(tab: BrowserTab, spot: Vec2) {
  tap(tab, vec2(14, 84))
  wait(20s)
  tap(tab, spot)
  wait(20s)
}

fn dig_at(tab: BrowserTab, spot: Vec2) {
  stand_at(tab, spot)
  tab.click("Dig")
  wait(2s)
}

test "a pit's warning fits a phone, comes true, and changes once the slab has gone" {
  set_time_limit(10m)
  tab = open_world()
  dig_at(tab, vec2(70, 36))
  warning = "Danger! A stomp would crack the frost of 18 Jan nearby, and snow would slide, perhaps onto the yeti."
  expect tab.texts(css(".pit p")) == [warning]
  tab.resize(360, 740)
  tab.click("Hide layers")
  expect tab.bounding_box(css(".pit")).height < 120.0

  tab.click("Stomp")
  wait(3s)
  expect tab.has_text(css(".toasts"), "The frost of 18 Jan let go of 2,819 m³")
  expect tab.texts(css(".pit p")) is [now] and now != warning
}

test "an open pit's wall shows the frost that a stomp has crushed, and all else as it was" {
  set_time_limit(10m)
  tab = open_world()
  dig_at(tab, vec2(16, 56))
  before = tab.texts(css(".pit li"))
  tab.click("Stomp")
  wait(4s)
  expect tab.texts(css(".pit li")) != before
  expect tab.texts(css(".pit li"))
    == before.map(row => row.replace("Fragile frost 26 Jan", "Crushed frost 26 Jan"))
}

test "a stomp that only cracks a little snow is answered" {
  set_time_limit(10m)
  tab = open_world()
  dig_at(tab, vec2(22, 60))
  expect tab.has_text(css(".pit p"), "the frost of 26 Jan nearby, but nothing would slide")
  tab.click("Stomp")
  wait(2s)
  expect tab.has_text(css(".toasts"), "The frost of 26 Jan cracked a little, and nothing slid.")
}

test "peeking colors touchy snow red and doubtful snow amber, until it's turned off" {
  set_time_limit(10m)
  tab = open_world()
  (x, y) = pixel_of(vec2(88, 20))
  tab.click("Peek")
  wait(3s)
  redraw(tab)
  expect colors_in(tab, x, y, 10, 0, 2).any(color => color.r > color.g + 60)
  expect colors_in(tab, 170, 306, 8, 8, 2).any(color => color.g > color.b + 40)

  tab.click("Peek")
  pass_time(tab, 2s)
  redraw(tab)
  expect colors_in(tab, x, y, 10, 0, 2).all(color => color.r < color.g + 15)
}

test "a rock doesn't hide the red mark of the touchy snow that it stands in" {
  set_time_limit(10m)
  spot = vec2(128, 11)
  expect after_first_slides().danger_at(terrain.cell_under(spot)) is :touchy(_)

  tab = open_world()
  tab.click("Peek")
  wait(15s)
  redraw(tab)
  color = color_of(tab, spot)
  expect color.r > color.g + 60
}

// The places of the touchy cells above the firs, but for those behind a cub or the cave.
fn touchy_places(game: Game) -> List<Vec2> {
  land = game.mountain.land
  in_front =
    (game.family.cubs.map(cub => cub.spot) + [game.family.cave]).map(spot => land.place_of(spot))
  List
    .filled_by(grid.cell_count, cell => terrain.spot_of(cell))
    .filter(spot => spot == terrain.keep_inside(spot, margin: 3) and spot.y < 48)
    .filter(spot => game.danger_at(terrain.cell_under(spot)) is :touchy(_))
    .map(spot => land.place_of(spot))
    .filter(place => in_front.all(other => (other - place).length() > 11))
}

fn redness(tab: BrowserTab, place: Vec2) -> Int {
  pixel = pixel_at(place)
  color = tab.color_at(css("canvas"), F64(pixel.x), F64(pixel.y))
  color.r - color.g
}

test "peeking reddens every touchy cell, whatever its surface looks like" {
  set_time_limit(20m)
  winter = each(1, 2, 4)
  places = touchy_places(after_first_slides(winter))
  expect places.size > 1000

  tab = open_world(address: "/?winter={winter}&play=free")
  tab.click("Stomp")
  wait(13s)
  redraw(tab)
  plain = places.map(place => redness(tab, place))
  tab.click("Peek")
  pass_time(tab, 2s)
  redraw(tab)
  expect List
      .filled_by(places.size, k => redness(tab, places[k]) - plain[k])
      .count(rise => rise < 5)
    == 0
}

// Whether each cub's scarf shows on its ridge.
fn cubs_seen(tab: BrowserTab) -> List<Bool> {
  var seen = List<Bool>()
  for k, cub in Family(Terrain(1)).cubs {
    (x, y) = pixel_of(cub.spot)
    seen.push(colors_in(tab, x, y - 20, 0, 10, 1).any(color => is_scarf_of(k, color)))
  }

  seen
}

test "the cubs wait on the ridges in their scarves, and a fire burns in the cave" {
  set_time_limit(10m)
  tab = open_world()
  redraw(tab)
  expect cubs_seen(tab) == [true, true, true]

  (x, y) = pixel_of(Family(Terrain(1)).cave)
  expect colors_in(tab, x, y - 4, 0, 0, 1).all(color => color.r > 220 and color.b < 130)
}

test "a snowball flies, and cracks the slope that it hits" {
  set_time_limit(10m)
  tab = open_world()
  tab.click("Stomp")
  wait(12s)
  tab.click("Stomp")
  wait(1s)
  expect tab.has_text(css(".toasts"), "The snow holds.")

  tab.click("Throw")
  expect tab.is_visible(
    "Tap the slope that the snowball should hit. Or aim with the arrow keys: Enter throws, Escape cancels."
  )
  tap(tab, vec2(88, 20))
  wait(3s)
  expect tab.has_text(css(".toasts"), "Avalanche!")
  expect tab.has_text("Throw", "2")
}

test "a throw that's aimed while the yeti digs is made once the pit is open" {
  set_time_limit(10m)
  tab = open_world()
  stand_at(tab, vec2(14, 84))
  tab.click("Dig")
  wait(200ms)
  tab.click("Throw")
  tap(tab, vec2(150, 30))
  wait(400ms)
  expect tab.count(css(".pit")) == 0 and tab.has_text("Throw", "3")
  wait(1s)
  expect tab.count(css(".pit")) == 1 and tab.has_text("Throw", "2")
  expect becomes_true(
    6s,
    () => tab.has_text(css(".toasts"), "The frost of 10 Jan let go of 4,309 m³"),
  )
}

fn is_aiming(tab: BrowserTab) -> Bool { tab.attribute("Throw", "aria-pressed") == "true" }

test "a slide ends the aiming, and Throw is disabled until the yeti is free" {
  set_time_limit(10m)
  tab = open_world()
  stand_at(tab, vec2(62, 72))
  tab.click("Stomp")
  tab.click("Throw")
  expect is_aiming(tab)
  expect becomes_true(6s, () => tab.has_text(css(".toasts"), "The yeti is swept away!"))
  expect not is_aiming(tab) and tab.is_disabled("Throw")
  tab.press("t")
  expect not is_aiming(tab)

  // The disabled button had the focus, and mustn't take the keys with it.
  tab.press("p")
  wait(200ms)
  expect tab.attribute("Peek", "aria-pressed") == "true"

  expect becomes_true(15s, () => tab.is_enabled("Throw"))
  expect not is_aiming(tab) and tab.has_text("Throw", "3")
  tab.click("Throw")
  tap(tab, vec2(150, 30))
  wait(400ms)
  expect tab.has_text("Throw", "2")
}

test "the aiming ends when a waiting throw takes the last snowball" {
  set_time_limit(10m)
  tab = open_world()
  for _ in 0..3 {
    if tab.has_text("Throw", "1") { tab.click("Dig") }
    tab.click("Throw")
    tap(tab, vec2(40, 100))
    wait(200ms)
  }

  tab.click("Throw")
  expect is_aiming(tab)
  wait(2s)
  expect tab.has_text("Throw", "0") and not is_aiming(tab)
}

test "news isn't pushed off the page by the answers to the stomps that waited for it" {
  set_time_limit(10m)
  tab = open_world()
  stand_at(tab, vec2(30, 78))
  tab.click("Throw")
  tap(tab, vec2(130, 50))
  wait(1s)
  for _ in 0..3 {
    tab.click("Stomp")
    wait(800ms)
  }

  expect becomes_true(2s, () => tab.has_text(css(".toasts"), "Avalanche! The frost of 26 Jan"))
  wait(1s)
  expect tab.has_text(css(".toasts"), "Avalanche! The frost of 26 Jan")
  wait(2s)
  expect tab.count(css(".toasts > *", showing: "The snow holds.")) == 3
}

test "on a phone, the buttons fit and a pit's layers can be folded away" {
  set_time_limit(10m)
  tab = open_world()
  tab.resize(360, 740)
  tab.click("Dig")
  wait(9s)
  buttons = tab.bounding_box(css(".controls"))
  expect buttons.x >= 0.0 and buttons.x + buttons.width <= 360.0
  expect tab.is_visible(css(".pit ol"))
  tab.click("Hide layers")
  expect tab.bounding_box(css(".pit")).height < 120.0
}

// How many points have become at least `by` brighter, or darker if that's negative.
fn count_changed(before: [TestColor], after: [TestColor], by: Int) -> Int {
  changes = List.filled_by(before.size, k => after[k].r - before[k].r)
  changes.count(change => if by > 0 { change >= by } else { change <= by })
}

fn row_across_slab(tab: BrowserTab) -> List<TestColor> {
  (x, y) = pixel_of(vec2(88, 14))
  colors_in(tab, x - 30, y, 60, 0, 2)
}

test "a slide shows as a snowball, cracks, lumps and a cloud, and leaves a darker bed" {
  set_time_limit(40m)
  tab = open_world()
  tab.set_frame_rate(10)
  tab.click("Stomp")
  wait(5s)
  redraw(tab)
  slab = row_across_slab(tab)
  tab.click("Throw")
  tap(tab, vec2(88, 20))
  pass_time(tab, 300ms)
  redraw(tab)
  expect brightness(tab.color_at(css("canvas"), 215.0, 218.0)) > 246

  // Dark cracks cross the slab, and then bright lumps slide over its shaded side. The shadows
  // creep, so the cracks are compared with a picture from just before them.
  wait(500ms)
  uncracked = row_across_slab(tab)
  redraw(tab)
  expect count_changed(uncracked, row_across_slab(tab), -30) >= 3
  pass_time(tab, 1300ms)
  redraw(tab)
  expect count_changed(slab, row_across_slab(tab), 30) >= 4

  // The cloud hides the shaded wall of the gully, below the bed.
  pass_time(tab, 2s)
  redraw(tab)
  expect colors_in(tab, 322, 230, 8, 40, 4).count(color => color.r > 160) > 20
  expect count_changed(slab, row_across_slab(tab), -20) >= 25
}

test "flakes fall across the sky in a storm" {
  set_time_limit(10m)
  tab = open_world()
  tab.click("Rest")
  wait(25s)
  redraw(tab)
  expect colors_in(tab, 400, 20, 120, 30, 6).count(color => color.r > 165) >= 2
}

test "the yeti can fetch all three cubs and bring them home" {
  set_time_limit(10m)
  tab = open_world()
  tab.resize(1528, 960)
  var from = vec2(14, 84)
  for stop in [
    vec2(33, 34), vec2(66, 46), vec2(73, 14), vec2(70, 45), vec2(66, 76), vec2(140, 72),
    vec2(139, 33), vec2(146, 62), vec2(180, 58), vec2(182, 42), vec2(177, 20),
  ] {
    tap(tab, stop, scale: 2)
    wait(220ms * (stop - from).length().to_int_clamped())
    from = stop
  }

  expect tab.has_text(css("dialog"), "the slope never caught you")
  tab.click("Next winter")
  wait(1s)
  expect tab.count(css("dialog")) == 0 and tab.has_text(css("header"), "Six weeks")
}

// This finds the yeti by its scarf, and measures the rest of it from there. `scale` is in pixels to
// a cell.
fn find_yeti(tab: BrowserTab, scale: F64) -> BoundingBox? {
  canvas = tab.bounding_box(css("canvas"))
  (across, down) = (scale * 2, scale / 2)
  for row in reverse 0..(canvas.height / down).to_int_clamped() {
    for column in 0..(canvas.width / across).to_int_clamped() {
      (x, y) = (F64(column) * across, F64(row) * down)
      if not is_red(tab.color_at(css("canvas"), x, y)) { continue }
      return BoundingBox { x: x - 3 * scale, y: y - 4 * scale, width: 6 * scale, height: 9 * scale }
    }
  }

  none
}

fn expect_whole_yeti(tab: BrowserTab, zoom: F64 = 1) {
  redraw(tab)
  tab.set_gpu_drawing(false)
  canvas = tab.bounding_box(css("canvas"))
  yeti = find_yeti(tab, max(canvas.width / 191, canvas.height / 135) * zoom)
    else panic("the yeti is nowhere in the window")
  expect 0 <= yeti.x <= canvas.width - yeti.width and 0 <= yeti.y <= canvas.height - yeti.height
  expect not yeti.overlaps(tab.bounding_box(css(".controls")))
}

test "a winter begins with the whole yeti showing, on a phone that's on its side" {
  set_time_limit(10m)
  expect_whole_yeti(open_world(width: 844, height: 330))
}

test "a standing yeti is still in view once the window has turned tall and narrow" {
  set_time_limit(10m)
  tab = open_world()
  tap(tab, vec2(30, 78))
  wait(5s)
  tab.resize(390, 800)
  wait(1600ms)
  expect_whole_yeti(tab)
}

test "a winter begins with the whole yeti showing, in a window of any shape" {
  set_time_limit(10m)
  (width, height) = each((320, 320), (480, 320), (320, 900), (2000, 320))
  tab = open_world(width: width, height: height)
  expect_whole_yeti(tab)
  tab.press("n")
  wait(400ms)
  expect_whole_yeti(tab)
}

// The picture ends just under the first spot, and just beside the second.
test "wherever the yeti stands, it shows whole after each change of window" {
  set_time_limit(20m)
  tab = open_world()
  tap(tab, each(vec2(42, 108), vec2(3, 70)))
  wait(7s)
  for (width, height) in [(320, 320), (844, 330), (390, 600)] {
    tab.resize(width, height)
    wait(1600ms)
    expect_whole_yeti(tab)
  }
}

fn drag_left(tab: BrowserTab) {
  tab.point_at(css("canvas"), 300.0, 250.0)
  tab.pointer_down()
  tab.point_at(css("canvas"), 20.0, 250.0)
  tab.pointer_up()
}

test "a view that's dragged away from a standing yeti stays there, even just after a change of window" {
  set_time_limit(10m)
  tab = open_world()
  tap(tab, vec2(14, 84))
  tab.resize(320, 480)
  redraw(tab)
  expect colors_in(tab, 50, 350, 0, 129, 1).any(is_red)
  tab.set_gpu_drawing(false)
  drag_left(tab)
  wait(4s)
  redraw(tab)
  expect not colors_in(tab, 50, 350, 0, 129, 1).any(is_red)
}

fn hold_key(tab: BrowserTab, key: Str, time: Duration) {
  tab.key_down(key)
  wait(time)
  tab.key_up(key)
}

// It may be too dark to find the scarf, but a new crosshair is at the yeti's feet.
fn find_feet(tab: BrowserTab) -> (F64, F64) {
  tab.press("t")
  wait(200ms)
  box = tab.bounding_box(css(".crosshair"))
  tab.press("t")
  (box.x + box.width / 2, box.y + box.height / 2)
}

test "a yeti that walks along the foot of the mountain shows above the buttons, and follows a tap" {
  set_time_limit(20m)
  (width, height) = each((390, 800), (844, 330), (1146, 720))
  tab = open_world(address: "/?winter=1", width: width, height: height)
  tab.press("d")
  wait(20s)
  hold_key(tab, "down", 8s)
  hold_key(tab, "right", 10s)
  wait(800ms)
  (x, y) = find_feet(tab)
  scale = max(F64(width) / 191, F64(height) / 135)
  expect y + scale <= tab.bounding_box(css(".controls")).y and y >= 9 * scale
  expect 5 * scale <= x <= F64(width) - 5 * scale

  tap_pixel(tab, x - 10 * scale, y - 18 * scale)
  wait(7s)

  // A twin tells where the walk along the foot ended, and the usual window where the yeti is now.
  var twin = game.after_walking(1, :rescue, [vec2(14, 108)])
  twin.obey(:walk_to(vec2(188, 108)))
  _ = game.run(edit twin, 10)
  land = twin.mountain.land
  tab.resize(764, 480)
  tab.press("t")
  wait(200ms)
  expect crosshair_is_at(tab, land.spot_at(land.place_of(twin.yeti.spot) - vec2(10, 18)))
}

fn crosshair_is_at(tab: BrowserTab, spot: Vec2) -> Bool {
  (box, (x, y)) = (tab.bounding_box(css(".crosshair")), pixel_of(spot))
  (box.x + box.width / 2 - F64(x)).abs() < 3 and (box.y + box.height / 2 - F64(y)).abs() < 3
}

test "the arrow keys move a crosshair and not the yeti, and Enter throws at it" {
  set_time_limit(10m)
  tab = open_world()
  stand_at(tab, vec2(14, 84))
  tab.press("t")
  wait(200ms)
  expect crosshair_is_at(tab, vec2(14, 84))
  hold_key(tab, "right", 1s)
  expect crosshair_is_at(tab, vec2(61.75, 84))
  hold_key(tab, "up", 600ms)
  target = vec2(61.75, 67.35)
  expect crosshair_is_at(tab, target)
  tab.press("enter")
  expect not is_aiming(tab) and tab.count(css(".crosshair")) == 0

  var twin = game.after_walking(1, :free, [])
  _ = game.run(edit twin, 20)
  twin.obey(:throw_at(target))
  expect game.run(edit twin, 5).filter_map(news.headline) is [told]
    and told != "The snow holds."
    and becomes_true(5s, () => tab.has_text(css(".toasts"), told))
  expect tab.has_text("Throw", "2")

  // It's too dark to find the scarf, but a new crosshair shows where the yeti is.
  tab.press("t")
  wait(200ms)
  expect crosshair_is_at(tab, vec2(14, 84))
}

test "Escape or Throw again keeps the snowball, and gives the arrow keys back to the yeti" {
  set_time_limit(10m)
  tab = open_world()
  tap(tab, vec2(14, 84))
  tab.click("Throw")
  hold_key(tab, "right", 1s)

  // Escape in the help only closes that.
  tab.press("?")
  tab.press("escape")
  expect tab.count(css("dialog")) == 0 and is_aiming(tab)

  tab.hover("Peek")
  wait(1s)
  expect tab.is_visible(role(:tooltip))
  tab.press(each("escape", "t"))
  expect not is_aiming(tab) and tab.count(css(".crosshair")) == 0
  hold_key(tab, "left", 3s)
  expect tab.has_text("Throw", "3")
  tab.press("t")
  wait(200ms)
  expect crosshair_is_at(tab, left_edge)
}

test "an Enter that throws presses no button, however long it's held, and sets no yeti walking" {
  set_time_limit(10m)
  tab = open_world()
  tab.focus(each("Throw", "Dig"))
  tab.press("t")
  tab.key_down("right")
  wait(200ms)
  tab.key_down("enter")
  for _ in 0..9 {
    wait(200ms)
    tab.key_repeat("enter")
    expect not is_aiming(tab)
  }

  tab.key_up("enter")
  tab.key_up("right")
  expect tab.has_text("Throw", "2") and tab.count(css(".pit")) == 0

  // Otherwise Enter still presses a button, and holding it there doesn't throw.
  tab.focus("Throw")
  tab.key_down("enter")
  tab.key_repeat("enter")
  wait(200ms)
  expect tab.has_text("Throw", "2") and crosshair_is_at(tab, vec2(14, 84))
}

test "aiming stops a yeti that an arrow key was steering" {
  set_time_limit(10m)
  tab = open_world()
  tab.key_down("up")
  wait(1s)
  tab.press("t")
  tab.key_up("up")
  wait(200ms)
  stopped = tab.bounding_box(css(".crosshair"))
  wait(2s)
  tab.press("t")
  tab.press("t")
  wait(200ms)
  expect tab.bounding_box(css(".crosshair")) == stopped
}

test "the crosshair stays on the mountain, and crosses a quarter of it each second" {
  set_time_limit(10m)
  tab = open_world()
  tab.press("t")
  hold_key(tab, "up", 5s)
  hold_key(tab, "down", 3s)
  hold_key(tab, "left", 2s)
  hold_key(tab, "right", 3s)
  expect crosshair_is_at(tab, vec2(3, 3) + terrain.far_corner * 0.75)
}

fn crosshair_shows(tab: BrowserTab) -> Bool {
  (box, canvas) = (tab.bounding_box(css(".crosshair")), tab.bounding_box(css("canvas")))
  0 <= box.x <= canvas.width - box.width and 0 <= box.y <= canvas.height - box.height
}

test "the view follows the crosshair to every edge, and not a yeti that's still walking" {
  set_time_limit(10m)
  tab = open_world()
  tap(tab, vec2(188, 100))
  tab.resize(390, 400)
  tab.press("t")
  for key in ["right", "up", "left", "down"] {
    tab.key_down(key)
    for tick in 0..26 {
      if tick == 21 { tab.key_up(key) }
      wait(200ms)
      expect crosshair_shows(tab)
    }
  }
}

test "a new crosshair brings back a view that the last one took away, but not one that's dragged" {
  set_time_limit(10m)
  tab = open_world(width: 320, height: 480)
  tab.press("t")
  hold_key(tab, "right", 3s)
  tab.press("enter")
  wait(1s)
  tab.press("t")
  wait(200ms)
  expect crosshair_shows(tab)

  drag_left(tab)
  tab.press("t")
  tab.press("t")
  wait(1s)
  expect not crosshair_shows(tab)
  hold_key(tab, "up", 200ms)
  expect crosshair_shows(tab)
}

// ## A rescue

// The winter and what comes next, and then the hearts if there are any.
fn standing(tab: BrowserTab) -> List<Text> {
  var parts = tab.texts(css(".standing > :not(.hearts)"))
  if tab.count(css(".hearts")) > 0 {
    parts.push(tab.name_of(css(".hearts")))
    expect parts[2].starts_with("{tab.count(css(".hearts i:not(.lost)"))} heart")
  }

  parts
}

test "the page opens on a rescue, with hearts and a deadline, and Peek says why it's disabled" {
  set_time_limit(10m)
  tab = open_world(address: "/?winter=1")
  tab.press("p")
  wait(400ms)
  expect standing(tab) == ["Winter 1", "Next cub: sunrise on 10 Feb", "3 hearts"]
  tab.click("Dig")
  wait(400ms)
  expect standing(tab) == ["Winter 1", "Deadline: sunrise on 14 Feb", "3 hearts"]
  expect hint_of(tab).contains("Slides cost hearts")

  expect tab.is_disabled("Peek") and tab.attribute("Peek", "aria-pressed") == "false"
  tab.hover("Peek")
  wait(1s)
  expect tab.has_text(role(:tooltip), "There's no peeking in a rescue")
  tab.press("?")
  expect tab.has_text(css("dialog"), "each must be home before sunrise four days later")
  expect tab.has_text(css("dialog"), "within seven cells of the cave or of the trailhead")
}

test "a rescue's first cub is alone on the mountain" {
  set_time_limit(10m)
  tab = open_world(address: "/?winter=1")
  tab.click("Dig")
  redraw(tab)
  expect cubs_seen(tab) == [true, false, false]
}

test "New winter keeps the kind, Help changes it, and the address follows both" {
  set_time_limit(10m)
  tab = open_world(address: "/?winter=7&play=free")
  tab.click("New winter")
  wait(400ms)
  expect standing(tab) == ["Winter 8", "Free play"] and tab.address() == "/?winter=8&play=free"
  tab.reload()
  wait_for_game(tab)
  tab.click("Dig")
  wait(400ms)
  expect standing(tab) == ["Winter 8", "Free play"] and tab.is_enabled("Peek")
  expect hint_of(tab).contains("3 stranded cubs")

  tab.click("Help")
  tab.click("Restart as a rescue")
  wait(400ms)
  expect standing(tab) == ["Winter 8", "Next cub: sunrise on 10 Feb", "3 hearts"]
  expect tab.address() == "/?winter=8" and tab.count(css("dialog")) == 0
  tab.press("n")
  expect tab.address() == "/?winter=9"
  tab.click("Help")
  tab.click("Restart in free play")
  expect standing(tab) == ["Winter 9", "Free play"] and tab.address() == "/?winter=9&play=free"
}

test "the address gives a winter that was picked at random, and the one after the last" {
  tab = open_tab(each("/", "/?winter=-1&play=nonsense"))
  expect standing(tab) is [winter, _, "3 hearts"]
    and tab.address() == winter.replace("Winter ", "/?winter=")
  tab.visit("/?winter=999999999")
  tab.click("New winter")
  expect tab.address() == "/?winter=0"
}

fn has_dialog(tab: BrowserTab) -> Bool { tab.count(css("dialog")) > 0 }

test "a rescue is lost when the cub's time runs out, and closing the dialog goes on in free play" {
  set_time_limit(20m)
  tab = open_world(address: "/?winter=1")
  tab.click("Dig")
  wait(232s)
  tab.press("t")
  expect not has_dialog(tab) and is_aiming(tab)
  wait(3s)
  expect tab.texts(css("dialog h2, dialog p"))
    == ["The rescue is lost", "The cub's time ran out before it got home."]
  expect not is_aiming(tab) and tab.stored_keys(:local).is_empty()

  tab.press("escape")
  wait(400ms)
  expect not has_dialog(tab) and hint_of(tab).contains("3 stranded cubs")
  expect standing(tab) == ["Winter 1", "Free play"] and tab.address() == "/?winter=1&play=free"
  tab.click("New winter")
  expect standing(tab) is ["Winter 2", _, "3 hearts"] and tab.address() == "/?winter=2"
}

// Taps each cub and then the cave, as a twin of the page's game shows them, until a dialog opens.
// The view moves while a slide has the yeti behind the buttons, so it has a twin too.
fn play_blindly(tab: BrowserTab, edit twin: Game) {
  (land, box) = (twin.mountain.land, tab.bounding_box(css(".controls")))
  corner = vec2(F32(box.x), F32(box.y))
  buttons = Rect { top_left: corner, bottom_right: corner + vec2(F32(box.width), F32(box.height)) }
  var camera = Camera()
  camera.fit(vec2(764, 480), [buttons])
  for _ in 0..200 {
    cub = twin.family.cubs.first_where(cub => cub.plight == :stranded)
    pixel = camera.pixel_of(land.place_of(cub?.perch else twin.family.cave)).map(shading.floor)
    tap_pixel(tab, F64(pixel.x), F64(pixel.y))
    twin.obey(:walk_to(land.spot_at(camera.place_at(pixel / camera.window))))
    wait(1s)
    for _ in 0..5 {
      for _ in 0..12 { twin.step(1.0 / 60.0) }
      room = if twin.family.count(:riding) == 0 { figure.yeti_room } else { figure.laden_room }
      camera.follow_yeti(land.place_of(twin.yeti.spot), room, twin.yeti.pose != :standing, 0.2)
    }

    if has_dialog(tab) { return }
  }
}

fn lose_winter_2(tab: BrowserTab) -> Game {
  var twin = Game(2, :rescue)
  twin.obey(:halt)
  play_blindly(tab, edit twin)
  expect tab.texts(css("dialog h2, dialog p"))
    == ["The rescue is lost", "The yeti was swept away for the third time, and has no hearts left."]
  expect standing(tab) == ["Winter 2", "Rescue lost", "0 hearts"]
  twin
}

test "after the third tumble, Try again begins the same winter afresh" {
  set_time_limit(20m)
  tab = open_world(address: "/?winter=2")
  _ = lose_winter_2(tab)
  tab.click("Try again")
  expect not has_dialog(tab)
  wait(600ms)
  expect standing(tab) == ["Winter 2", "Next cub: sunrise on 10 Feb", "3 hearts"]
}

test "after the third tumble, Stay and play has Peek and three cubs, who save no best" {
  set_time_limit(20m)
  tab = open_world(address: "/?winter=2")
  var twin = lose_winter_2(tab)
  tab.click("Stay and play")
  twin.play_freely()
  tab.click("Peek")
  wait(1s)
  _ = game.run(edit twin, 1)
  expect tab.attribute("Peek", "aria-pressed") == "true" and tab.has_text(css(".diary"), "10 Feb")
  expect hint_of(tab).contains("3 stranded cubs")

  tab.click("Peek")
  play_blindly(tab, edit twin)
  expect tab.texts(css("dialog h2")) == ["Everyone is home"] and tab.stored_keys(:local).is_empty()
  tab.click("Next winter")
  expect tab.address() == "/?winter=3"
}

// In this winter, the straight way to each cub and on to the cave bears them both.
fn fetch_in_winter_13(tab: BrowserTab, cub: Int) {
  family = Family(Terrain(13))
  tap(tab, family.cubs[cub].spot, winter: 13)
  expect becomes_true(30s, () => hint_of(tab).contains("Now carry"))
  tap(tab, family.cave, winter: 13)
  expect becomes_true(30s, () => not hint_of(tab).contains("Now carry"))
}

test "Rest while the weather piles up wakes the yeti with the first cub, and not a day later" {
  set_time_limit(10m)
  tab = open_world(address: "/?winter=1")
  wait(1400ms)
  tab.click("Rest")
  wait(10s)
  expect tab.has_text(css(".diary strong"), "10 Feb")
  expect standing(tab) == ["Winter 1", "Deadline: sunrise on 14 Feb", "3 hearts"]
  tab.click("Rest")
  wait(10s)
  expect tab.has_text(css(".diary strong"), "11 Feb")
}

test "once a cub is home, one Rest brings the next one's sunrise" {
  set_time_limit(20m)
  tab = open_world(address: "/?winter=13")
  fetch_in_winter_13(tab, 0)
  expect standing(tab) == ["Winter 13", "Next cub: sunrise on 14 Feb", "3 hearts"]
  expect hint_of(tab).contains("Rest until the next one comes")
  tab.click("Rest")
  wait(10s)
  expect tab.has_text(css(".diary strong"), "13 Feb")
  wait(1s)
  expect tab.has_text(css(".diary strong"), "14 Feb") and tab.count(css(".days [data-tip]")) == 45
  expect standing(tab) == ["Winter 13", "Deadline: sunrise on 18 Feb", "3 hearts"]
}

fn win_winter_13(tab: BrowserTab) {
  for cub in [0, 2, 1] {
    if cub != 0 {
      tab.click("Rest")
      wait(12s)
    }

    fetch_in_winter_13(tab, cub)
  }
}

// The cubs are out for about 12.4, 4.9 and 7.6 hours.
const winter_13_win = "Everyone is home, with 3 hearts left. The cubs were out for 24 hours."
const winter_13_best = "The best for winter 13 is 3 hearts and 24 hours."

test "a win gives its hearts and hours in one dialog only, and is a new best only once" {
  set_time_limit(20m)
  tab = open_world(address: "/?winter=13")
  win_winter_13(tab)
  expect tab.texts(css("dialog h2, dialog p"))
    == ["The rescue is won", winter_13_win, "A new best! {winter_13_best}"]
  tab.click("Stay and play")
  wait(1s)
  expect not has_dialog(tab) and hint_of(tab).contains("the mountain is yours")
  expect tab.stored(:local, "bests") == `{"wins":[[13,{"hearts":3,"hours":24}]]}`

  tab.visit("/?winter=13")
  wait_for_game(tab)
  win_winter_13(tab)
  expect tab.texts(css("dialog p")) == [winter_13_win, winter_13_best]
  tab.click("Next winter")
  expect not has_dialog(tab) and standing(tab) is ["Winter 14", _, "3 hearts"]
}

test "a win is measured against its own winter's best, and needs no bests that can be read" {
  set_time_limit(20m)
  is_new = "A new best! {winter_13_best}"
  (saved, said) = each(
    (`{"wins":[[13,{"hearts":2,"hours":9}],[14,{"hearts":3,"hours":9}]]}`, is_new),
    (`{"wins":[[13,{"hearts":3,"hours":23}]]}`, "The best for winter 13 is 3 hearts and 23 hours."),
    (`{"wins":[[13,{"hearts":99,"hours":-1}]]}`, is_new),
    ("nonsense", is_new),
  )
  tab = open_world(address: "/?winter=13")
  tab.store(:local, "bests", saved)
  tab.reload()
  wait_for_game(tab)
  win_winter_13(tab)
  expect tab.texts(css("dialog p")) == [winter_13_win, said]
}

test "a win that can't be saved is still a win, with no best and no complaint" {
  set_time_limit(20m)
  tab = open_world(address: "/?winter=13")
  tab.set_storage_full(true)
  win_winter_13(tab)
  expect tab.texts(css("dialog p")) == [winter_13_win] and tab.count(role(:alert)) == 0
}

test "a loss gives the winter's best too, and leaves it as it was" {
  set_time_limit(20m)
  tab = open_world(address: "/?winter=5")
  tab.store(:local, "bests", `{"wins":[[5,{"hearts":1,"hours":200}]]}`)
  rest_until(tab, () => has_dialog(tab))
  expect tab.texts(css("dialog p")).last() == "The best for winter 5 is 1 heart and 200 hours."
  expect tab.stored(:local, "bests") == `{"wins":[[5,{"hearts":1,"hours":200}]]}`
}

test "aiming shows a snowball's reach in a rescue, where a far throw falls short, and not in free play" {
  set_time_limit(10m)
  (address, is_limited, told) = each(
    ("/?winter=1", true, "The snow holds."),
    ("/?winter=1&play=free", false, "Avalanche! The frost of 10 Jan let go of 4,309 m³ of snow."),
  )
  tab = open_world(address: address)
  tap(tab, vec2(14, 84))
  wait(19s)
  redraw(tab)
  (near, far) = (vec2(49.5, 70), vec2(53.5, 68.5))
  (inside, outside) = (brightness(color_of(tab, near)), brightness(color_of(tab, far)))
  tab.click("Throw")
  redraw(tab)
  expect (brightness(color_of(tab, near)) - inside).abs() < 10
  expect (outside - brightness(color_of(tab, far)) > 20) == is_limited

  tap(tab, vec2(150, 30))
  pass_time(tab, 4s)
  expect tab.has_text(css(".toasts"), told) and tab.count(css(".toast")) == 1
  expect tab.has_text("Throw", "2")
}

// The shadows creep, so two pictures are compared only if they're taken at the same moment.
fn redness_after_keys(spot: Vec2, keys: [Str], places: [Vec2]) -> List<Int> {
  tab = open_world(address: "/?winter=1")
  tap(tab, spot)
  wait(14s)
  for key in keys { tab.press(key) }
  wait(3s)
  redraw(tab)
  seen = places.map(place => redness(tab, place))
  tab.close()
  seen
}

test "in a rescue, marks stop at the pit's reach, even after P" {
  set_time_limit(20m)
  (pit, twin) = (vec2(70, 36), after_first_slides())
  places = touchy_places(twin)
  distances = places.map(place => (twin.mountain.land.spot_at(place) - pit).length())
  expect distances.count(cells => 10 < cells < 20) > 20
  expect distances.count(cells => 26.3 < cells < 27) > 5

  // A pixel is up to a third of a cell from the place that it shows.
  (plain, marked) =
    (redness_after_keys(pit, [], places), redness_after_keys(pit, ["d", "p"], places))
  for k, cells in distances {
    if 10 < cells < 20 { expect marked[k] - plain[k] >= 5 }
    if cells > 26.3 { expect marked[k] == plain[k] }
  }
}

test "on a phone, a pit highlights the frost that its verdict names, and that stomp costs a heart" {
  set_time_limit(10m)
  tab = open_world(address: "/?winter=1")
  stand_at(tab, vec2(62, 72))
  tab.resize(390, 800)
  tab.click("Dig")
  wait(2s)
  expect tab.has_text(css(".pit p"), "the frost of 3 Jan")
  frosts = tab.texts(css(".pit .grain-frost"))
  expect frosts is [upper, lower] and upper.contains("10 Jan") and lower.contains(" 3 Jan")
  expect tab.texts(css(".pit .named")) == frosts[1..]
  (pit, row) = (tab.bounding_box(css(".pit")), tab.bounding_box(css(".pit .named")))
  expect row.y + row.height <= pit.y + pit.height

  tab.click("Stomp")
  expect becomes_true(6s, () => tab.has_text(css(".toasts"), "The yeti is swept away!"))
  expect standing(tab) is [_, _, "2 hearts"]
}

test "on a phone, the snow's answer and the pit's verdict can be read at once" {
  set_time_limit(10m)
  tab = open_world(address: "/?winter=1")
  stand_at(tab, vec2(30, 78))
  tab.resize(390, 800)
  tab.click("Dig")
  wait(2s)
  tab.click("Stomp")
  wait(1s)
  expect tab.has_text(css(".toast"), "The snow holds.") and tab.has_text(css(".pit p"), "Solid.")
  expect not tab.bounding_box(css(".toast")).overlaps(tab.bounding_box(css(".pit p")))
}

// These are on both sides of each width and height at which the layout changes.
const window_widths = [320, 760, 761, 1200, 1201]
const window_heights = [320, 420, 421, 540, 541, 900]

fn is_inside(box: BoundingBox, outer: BoundingBox) -> Bool {
  outer.x <= box.x <= outer.x + outer.width - box.width
    and outer.y <= box.y <= outer.y + outer.height - box.height
}

// The first pit has a long verdict, and the second has its panel on the left.
test "in any window, three pieces of news leave the verdict, the standing and the buttons clear" {
  set_time_limit(20m)
  tab = open_world(address: "/?winter=1")
  spot = each(vec2(70, 36), vec2(150, 95))
  dig_at(tab, spot)
  for _ in 0..3 {
    tab.click("Throw")
    tap(tab, vec2(66, 105))
  }

  expect becomes_true(5s, () => tab.count(css(".toast")) == 3)
  for width in window_widths {
    for height in window_heights {
      tab.resize(width, height)
      (window, pit) = (tab.bounding_box(css("canvas")), tab.bounding_box(css(".pit")))
      (verdict, status) = (tab.bounding_box(css(".pit p")), tab.bounding_box(css(".standing")))
      expect is_inside(verdict, pit) and is_inside(pit, window) and is_inside(status, window)
      expect not status.overlaps(pit) and not status.overlaps(tab.bounding_box(css(".diary")))

      // The very longest verdict takes another line.
      longest = BoundingBox { ..verdict, height: verdict.height + 17.0 }
      expect tab.count(css(".toast")) == 3
      for toast in tab.bounding_boxes(css(".toast")) {
        expect is_inside(toast, window) and not toast.overlaps(longest)
        expect not toast.overlaps(status) and not toast.overlaps(tab.bounding_box(css(".controls")))
      }
    }
  }
}

test "the longest winter's number and the deadline fit the narrowest window" {
  set_time_limit(10m)
  tab = open_world(address: "/?winter=999999999", width: 320, height: each(320, 700))
  tab.press("s")
  wait(400ms)
  (status, diary) = (tab.bounding_box(css(".standing")), tab.bounding_box(css(".diary")))
  expect status.height < 25.0 and is_inside(status, tab.bounding_box(css("canvas")))
  expect not tab.bounding_box(css("header p")).overlaps(diary)
}

fn arrows(tab: BrowserTab) -> List<Text> {
  ["cub in yellow", "cub in green", "cub in purple", "cave"]
    .filter(name => tab.count(role(:img, "Arrow to the {name}")) == 1)
    .map(name => Text(name))
}

test "on a phone, an arrow points right to the cave while a cub rides, until the cave shows" {
  set_time_limit(10m)
  tab = open_world(address: "/?winter=1")
  tap(tab, vec2(33, 34))
  tab.resize(390, 800)
  wait(2s)
  expect arrows(tab).is_empty()
  expect becomes_true(15s, () => hint_of(tab).contains("Now carry"))
  wait(2s)
  expect arrows(tab) == ["cave"] and tab.bounding_box(css(".arrow")).x > 350.0
  expect tab.attribute(css(".arrow i"), "style") == "rotate: 0rad;"

  for _ in 0..3 { drag_left(tab) }
  wait(400ms)
  expect arrows(tab).is_empty()
}

test "in free play, an arrow points to each cub that's off the screen or behind the pit's panel" {
  set_time_limit(10m)
  tab = open_world()
  expect arrows(tab).is_empty()
  tab.click("Dig")
  wait(9s)
  expect arrows(tab) == ["cub in purple"]
  expect not tab.bounding_box(css(".arrow")).overlaps(tab.bounding_box(css(".pit")))

  // Even the most crowded window has room for them.
  tab.resize(320, 320)
  for _ in 0..3 {
    tab.click("Stomp")
    wait(800ms)
  }

  expect arrows(tab) == ["cub in yellow", "cub in green", "cub in purple"]
  for arrow in tab.bounding_boxes(css(".arrow")) {
    expect is_inside(arrow, tab.bounding_box(css("canvas")))
    expect not tab.bounding_boxes(css(".standing, .pit p, .controls, .toast"))
      .any(box => box.overlaps(arrow))
  }
}

test "Help opens at its beginning with its buttons showing, even where it's too long to fit" {
  tab = open_tab("/")
  tab.resize(320, each(320, 800))
  tab.press("?")
  wait(1s)
  help = tab.bounding_box(css("dialog"))
  expect is_inside(tab.bounding_box(css("dialog h2")), help)
  expect is_inside(tab.bounding_box("Restart in free play"), help)
}

test "an arrow key that's let go behind the dialog doesn't steer the next try" {
  set_time_limit(20m)
  tab = open_world(address: "/?winter=1")
  for _ in 0..4 {
    tab.press("r")
    wait(6s)
  }

  tab.key_down("left")
  expect becomes_true(61s, () => has_dialog(tab))
  tab.key_up("left")
  tab.click("Try again")
  wait(1s)
  expect hint_of(tab).contains("Six weeks")
}

// ## Carrying the cubs

// Waits at the trailhead for twenty seconds, and then walks to each stop in a straight line. A twin
// of the page's game tells when the yeti gets there.
fn walk_via(tab: BrowserTab, winter: Int, stops: [Vec2]) {
  var twin = game.after_walking(winter, :free, [])
  tap(tab, vec2(14, 84), winter: winter)
  wait(20s)
  for stop in stops {
    pixel = pixel_at(twin.mountain.land.place_of(stop))
    tap_pixel(tab, F64(pixel.x), F64(pixel.y))
    twin.obey(:walk_to(stop))
    while twin.yeti.goal is not none {
      _ = game.run(edit twin, 1)
      wait(1s)
    }
  }
}

// Whether each cub's scarf shows at the height of the yeti's head, with its blue face just above.
// The yeti is facing right.
fn riders_seen(tab: BrowserTab, winter: Int, spot: Vec2) -> List<Bool> {
  redraw(tab)
  tab.set_gpu_drawing(false)
  (x, y) = pixel_of(spot, winter: winter)
  var seen = List<Bool>()
  for k, (across, up) in [(-11, 26), (0, 36), (13, 28)] {
    has_scarf =
      colors_in(tab, x + across - 2, y - up - 3, 4, 6, 1).any(color => is_scarf_of(k, color))
    has_face =
      colors_in(tab, x + across - 1, y - up - 6, 3, 3, 1).any(color => color.b > color.r + 60)
    seen.push(has_scarf and has_face)
  }

  seen
}

fn is_heavier(tab: BrowserTab) -> Bool { hint_of(tab).contains("The yeti is heavier") }

test "a fetched cub is on the yeti's back, and no longer on its ridge, and adds to its stomp" {
  set_time_limit(10m)
  tab = open_world(address: "/?winter=1")
  walk_via(tab, 1, [vec2(33, 34), vec2(36, 62)])
  expect riders_seen(tab, 1, vec2(36, 62)) == [true, false, false]
  expect cubs_seen(tab) == [false, false, false] and is_heavier(tab)
  tab.click("Stomp")
  wait(2s)
  expect tab.has_text(css(".toasts"), "The frost of 3 Feb cracked a little, and nothing slid.")
}

test "two riders can both be seen, even at night" {
  set_time_limit(10m)
  tab = open_world(address: "/?winter=6&play=free")
  walk_via(tab, 6, [vec2(41, 34), vec2(78, 34), vec2(86, 14), vec2(82, 36), vec2(122, 70)])
  expect riders_seen(tab, 6, vec2(122, 70)) == [true, true, false]
  expect is_heavier(tab) and hint_of(tab).contains("1 stranded cub.")
  tab.click("Stomp")
  wait(2s)
  expect tab.has_text(css(".toasts"), "The frost of 30 Jan cracked a little, and nothing slid.")
}

test "three riders can all be seen" {
  set_time_limit(10m)
  tab = open_world()
  walk_via(tab, 1, [
    vec2(33, 34), vec2(66, 46), vec2(73, 14), vec2(70, 45), vec2(66, 76), vec2(130, 72),
    vec2(139, 33),
  ])
  expect riders_seen(tab, 1, vec2(139, 33)) == [true, true, true]
  expect hint_of(tab) == "The yeti is heavier. Now carry the cubs home to the cave."
}

test "the hint says that the yeti is heavier from when a cub climbs on until a slide drops it" {
  set_time_limit(10m)
  tab = open_world(address: "/?winter=6")
  walk_via(tab, 6, [vec2(34, 47)])
  expect not is_heavier(tab)
  tap(tab, vec2(41, 34), winter: 6)
  wait(4s)
  expect is_heavier(tab)
  tap(tab, vec2(14, 84), winter: 6)
  expect becomes_true(6s, () => tab.has_text(css(".toasts"), "The yeti is swept away!"))
  expect not is_heavier(tab) and hint_of(tab).contains("fetch the cub")
  expect standing(tab) is [_, _, "2 hearts"]
}

test "the hint of a rider stays while aiming, and fits the narrowest window" {
  set_time_limit(10m)
  tab = open_world(address: each("/?winter=1", "/?winter=1&play=free"))
  walk_via(tab, 1, [vec2(33, 34)])
  for height in [320, 700] {
    tab.resize(320, height)
    for _ in 0..2 {
      tab.press("t")
      expect is_heavier(tab) and hint_of(tab).contains("Enter throws") == is_aiming(tab)
      expect not tab.bounding_box(css("header p")).overlaps(tab.bounding_box(css(".diary")))
    }
  }
}

// ## Pinching

// Two fingers land on either side of a point of the window, and slide until they're `to` apart.
// A test's browser forgets its zoom as they lift, so this looks at the page just before that.
fn pinch_keeps_page(tab: BrowserTab, x: F64, y: F64, from: F64, to: F64) -> Bool {
  (page, essentials) =
    (css(if has_dialog(tab) { "dialog" } else { "html" }), css(".controls, .standing"))
  (corner, before) = (tab.bounding_box(page), tab.bounding_boxes(essentials))
  (across, down) = (x - corner.x, y - corner.y)
  tab.finger_down(page, across - from / 2, down)
  tab.finger_down(page, across + from / 2, down, finger: 2)
  tab.finger_move(page, across - to / 2, down)
  tab.finger_move(page, across + to / 2, down, finger: 2)
  after = tab.bounding_boxes(essentials)
  tab.finger_up()
  tab.finger_up(finger: 2)
  after == before
}

test "spreading two fingers on a panel leaves the buttons, the hearts and the winter's number" {
  set_time_limit(10m)
  tab = open_world(address: "/?winter=13", width: 390, height: 664, has_touch_screen: true)
  tab.tap("Dig")
  panel = css(each(".pit ol", ".diary", ".controls", ".toast"))
  expect becomes_true(5s, () => tab.count(panel) > 0)
  box = tab.bounding_box(panel)
  expect pinch_keeps_page(tab, box.x + box.width / 2, box.y + box.height / 2, 50.0, 200.0)
  expect pinch_keeps_page(tab, 195.0, 500.0, 200.0, 50.0)
  expect standing(tab) is ["Winter 13", _, "3 hearts"]
  for shown in tab.bounding_boxes(css(".controls button, .standing")) {
    expect is_inside(shown, BoundingBox { x: 0.0, y: 0.0, width: 390.0, height: 664.0 })
  }
}

// This goes by points of the window, so it covers any panel that's added later.
test "no pinch zooms the page, wherever it lands and whatever is open" {
  set_time_limit(20m)
  tab = open_world(address: "/?winter=13", width: 390, height: 664, has_touch_screen: true)
  tab.tap("Dig")
  expect becomes_true(5s, () => tab.count(css(".toast")) > 0 and tab.count(css(".pit")) > 0)
  match each("no dialog", "Help", "the last dialog") {
    "Help" => tab.tap("Help")
    "the last dialog" => rest_until(tab, () => has_dialog(tab))
    else => {}
  }

  for y in 8..664 by 48 { expect pinch_keeps_page(tab, 195.0, F64(y), 50.0, 200.0) }
}

// Does this move the last line of the panel up?
fn scrolls(tab: BrowserTab, last_line: Str, gesture: fn()) -> Bool {
  before = tab.bounding_box(css(last_line)).y
  gesture()
  tab.bounding_box(css(last_line)).y < before
}

test "a long pit and Help scroll, by the wheel and by a finger" {
  set_time_limit(10m)
  (key, panel, last_line) =
    each(("d", css(".pit"), ".pit li:last-child"), ("?", css("dialog"), "dialog p:last-of-type"))
  tab = open_world(address: "/?winter=13", width: 390, height: 400, has_touch_screen: true)
  tab.press(key)
  wait(2s)
  expect scrolls(tab, last_line, () => tab.scroll_by(panel, 0.0, 10.0))
  expect scrolls(tab, last_line, () => {
    tab.finger_down(panel, 6.0, 110.0)
    tab.finger_move(panel, 6.0, 50.0)
    tab.finger_up()
  })
}

// ## The hint, the tips and the ways that a winter ends

fn hint_of(tab: BrowserTab) -> Text { tab.texts(css("header p")).join("") }

// The hint that shows between two presses of T.
fn hint_while_aiming(tab: BrowserTab) -> Text {
  tab.press("t")
  words = hint_of(tab)
  tab.press("t")
  words
}

test "a rescue's hint tells of the ring while aiming, and of the cave once a cub rides" {
  set_time_limit(10m)
  tab = open_world(address: "/?winter=13")
  expect hint_while_aiming(tab)
    == "Tap a slope within the ring, or aim with the arrow keys: Enter throws, Escape cancels."
  tap(tab, vec2(48, 34), winter: 13)
  wait(14s)
  expect hint_of(tab)
    == "The yeti is heavier. Now carry the cub home in time. No slide can catch the yeti by the cave."
  expect hint_while_aiming(tab)
    == "The yeti is heavier. Tap within the ring, or use the arrow keys: Enter throws, Escape cancels."
}

test "in free play, the hint counts the cubs until all are home, and then snowballs never run out" {
  set_time_limit(20m)
  (left, middle, cave) = (vec2(48, 34), vec2(89, 14), vec2(169, 18))
  tab = open_world(address: "/?winter=13&play=free")
  tap(tab, vec2(14, 84), winter: 13)
  wait(20s)
  tap(tab, left, winter: 13)
  wait(15s)
  expect hint_of(tab)
    == "The yeti is heavier. Lead it to the cave, or to 2 stranded cubs. Dig before you cross a gully."

  // The right cub climbs on along the way.
  tap(tab, cave, winter: 13)
  wait(25s)
  expect hint_of(tab)
    == "Tap the snow to lead the yeti to 1 stranded cub. Dig before you cross a gully."
  tap(tab, middle, winter: 13)
  wait(15s)
  expect hint_of(tab) == "The yeti is heavier. Now carry the cub home to the cave."
  expect hint_while_aiming(tab)
    == "The yeti is heavier. Tap a slope, or use the arrow keys: Enter throws, Escape cancels."

  // A slide drops this cub, which climbs on again on the second way to the cave.
  tap(tab, cave, winter: 13)
  wait(25s)
  tap(tab, middle, winter: 13)
  wait(15s)
  tap(tab, cave, winter: 13)
  expect becomes_true(30s, () => has_dialog(tab))
  expect tab.texts(css("dialog h2, dialog p"))
    == ["Everyone is home", "It only took 1 tumble down the mountain."]

  // In the usual window, the buttons cover this spot.
  tab.click("Stay and play")
  tab.resize(1528, 960)
  for _ in 0..5 {
    tab.click("Throw")
    tap(tab, vec2(60, 105), winter: 13, scale: 2)
    wait(400ms)
    expect not has_dialog(tab) and not is_aiming(tab) and tab.has_text("Throw", "3")
  }
}

// Presses Rest about once a day, until this is so.
fn rest_until(tab: BrowserTab, is_done: fn() -> Bool) {
  while not is_done() {
    tab.press("r")
    _ = becomes_true(6s, is_done)
  }
}

fn rest_until_spring(tab: BrowserTab) {
  rest_until(
    tab,
    () => tab.has_text(css(".toasts"), "Spring has come and gone, and a new winter begins."),
  )
}

test "after 28 February, free play goes on to the next winter" {
  set_time_limit(20m)
  tab = open_world(address: "/?winter=1&play=free")
  rest_until(tab, () => tab.has_text(css(".diary strong"), "28 Feb"))
  expect standing(tab) == ["Winter 1", "Free play"]
  rest_until_spring(tab)
  expect standing(tab) == ["Winter 2", "Free play"] and tab.address() == "/?winter=2&play=free"
}

test "a rescue that's lost with a cub riding goes on with three stranded, and spring brings a rescue" {
  set_time_limit(20m)
  tab = open_world(address: "/?winter=1")
  tap(tab, vec2(33, 34))
  wait(14s)
  tap(tab, vec2(14, 84))
  wait(14s)
  rest_until(tab, () => has_dialog(tab))
  expect hint_of(tab) == "The yeti is heavier. Now carry the cub home to the cave."
  tab.click("Stay and play")
  wait(400ms)
  expect hint_of(tab)
    == "Tap the snow to lead the yeti to 3 stranded cubs. Dig before you cross a gully."
  rest_until_spring(tab)
  expect standing(tab) is ["Winter 2", _, "3 hearts"] and tab.address() == "/?winter=2"
}

test "the tips of Rest and Throw are those of the kind of play" {
  (address, rest, throw) = each(
    (
      "/?winter=1",
      "Wait for the next sunrise, or with no cub out, for the next cub.",
      "Hit a slope up to 40 cells away with a snowball, as hard as a stomp with no rider. There are three a day.",
    ),
    (
      "/?winter=1&play=free",
      "Wait for the next sunrise.",
      "Hit a slope with a snowball, as hard as a stomp with no rider. There are three a day.",
    ),
  )
  tab = open_tab(address)
  expect tab.attribute("Rest", "data-tip") == rest and tab.attribute("Throw", "data-tip") == throw
}

test "on a touch screen, a tap beside a rescue's last dialog goes on in free play" {
  set_time_limit(20m)
  tab = open_world(address: "/?winter=13", width: 390, height: 664, has_touch_screen: true)
  tab.tap("Dig")
  rest_until(tab, () => has_dialog(tab))
  expect tab.has_text(css("dialog"), "The cub's time ran out") and tab.address() == "/?winter=13"
  wait(1s)
  box = tab.bounding_box(css("dialog"))
  expect box.y + box.height < 560.0
  tab.finger_down(css("dialog"), 195.0 - box.x, 560.0 - box.y)
  tab.finger_up()
  wait(400ms)
  expect not has_dialog(tab) and tab.address() == "/?winter=13&play=free"
}

// The third cub's time runs out a few strides from the cave, and the yeti walks on.
test "a last cub that gets home too late brings no second dialog" {
  set_time_limit(20m)
  tab = open_world(address: "/?winter=13")
  for cub in [0, 2] {
    fetch_in_winter_13(tab, cub)
    tab.click("Rest")
    wait(12s)
  }

  tap(tab, vec2(89, 14), winter: 13)
  expect becomes_true(30s, () => is_heavier(tab))
  tap(tab, vec2(150, 17), winter: 13)
  wait(12s)
  rest_until(tab, () => tab.has_text(css(".diary strong"), "21 Feb"))
  wait(59s)
  tap(tab, vec2(169, 18), winter: 13)
  wait(4s)
  expect tab.texts(css("dialog h2")) == ["The rescue is lost"]
  expect hint_of(tab) == "The cubs are safe, and the mountain is yours."
  tab.click("Stay and play")
  wait(1s)
  expect not has_dialog(tab)
}
