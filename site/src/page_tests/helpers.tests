// The helpers that the page's tests share. One that serves a single subject is in that file.
import shading { Vec2, vec2 }
import test_tabs { BoundingBox, BrowserTab, TestColor, becomes_true, css, open_blank_tab, wait }
import ../family { Family }
import ../game
import ../terrain { Terrain }

// ## Opening the page, and passing time

pub fn open_world(
  address: Str = "/?winter=1&play=free",
  width: Int = 764,
  height: Int = 480,
  has_touch_screen: Bool = false,
) -> BrowserTab {
  tab = open_blank_tab()
  tab.add_gpu()
  if has_touch_screen { tab.add_touch_screen() }
  tab.resize(width, height)
  tab.set_frame_rate(5)
  tab.visit(address)
  wait_for_game(tab)
  tab
}

// A page that has just loaded takes a few frames to find its GPU and begin.
pub fn wait_for_game(tab: BrowserTab) { pass_time(tab, 600ms) }

// Drawing is slow without a real GPU, so it's only on for the frames that a test looks at.
pub fn redraw(tab: BrowserTab) {
  tab.set_gpu_drawing(true)
  wait(400ms)
}

pub fn pass_time(tab: BrowserTab, time: Duration) {
  tab.set_gpu_drawing(false)
  wait(time)
}

// ## From the mountain to the window

// The usual window is 4 pixels to a cell, and its top is at -75 in the picture.
pub fn pixel_at(place: Vec2) -> Vec2 { (place + vec2(0, 75)) * 4 }

pub fn pixel_of(spot: Vec2, winter: Int = 1) -> (Int, Int) {
  pixel = pixel_at(Terrain(winter).place_of(spot))
  (pixel.x.to_int_clamped(), pixel.y.to_int_clamped())
}

// Where a yeti at (3, 84) is seen, since the view moves three cells to show all of it.
pub const left_edge = vec2(6, 84)

pub fn is_inside(box: BoundingBox, outer: BoundingBox) -> Bool {
  outer.x <= box.x <= outer.x + outer.width - box.width
    and outer.y <= box.y <= outer.y + outer.height - box.height
}

// ## Playing

pub fn tap_pixel(tab: BrowserTab, x: F64, y: F64) {
  tab.point_at(css("canvas"), x, y)
  tab.pointer_down()
  tab.pointer_up()
}

// The window is `scale` times the usual size.
pub fn tap(tab: BrowserTab, spot: Vec2, winter: Int = 1, scale: Int = 1) {
  (x, y) = pixel_of(spot, winter: winter)
  tap_pixel(tab, F64(x * scale), F64(y * scale))
}

pub fn hold_key(tab: BrowserTab, key: Str, time: Duration) {
  tab.key_down(key)
  wait(time)
  tab.key_up(key)
}

pub fn drag_left(tab: BrowserTab) {
  tab.point_at(css("canvas"), 300.0, 250.0)
  tab.pointer_down()
  tab.point_at(css("canvas"), 20.0, 250.0)
  tab.pointer_up()
}

// In winter 1, the yeti waits out the first slide, walks to a spot, and comes to rest there.
pub fn stand_at(tab: BrowserTab, spot: Vec2) {
  tap(tab, vec2(14, 84))
  wait(20s)
  tap(tab, spot)
  wait(20s)
}

pub fn dig_at(tab: BrowserTab, spot: Vec2) {
  stand_at(tab, spot)
  tab.click("Dig")
  wait(2s)
}

// Waits at the trailhead for twenty seconds, and then walks to each stop in a straight line. A twin
// of the page's game tells when the yeti gets there.
pub fn walk_via(tab: BrowserTab, winter: Int, stops: [Vec2]) {
  var twin = game.after_walking(winter, :free, [])
  tap(tab, vec2(14, 84), winter: winter)
  wait(20s)
  for stop in stops {
    pixel = pixel_at(twin.mountain.land.place_of(stop))
    tap_pixel(tab, F64(pixel.x), F64(pixel.y))
    twin.obey(:walk_to(stop))
    while twin.yeti.goal is not none {
      _ = game.run(edit twin, 1)
      wait(1s)
    }
  }
}

// Walks straight to a cub and on to the cave. In winters 13 and 2054, the snow bears them both.
pub fn fetch_cub(tab: BrowserTab, cub: Int, winter: Int) {
  family = Family(Terrain(winter))
  tap(tab, family.cubs[cub].spot, winter: winter)
  expect becomes_true(30s, () => hint_of(tab).contains("Now carry"))
  tap(tab, family.cave, winter: winter)
  expect becomes_true(30s, () => not hint_of(tab).contains("Now carry"))
}

// Presses Rest about once a day, until this is so.
pub fn rest_until(tab: BrowserTab, is_done: fn() -> Bool) {
  while not is_done() {
    tab.press("r")
    _ = becomes_true(6s, is_done)
  }
}

// ## Reading the panels

pub fn hint_of(tab: BrowserTab) -> Text { tab.texts(css("header p")).join("") }

pub fn is_heavier(tab: BrowserTab) -> Bool { hint_of(tab).contains("The yeti is heavier") }

// The winter and what comes next, and then the hearts if there are any.
pub fn standing(tab: BrowserTab) -> List<Text> {
  var parts = tab.texts(css(".standing > :not(.hearts)"))
  if tab.count(css(".hearts")) > 0 {
    parts.push(tab.name_of(css(".hearts")))
    expect parts[2].starts_with("{tab.count(css(".hearts i:not(.lost)"))} heart")
  }

  parts
}

pub fn has_dialog(tab: BrowserTab) -> Bool { tab.count(css("dialog")) > 0 }

pub fn is_aiming(tab: BrowserTab) -> Bool { tab.attribute("Throw", "aria-pressed") == "true" }

pub fn crosshair_is_at(tab: BrowserTab, spot: Vec2) -> Bool {
  (box, (x, y)) = (tab.bounding_box(css(".crosshair")), pixel_of(spot))
  (box.x + box.width / 2 - F64(x)).abs() < 3 and (box.y + box.height / 2 - F64(y)).abs() < 3
}

// ## Reading the picture

pub fn color_of(tab: BrowserTab, spot: Vec2) -> TestColor {
  (x, y) = pixel_of(spot)
  tab.color_at(css("canvas"), F64(x), F64(y))
}

// The colors at evenly spaced points of a rectangle.
pub fn colors_in(
  tab: BrowserTab,
  left: Int,
  top: Int,
  width: Int,
  height: Int,
  gap: Int,
) -> List<TestColor> {
  var colors = List<TestColor>()
  for y in top..=top + height by gap {
    for x in left..=left + width by gap { colors.push(tab.color_at(css("canvas"), F64(x), F64(y))) }
  }

  colors
}

pub fn brightness(color: TestColor) -> Int { (color.r + color.g + color.b) / 3 }

pub fn is_red(color: TestColor) -> Bool { color.r > 170 and color.g < 110 and color.b < 110 }

// Whether this is the scarf of the left cub, the middle one or the right one, which are yellow,
// green and purple.
pub fn is_scarf_of(cub: Int, color: TestColor) -> Bool {
  match cub {
    0 => color.g > color.b + 80 and color.r > color.g
    1 => color.g > color.r + 60 and color.g > color.b + 30
    else => color.b > color.g + 80 and color.r > color.g + 60
  }
}

// This looks for its scarf.
pub fn yeti_is_at(tab: BrowserTab, spot: Vec2) -> Bool {
  (x, y) = pixel_of(spot)
  colors_in(tab, x, y - 24, 0, 10, 1).any(is_red)
}

// Whether each cub's scarf shows on its ridge.
pub fn cubs_seen(tab: BrowserTab) -> List<Bool> {
  var seen = List<Bool>()
  for k, cub in Family(Terrain(1)).cubs {
    (x, y) = pixel_of(cub.spot)
    seen.push(colors_in(tab, x, y - 20, 0, 10, 1).any(color => is_scarf_of(k, color)))
  }

  seen
}
