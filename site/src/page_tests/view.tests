// Leading the yeti, and the view that keeps it showing.
import shading { vec2 }
import test_tabs { BoundingBox, BrowserTab, css, wait }
import ../game
import ./helpers {
  colors_in, crosshair_is_at, drag_left, hold_key, is_red, left_edge, open_world, pass_time,
  pixel_of, redraw, tap, tap_pixel, yeti_is_at,
}

with test_tabs

// This finds the yeti by its scarf, and measures the rest of it from there. `scale` is in pixels to
// a cell.
fn find_yeti(tab: BrowserTab, scale: F64) -> BoundingBox? {
  canvas = tab.bounding_box(css("canvas"))
  (across, down) = (scale * 2, scale / 2)
  for row in reverse 0..(canvas.height / down).to_int_clamped() {
    for column in 0..(canvas.width / across).to_int_clamped() {
      (x, y) = (F64(column) * across, F64(row) * down)
      if not is_red(tab.color_at(css("canvas"), x, y)) { continue }
      return BoundingBox { x: x - 3 * scale, y: y - 4 * scale, width: 6 * scale, height: 9 * scale }
    }
  }

  none
}

fn expect_whole_yeti(tab: BrowserTab) {
  redraw(tab)
  tab.set_gpu_drawing(false)
  canvas = tab.bounding_box(css("canvas"))
  yeti = find_yeti(tab, max(canvas.width / 191, canvas.height / 135))
    else panic("the yeti is nowhere in the window")
  expect 0 <= yeti.x <= canvas.width - yeti.width and 0 <= yeti.y <= canvas.height - yeti.height
  expect not yeti.overlaps(tab.bounding_box(css(".controls")))
}

// It may be too dark to find the scarf, but a new crosshair is at the yeti's feet.
fn find_feet(tab: BrowserTab) -> (F64, F64) {
  tab.press("t")
  wait(200ms)
  box = tab.bounding_box(css(".crosshair"))
  tab.press("t")
  (box.x + box.width / 2, box.y + box.height / 2)
}

test "the yeti walks to a tap, leaving footprints, and then follows an arrow key" {
  set_time_limit(20m)
  tab = open_world()
  redraw(tab)
  expect yeti_is_at(tab, vec2(14, 84)) and not yeti_is_at(tab, vec2(34, 84))

  tap(tab, vec2(34, 84))
  pass_time(tab, 4s)
  redraw(tab)
  expect yeti_is_at(tab, vec2(34, 84)) and not yeti_is_at(tab, vec2(14, 84))
  (x, y) = pixel_of(vec2(20, 84))
  expect colors_in(tab, x, y - 4, 12, 8, 2).count(color => 60 < color.r < 140) >= 3

  tab.key_down("left")
  pass_time(tab, 6s)
  tab.key_up("left")
  redraw(tab)
  expect yeti_is_at(tab, left_edge)
}

test "a winter begins with the whole yeti showing, on a phone that's on its side" {
  set_time_limit(10m)
  expect_whole_yeti(open_world(width: 844, height: 330))
}

test "a winter begins with the whole yeti showing, in a window of any shape" {
  set_time_limit(10m)
  (width, height) = each((320, 320), (480, 320), (320, 900), (2000, 320))
  tab = open_world(width: width, height: height)
  expect_whole_yeti(tab)
  tab.press("n")
  wait(400ms)
  expect_whole_yeti(tab)
}

test "a standing yeti is still in view once the window has turned tall and narrow" {
  set_time_limit(10m)
  tab = open_world()
  tap(tab, vec2(30, 78))
  wait(5s)
  tab.resize(390, 800)
  wait(1600ms)
  expect_whole_yeti(tab)
}

// The picture ends just under the first spot, and just beside the second.
test "wherever the yeti stands, it shows whole after each change of window" {
  set_time_limit(20m)
  tab = open_world()
  tap(tab, each(vec2(42, 108), vec2(3, 70)))
  wait(7s)
  for (width, height) in [(320, 320), (844, 330), (390, 600)] {
    tab.resize(width, height)
    wait(1600ms)
    expect_whole_yeti(tab)
  }
}

test "a view that's dragged away from a standing yeti stays there, even just after a change of window" {
  set_time_limit(10m)
  tab = open_world()
  tap(tab, vec2(14, 84))
  tab.resize(320, 480)
  redraw(tab)
  expect colors_in(tab, 50, 350, 0, 129, 1).any(is_red)
  tab.set_gpu_drawing(false)
  drag_left(tab)
  wait(4s)
  redraw(tab)
  expect not colors_in(tab, 50, 350, 0, 129, 1).any(is_red)
}

test "a yeti that walks along the foot of the mountain shows above the buttons, and follows a tap" {
  set_time_limit(20m)
  (width, height) = each((390, 800), (844, 330), (1146, 720))
  tab = open_world(address: "/?winter=1", width: width, height: height)
  tab.press("d")
  wait(20s)
  hold_key(tab, "down", 8s)
  hold_key(tab, "right", 10s)
  wait(800ms)
  (x, y) = find_feet(tab)
  scale = max(F64(width) / 191, F64(height) / 135)
  expect y + scale <= tab.bounding_box(css(".controls")).y and y >= 9 * scale
  expect 5 * scale <= x <= F64(width) - 5 * scale

  tap_pixel(tab, x - 10 * scale, y - 18 * scale)
  wait(7s)

  // A twin tells where the walk along the foot ended, and the usual window where the yeti is now.
  var twin = game.after_walking(1, :rescue, [vec2(14, 108)])
  twin.obey(:walk_to(vec2(188, 108)))
  _ = game.run(edit twin, 10)
  land = twin.mountain.land
  tab.resize(764, 480)
  tab.press("t")
  wait(200ms)
  expect crosshair_is_at(tab, land.spot_at(land.place_of(twin.yeti.spot) - vec2(10, 18)))
}
