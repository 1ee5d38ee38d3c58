// No pinch zooms the page. test/trackpad.py tries a trackpad's pinch too.
import test_tabs { BoundingBox, BrowserTab, becomes_true, css, wait }
import ./helpers { has_dialog, is_inside, open_world, rest_until, standing }

with test_tabs

// Two fingers land on either side of a point of the window, and slide until they're `to` apart.
// A test's browser forgets its zoom as they lift, so this looks at the page just before that.
fn pinch_keeps_page(tab: BrowserTab, x: F64, y: F64, from: F64, to: F64) -> Bool {
  (page, essentials) =
    (css(if has_dialog(tab) { "dialog" } else { "html" }), css(".controls, .standing"))
  (corner, before) = (tab.bounding_box(page), tab.bounding_boxes(essentials))
  (across, down) = (x - corner.x, y - corner.y)
  tab.finger_down(page, across - from / 2, down)
  tab.finger_down(page, across + from / 2, down, finger: 2)
  tab.finger_move(page, across - to / 2, down)
  tab.finger_move(page, across + to / 2, down, finger: 2)
  after = tab.bounding_boxes(essentials)
  tab.finger_up()
  tab.finger_up(finger: 2)
  after == before
}

// Does this move the last line of the panel up?
fn scrolls(tab: BrowserTab, last_line: Str, gesture: fn()) -> Bool {
  before = tab.bounding_box(css(last_line)).y
  gesture()
  tab.bounding_box(css(last_line)).y < before
}

test "spreading two fingers on a panel leaves the buttons, the hearts and the winter's number" {
  set_time_limit(10m)
  tab = open_world(address: "/?winter=13", width: 390, height: 664, has_touch_screen: true)
  tab.tap("Dig")
  panel = css(each(".pit ol", ".diary", ".controls", ".toast"))
  expect becomes_true(5s, () => tab.count(panel) > 0)
  box = tab.bounding_box(panel)
  expect pinch_keeps_page(tab, box.x + box.width / 2, box.y + box.height / 2, 50.0, 200.0)
  expect pinch_keeps_page(tab, 195.0, 500.0, 200.0, 50.0)
  expect standing(tab) is ["Winter 13", _, "3 hearts"]
  for shown in tab.bounding_boxes(css(".controls button, .standing")) {
    expect is_inside(shown, BoundingBox { x: 0.0, y: 0.0, width: 390.0, height: 664.0 })
  }
}

// This goes by points of the window, so it covers any panel that's added later.
test "no pinch zooms the page, wherever it lands and whatever is open" {
  set_time_limit(20m)
  tab = open_world(address: "/?winter=13", width: 390, height: 664, has_touch_screen: true)
  tab.tap("Dig")
  expect becomes_true(5s, () => tab.count(css(".toast")) > 0 and tab.count(css(".pit")) > 0)
  match each("no dialog", "Help", "the last dialog") {
    "Help" => tab.tap("Help")
    "the last dialog" => rest_until(tab, () => has_dialog(tab))
    else => {}
  }

  for y in 8..664 by 48 { expect pinch_keeps_page(tab, 195.0, F64(y), 50.0, 200.0) }
}

test "a long pit and Help scroll, by the wheel and by a finger" {
  set_time_limit(10m)
  (key, panel, last_line) =
    each(("d", css(".pit"), ".pit li:last-child"), ("?", css("dialog"), "dialog p:last-of-type"))
  tab = open_world(address: "/?winter=13", width: 390, height: 400, has_touch_screen: true)
  tab.press(key)
  wait(2s)
  expect scrolls(tab, last_line, () => tab.scroll_by(panel, 0.0, 10.0))
  expect scrolls(tab, last_line, () => {
    tab.finger_down(panel, 6.0, 110.0)
    tab.finger_move(panel, 6.0, 50.0)
    tab.finger_up()
  })
}
