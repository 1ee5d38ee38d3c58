// How the panels fit a small window, and the arrows to what's out of sight.
import shading { vec2 }
import test_tabs { BrowserTab, becomes_true, css, open_tab, role, wait }
import ./helpers { drag_left, hint_of, is_inside, open_world, tap }

with test_tabs

fn arrows(tab: BrowserTab) -> List<Text> {
  ["cub in yellow", "cub in green", "cub in purple", "cave"]
    .filter(name => tab.count(role(:img, "Arrow to the {name}")) == 1)
    .map(name => Text(name))
}

test "on a phone, the buttons fit and a pit's layers can be folded away" {
  set_time_limit(10m)
  tab = open_world()
  tab.resize(360, 740)
  tab.click("Dig")
  wait(9s)
  buttons = tab.bounding_box(css(".controls"))
  expect buttons.x >= 0.0 and buttons.x + buttons.width <= 360.0
  expect tab.is_visible(css(".pit ol"))
  tab.click("Hide layers")
  expect tab.bounding_box(css(".pit")).height < 120.0
}

test "the longest winter's number and the deadline fit the narrowest window" {
  set_time_limit(10m)
  tab = open_world(address: "/?winter=999999999", width: 320, height: each(320, 700))
  tab.press("s")
  wait(400ms)
  (status, diary) = (tab.bounding_box(css(".standing")), tab.bounding_box(css(".diary")))
  expect status.height < 25.0 and is_inside(status, tab.bounding_box(css("canvas")))
  expect not tab.bounding_box(css("header p")).overlaps(diary)
}

test "Help opens at its beginning with its buttons showing, even where it's too long to fit" {
  tab = open_tab("/")
  tab.resize(320, each(320, 800))
  tab.press("?")
  wait(1s)
  help = tab.bounding_box(css("dialog"))
  expect is_inside(tab.bounding_box(css("dialog h2")), help)
  expect is_inside(tab.bounding_box("Restart in free play"), help)
}

test "on a phone, an arrow points right to the cave while a cub rides, until the cave shows" {
  set_time_limit(10m)
  tab = open_world(address: "/?winter=1")
  tap(tab, vec2(33, 34))
  tab.resize(390, 800)
  wait(2s)
  expect arrows(tab).is_empty()
  expect becomes_true(15s, () => hint_of(tab).contains("Now carry"))
  wait(2s)
  expect arrows(tab) == ["cave"] and tab.bounding_box(css(".arrow")).x > 350.0
  expect tab.attribute(css(".arrow i"), "style") == "rotate: 0rad;"

  for _ in 0..3 { drag_left(tab) }
  wait(400ms)
  expect arrows(tab).is_empty()
}

test "in free play, an arrow points to each cub that's off the screen or behind the pit's panel" {
  set_time_limit(10m)
  tab = open_world()
  expect arrows(tab).is_empty()
  tab.click("Dig")
  wait(9s)
  expect arrows(tab) == ["cub in purple"]
  expect not tab.bounding_box(css(".arrow")).overlaps(tab.bounding_box(css(".pit")))

  // Even the most crowded window has room for them.
  tab.resize(320, 320)
  for _ in 0..3 {
    tab.click("Stomp")
    wait(800ms)
  }

  expect arrows(tab) == ["cub in yellow", "cub in green", "cub in purple"]
  for arrow in tab.bounding_boxes(css(".arrow")) {
    expect is_inside(arrow, tab.bounding_box(css("canvas")))
    expect not tab.bounding_boxes(css(".standing, .pit p, .controls, .toast"))
      .any(box => box.overlaps(arrow))
  }
}
