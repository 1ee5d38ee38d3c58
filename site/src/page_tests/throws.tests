// Throwing snowballs, and aiming them by a tap or by the keys.
import shading { vec2 }
import test_tabs { BrowserTab, becomes_true, css, role, wait }
import ../game
import ../page/news
import ../terrain
import ./helpers {
  brightness, color_of, crosshair_is_at, drag_left, hold_key, is_aiming, left_edge, open_world,
  pass_time, redraw, stand_at, tap,
}

with test_tabs

fn crosshair_shows(tab: BrowserTab) -> Bool {
  (box, canvas) = (tab.bounding_box(css(".crosshair")), tab.bounding_box(css("canvas")))
  0 <= box.x <= canvas.width - box.width and 0 <= box.y <= canvas.height - box.height
}

test "a snowball flies, and cracks the slope that it hits" {
  set_time_limit(10m)
  tab = open_world()
  tab.click("Stomp")
  wait(12s)
  tab.click("Stomp")
  wait(1s)
  expect tab.has_text(css(".toasts"), "The snow holds.")

  tab.click("Throw")
  expect tab.is_visible(
    "Tap the slope that the snowball should hit. Or aim with the arrow keys: Enter throws, Escape cancels."
  )
  tap(tab, vec2(88, 20))
  wait(3s)
  expect tab.has_text(css(".toasts"), "Avalanche!")
  expect tab.has_text("Throw", "2")
}

test "a throw that's aimed while the yeti digs is made once the pit is open" {
  set_time_limit(10m)
  tab = open_world()
  stand_at(tab, vec2(14, 84))
  tab.click("Dig")
  wait(200ms)
  tab.click("Throw")
  tap(tab, vec2(150, 30))
  wait(400ms)
  expect tab.count(css(".pit")) == 0 and tab.has_text("Throw", "3")
  wait(1s)
  expect tab.count(css(".pit")) == 1 and tab.has_text("Throw", "2")
  expect becomes_true(
    6s,
    () => tab.has_text(css(".toasts"), "The frost of 10 Jan let go of 4,309 m³"),
  )
}

test "aiming shows a snowball's reach in a rescue, where a far throw falls short, and not in free play" {
  set_time_limit(10m)
  (address, is_limited, told) = each(
    ("/?winter=1", true, "The snow holds."),
    ("/?winter=1&play=free", false, "Avalanche! The frost of 10 Jan let go of 4,309 m³ of snow."),
  )
  tab = open_world(address: address)
  tap(tab, vec2(14, 84))
  wait(19s)
  redraw(tab)
  (near, far) = (vec2(49.5, 70), vec2(53.5, 68.5))
  (inside, outside) = (brightness(color_of(tab, near)), brightness(color_of(tab, far)))
  tab.click("Throw")
  redraw(tab)
  expect (brightness(color_of(tab, near)) - inside).abs() < 10
  expect (outside - brightness(color_of(tab, far)) > 20) == is_limited

  tap(tab, vec2(150, 30))
  pass_time(tab, 4s)
  expect tab.has_text(css(".toasts"), told) and tab.count(css(".toast")) == 1
  expect tab.has_text("Throw", "2")
}

test "a slide ends the aiming, and Throw is disabled until the yeti is free" {
  set_time_limit(10m)
  tab = open_world()
  stand_at(tab, vec2(62, 72))
  tab.click("Stomp")
  tab.click("Throw")
  expect is_aiming(tab)
  expect becomes_true(6s, () => tab.has_text(css(".toasts"), "The yeti is swept away!"))
  expect not is_aiming(tab) and tab.is_disabled("Throw")
  tab.press("t")
  expect not is_aiming(tab)

  // The disabled button had the focus, and mustn't take the keys with it.
  tab.press("p")
  wait(200ms)
  expect tab.attribute("Peek", "aria-pressed") == "true"

  expect becomes_true(15s, () => tab.is_enabled("Throw"))
  expect not is_aiming(tab) and tab.has_text("Throw", "3")
  tab.click("Throw")
  tap(tab, vec2(150, 30))
  wait(400ms)
  expect tab.has_text("Throw", "2")
}

test "the aiming ends when a waiting throw takes the last snowball" {
  set_time_limit(10m)
  tab = open_world()
  for _ in 0..3 {
    if tab.has_text("Throw", "1") { tab.click("Dig") }
    tab.click("Throw")
    tap(tab, vec2(40, 100))
    wait(200ms)
  }

  tab.click("Throw")
  expect is_aiming(tab)
  wait(2s)
  expect tab.has_text("Throw", "0") and not is_aiming(tab)
}

test "the arrow keys move a crosshair and not the yeti, and Enter throws at it" {
  set_time_limit(10m)
  tab = open_world()
  stand_at(tab, vec2(14, 84))
  tab.press("t")
  wait(200ms)
  expect crosshair_is_at(tab, vec2(14, 84))
  hold_key(tab, "right", 1s)
  expect crosshair_is_at(tab, vec2(61.75, 84))
  hold_key(tab, "up", 600ms)
  target = vec2(61.75, 67.35)
  expect crosshair_is_at(tab, target)
  tab.press("enter")
  expect not is_aiming(tab) and tab.count(css(".crosshair")) == 0

  var twin = game.after_walking(1, :free, [])
  _ = game.run(edit twin, 20)
  twin.obey(:throw_at(target))
  expect game.run(edit twin, 5).filter_map(news.headline) is [told]
    and told != "The snow holds."
    and becomes_true(5s, () => tab.has_text(css(".toasts"), told))
  expect tab.has_text("Throw", "2")

  // It's too dark to find the scarf, but a new crosshair shows where the yeti is.
  tab.press("t")
  wait(200ms)
  expect crosshair_is_at(tab, vec2(14, 84))
}

test "Escape or Throw again keeps the snowball, and gives the arrow keys back to the yeti" {
  set_time_limit(10m)
  tab = open_world()
  tap(tab, vec2(14, 84))
  tab.click("Throw")
  hold_key(tab, "right", 1s)

  // Escape in the help only closes that.
  tab.press("?")
  tab.press("escape")
  expect tab.count(css("dialog")) == 0 and is_aiming(tab)

  tab.hover("Peek")
  wait(1s)
  expect tab.is_visible(role(:tooltip))
  tab.press(each("escape", "t"))
  expect not is_aiming(tab) and tab.count(css(".crosshair")) == 0
  hold_key(tab, "left", 3s)
  expect tab.has_text("Throw", "3")
  tab.press("t")
  wait(200ms)
  expect crosshair_is_at(tab, left_edge)
}

test "an Enter that throws presses no button, however long it's held, and sets no yeti walking" {
  set_time_limit(10m)
  tab = open_world()
  tab.focus(each("Throw", "Dig"))
  tab.press("t")
  tab.key_down("right")
  wait(200ms)
  tab.key_down("enter")
  for _ in 0..9 {
    wait(200ms)
    tab.key_repeat("enter")
    expect not is_aiming(tab)
  }

  tab.key_up("enter")
  tab.key_up("right")
  expect tab.has_text("Throw", "2") and tab.count(css(".pit")) == 0

  // Otherwise Enter still presses a button, and holding it there doesn't throw.
  tab.focus("Throw")
  tab.key_down("enter")
  tab.key_repeat("enter")
  wait(200ms)
  expect tab.has_text("Throw", "2") and crosshair_is_at(tab, vec2(14, 84))
}

test "aiming stops a yeti that an arrow key was steering" {
  set_time_limit(10m)
  tab = open_world()
  tab.key_down("up")
  wait(1s)
  tab.press("t")
  tab.key_up("up")
  wait(200ms)
  stopped = tab.bounding_box(css(".crosshair"))
  wait(2s)
  tab.press("t")
  tab.press("t")
  wait(200ms)
  expect tab.bounding_box(css(".crosshair")) == stopped
}

test "the crosshair stays on the mountain, and crosses a quarter of it each second" {
  set_time_limit(10m)
  tab = open_world()
  tab.press("t")
  hold_key(tab, "up", 5s)
  hold_key(tab, "down", 3s)
  hold_key(tab, "left", 2s)
  hold_key(tab, "right", 3s)
  expect crosshair_is_at(tab, vec2(3, 3) + terrain.far_corner * 0.75)
}

test "the view follows the crosshair to every edge, and not a yeti that's still walking" {
  set_time_limit(10m)
  tab = open_world()
  tap(tab, vec2(188, 100))
  tab.resize(390, 400)
  tab.press("t")
  for key in ["right", "up", "left", "down"] {
    tab.key_down(key)
    for tick in 0..26 {
      if tick == 21 { tab.key_up(key) }
      wait(200ms)
      expect crosshair_shows(tab)
    }
  }
}

test "a new crosshair brings back a view that the last one took away, but not one that's dragged" {
  set_time_limit(10m)
  tab = open_world(width: 320, height: 480)
  tab.press("t")
  hold_key(tab, "right", 3s)
  tab.press("enter")
  wait(1s)
  tab.press("t")
  wait(200ms)
  expect crosshair_shows(tab)

  drag_left(tab)
  tab.press("t")
  tab.press("t")
  wait(1s)
  expect not crosshair_shows(tab)
  hold_key(tab, "up", 200ms)
  expect crosshair_shows(tab)
}
