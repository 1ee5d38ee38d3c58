// Carrying the cubs.
import shading { Vec2, vec2 }
import test_tabs { BrowserTab, css, wait }
import ./helpers {
  colors_in, cubs_seen, hint_of, is_heavier, is_scarf_of, open_world, pixel_of, redraw, tap,
  walk_via,
}

with test_tabs

// Whether each cub's scarf shows at the height of the yeti's head, with its blue face just above.
// The yeti is facing right.
fn riders_seen(tab: BrowserTab, winter: Int, spot: Vec2) -> List<Bool> {
  redraw(tab)
  tab.set_gpu_drawing(false)
  (x, y) = pixel_of(spot, winter: winter)
  var seen = List<Bool>()
  for k, (across, up) in [(-11, 26), (0, 36), (13, 28)] {
    has_scarf =
      colors_in(tab, x + across - 2, y - up - 3, 4, 6, 1).any(color => is_scarf_of(k, color))
    has_face =
      colors_in(tab, x + across - 1, y - up - 6, 3, 3, 1).any(color => color.b > color.r + 60)
    seen.push(has_scarf and has_face)
  }

  seen
}

test "a fetched cub is on the yeti's back, and no longer on its ridge, and adds to its stomp" {
  set_time_limit(10m)
  tab = open_world(address: "/?winter=1")
  walk_via(tab, 1, [vec2(33, 34), vec2(36, 62)])
  expect riders_seen(tab, 1, vec2(36, 62)) == [true, false, false]
  expect cubs_seen(tab) == [false, false, false] and is_heavier(tab)
  tab.click("Stomp")
  wait(2s)
  expect tab.has_text(css(".toasts"), "The frost of 3 Feb cracked a little, and nothing slid.")
}

test "two riders can both be seen, even at night" {
  set_time_limit(10m)
  tab = open_world(address: "/?winter=6&play=free")
  walk_via(tab, 6, [vec2(41, 34), vec2(78, 34), vec2(86, 14), vec2(82, 36), vec2(122, 70)])
  expect riders_seen(tab, 6, vec2(122, 70)) == [true, true, false]
  expect is_heavier(tab) and hint_of(tab).contains("1 stranded cub.")
  tab.click("Stomp")
  wait(2s)
  expect tab.has_text(css(".toasts"), "The frost of 30 Jan cracked a little, and nothing slid.")
}

test "three riders can all be seen" {
  set_time_limit(10m)
  tab = open_world()
  walk_via(tab, 1, [
    vec2(33, 34), vec2(66, 46), vec2(73, 14), vec2(70, 45), vec2(66, 76), vec2(130, 72),
    vec2(139, 33),
  ])
  expect riders_seen(tab, 1, vec2(139, 33)) == [true, true, true]
  expect hint_of(tab) == "The yeti is heavier. Now carry the cubs home to the cave."
}

test "the yeti can fetch all three cubs and bring them home" {
  set_time_limit(10m)
  tab = open_world()
  tab.resize(1528, 960)
  var from = vec2(14, 84)
  for stop in [
    vec2(33, 34), vec2(66, 46), vec2(73, 14), vec2(70, 45), vec2(66, 76), vec2(140, 72),
    vec2(139, 33), vec2(146, 62), vec2(180, 58), vec2(182, 42), vec2(177, 20),
  ] {
    tap(tab, stop, scale: 2)
    wait(220ms * (stop - from).length().to_int_clamped())
    from = stop
  }

  expect tab.has_text(css("dialog"), "the slope never caught you")
  tab.click("Next winter")
  wait(1s)
  expect tab.count(css("dialog")) == 0 and tab.has_text(css("header"), "Six weeks")
}
