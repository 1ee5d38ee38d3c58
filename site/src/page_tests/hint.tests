// The hint under the title, as a game goes on.
import shading { vec2 }
import test_tabs { BrowserTab, becomes_true, css, wait }
import ./helpers { has_dialog, hint_of, is_aiming, is_heavier, open_world, standing, tap, walk_via }

with test_tabs

// The hint that shows between two presses of T.
fn hint_while_aiming(tab: BrowserTab) -> Text {
  tab.press("t")
  words = hint_of(tab)
  tab.press("t")
  words
}

test "a rescue's hint tells of the ring while aiming, and of the cave once a cub rides" {
  set_time_limit(10m)
  tab = open_world(address: "/?winter=13")
  expect hint_while_aiming(tab)
    == "Tap a slope within the ring, or aim with the arrow keys: Enter throws, Escape cancels."
  tap(tab, vec2(48, 34), winter: 13)
  wait(14s)
  expect hint_of(tab)
    == "The yeti is heavier. Now carry the cub home in time. No slide can catch the yeti by the cave."
  expect hint_while_aiming(tab)
    == "The yeti is heavier. Tap within the ring, or use the arrow keys: Enter throws, Escape cancels."
}

test "in free play, the hint counts the cubs until all are home, and then snowballs never run out" {
  set_time_limit(20m)
  (left, middle, cave) = (vec2(48, 34), vec2(89, 14), vec2(169, 18))
  tab = open_world(address: "/?winter=13&play=free")
  tap(tab, vec2(14, 84), winter: 13)
  wait(20s)
  tap(tab, left, winter: 13)
  wait(15s)
  expect hint_of(tab)
    == "The yeti is heavier. Lead it to the cave, or to 2 stranded cubs. Dig before you cross a gully."

  // The right cub climbs on along the way.
  tap(tab, cave, winter: 13)
  wait(25s)
  expect hint_of(tab)
    == "Tap the snow to lead the yeti to 1 stranded cub. Dig before you cross a gully."
  tap(tab, middle, winter: 13)
  wait(15s)
  expect hint_of(tab) == "The yeti is heavier. Now carry the cub home to the cave."
  expect hint_while_aiming(tab)
    == "The yeti is heavier. Tap a slope, or use the arrow keys: Enter throws, Escape cancels."

  // A slide drops this cub, which climbs on again on the second way to the cave.
  tap(tab, cave, winter: 13)
  wait(25s)
  tap(tab, middle, winter: 13)
  wait(15s)
  tap(tab, cave, winter: 13)
  expect becomes_true(30s, () => has_dialog(tab))
  expect tab.texts(css("dialog h2, dialog p"))
    == ["Everyone is home", "It only took 1 tumble down the mountain."]

  // In the usual window, the buttons cover this spot.
  tab.click("Stay and play")
  tab.resize(1528, 960)
  for _ in 0..5 {
    tab.click("Throw")
    tap(tab, vec2(60, 105), winter: 13, scale: 2)
    wait(400ms)
    expect not has_dialog(tab) and not is_aiming(tab) and tab.has_text("Throw", "3")
  }
}

test "the hint says that the yeti is heavier from when a cub climbs on until a slide drops it" {
  set_time_limit(10m)
  tab = open_world(address: "/?winter=6")
  walk_via(tab, 6, [vec2(34, 47)])
  expect not is_heavier(tab)
  tap(tab, vec2(41, 34), winter: 6)
  wait(4s)
  expect is_heavier(tab)
  tap(tab, vec2(14, 84), winter: 6)
  expect becomes_true(6s, () => tab.has_text(css(".toasts"), "The yeti is swept away!"))
  expect not is_heavier(tab) and hint_of(tab).contains("fetch the cub")
  expect standing(tab) is [_, _, "2 hearts"]
}

test "the hint of a rider stays while aiming, and fits the narrowest window" {
  set_time_limit(10m)
  tab = open_world(address: each("/?winter=1", "/?winter=1&play=free"))
  walk_via(tab, 1, [vec2(33, 34)])
  for height in [320, 700] {
    tab.resize(320, height)
    for _ in 0..2 {
      tab.press("t")
      expect is_heavier(tab) and hint_of(tab).contains("Enter throws") == is_aiming(tab)
      expect not tab.bounding_box(css("header p")).overlaps(tab.bounding_box(css(".diary")))
    }
  }
}
