// What the mountain, the weather, the slides and the waiting cubs look like.
import shading { Vec2, vec2 }
import test_tabs { BrowserTab, TestColor, css, wait }
import ../family { Family }
import ../terrain { Terrain }
import ./helpers { brightness, colors_in, cubs_seen, open_world, pass_time, pixel_of, redraw, tap }

with test_tabs

// How much the brightness varies near a spot.
fn roughness(tab: BrowserTab, spot: Vec2) -> Int {
  (x, y) = pixel_of(spot)
  levels = colors_in(tab, x - 9, y - 3, 18, 6, 3).map(brightness).sorted()
  levels[levels.size - 1] - levels[0]
}

// In this winter, the way from the ridge to the head of the middle gully crosses a touchy slab.
fn walk_onto_slab(tab: BrowserTab) {
  tap(tab, vec2(70, 28))
  pass_time(tab, 14s)
  tap(tab, vec2(92, 19))
}

// How many points have become at least `by` brighter, or darker if that's negative.
fn count_changed(before: [TestColor], after: [TestColor], by: Int) -> Int {
  changes = List.filled_by(before.size, k => after[k].r - before[k].r)
  changes.count(change => if by > 0 { change >= by } else { change <= by })
}

fn row_across_slab(tab: BrowserTab) -> List<TestColor> {
  (x, y) = pixel_of(vec2(88, 14))
  colors_in(tab, x - 30, y, 60, 0, 2)
}

test "the sky is blue in the morning, and dark with an aurora at night" {
  set_time_limit(10m)
  tab = open_world()
  pass_time(tab, 14s)
  redraw(tab)
  morning = tab.color_at(css("canvas"), 300.0, 4.0)
  expect morning.b > 150 and morning.b > morning.r + 30

  pass_time(tab, 42s)
  redraw(tab)
  expect brightness(tab.color_at(css("canvas"), 700.0, 4.0)) < 70
  expect colors_in(tab, 100, 70, 0, 60, 5).any(color => color.g > color.r + 60)
}

test "the face is rock and snow, and the winter buries much of the rock" {
  set_time_limit(10m)
  tab = open_world()
  redraw(tab)
  early_rocks = colors_in(tab, 20, 240, 720, 0, 8).count(color => color.b < 130)
  pass_time(tab, 17s)
  redraw(tab)
  late = colors_in(tab, 20, 240, 720, 0, 8)
  expect 0 < late.count(color => color.b < 130) < early_rocks - 8
  expect late.count(color => brightness(color) > 215) > 15
  expect late.count(color => color.b > 160 and color.b > color.r + 50) > 8
}

test "firs stand in the valley" {
  set_time_limit(10m)
  tab = open_world()
  tap(tab, vec2(14, 84))
  pass_time(tab, 6s)
  redraw(tab)
  expect colors_in(tab, 10, 465, 740, 0, 10).count(color => color.r + 8 < color.g < 120) > 8
}

test "flakes fall across the sky in a storm" {
  set_time_limit(10m)
  tab = open_world()
  tab.click("Rest")
  wait(25s)
  redraw(tab)
  expect colors_in(tab, 400, 20, 120, 30, 6).count(color => color.r > 165) >= 2
}

test "a slide shows as a snowball, cracks, lumps and a cloud, and leaves a darker bed" {
  set_time_limit(40m)
  tab = open_world()
  tab.set_frame_rate(10)
  tab.click("Stomp")
  wait(5s)
  redraw(tab)
  slab = row_across_slab(tab)
  tab.click("Throw")
  tap(tab, vec2(88, 20))
  pass_time(tab, 300ms)
  redraw(tab)
  expect brightness(tab.color_at(css("canvas"), 215.0, 218.0)) > 246

  // Dark cracks cross the slab, and then bright lumps slide over its shaded side. The shadows
  // creep, so the cracks are compared with a picture from just before them.
  wait(500ms)
  uncracked = row_across_slab(tab)
  redraw(tab)
  expect count_changed(uncracked, row_across_slab(tab), -30) >= 3
  pass_time(tab, 1300ms)
  redraw(tab)
  expect count_changed(slab, row_across_slab(tab), 30) >= 4

  // The cloud hides the shaded wall of the gully, below the bed.
  pass_time(tab, 2s)
  redraw(tab)
  expect colors_in(tab, 322, 230, 8, 40, 4).count(color => color.r > 160) > 20
  expect count_changed(slab, row_across_slab(tab), -20) >= 25
}

test "a slide leaves a fan of rough debris on the smooth snow below" {
  set_time_limit(10m)
  tab = open_world()
  walk_onto_slab(tab)
  redraw(tab)
  expect roughness(tab, vec2(87, 76)) < 25
  pass_time(tab, 4s)
  expect tab.has_text(css(".toasts"), "Avalanche! The frost of 26 Jan let go")
  expect tab.has_text(css(".toasts"), "The yeti is swept away!")
  pass_time(tab, 11s)
  redraw(tab)
  expect roughness(tab, vec2(87, 76)) > 50
}

test "the cubs wait on the ridges in their scarves, and a fire burns in the cave" {
  set_time_limit(10m)
  tab = open_world()
  redraw(tab)
  expect cubs_seen(tab) == [true, true, true]

  (x, y) = pixel_of(Family(Terrain(1)).cave)
  expect colors_in(tab, x, y - 4, 0, 0, 1).all(color => color.r > 220 and color.b < 130)
}

test "a rescue's first cub is alone on the mountain" {
  set_time_limit(10m)
  tab = open_world(address: "/?winter=1")
  tab.click("Dig")
  redraw(tab)
  expect cubs_seen(tab) == [true, false, false]
}
