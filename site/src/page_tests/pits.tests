// A pit's wall and its verdict.
import shading { vec2 }
import test_tabs { becomes_true, css, wait }
import ../mountain { Mountain }
import ../terrain
import ../weather
import ./helpers { colors_in, dig_at, open_world, pixel_of, redraw, stand_at, standing, tap }

with test_tabs

test "a pit lists every layer under the yeti from the top down, and leaves a hole" {
  set_time_limit(10m)
  var twin = Mountain(1)
  twin.weather_until(39)
  layers = twin.pack.columns[terrain.cell_under(vec2(14, 84))].layers.reversed()
  expect layers.size > 8

  tab = open_world()
  tab.press("d")
  wait(2s)
  expect tab.texts(css(".pit li")) == layers.map(
    layer => "{layer.grain.label} {weather.date(layer.day)} {(F64(layer.depth) / 10.0).to_fixed(1)} cm"
  )
  expect tab.texts(css(".pit h2"))
    == ["{(F64(layers.sum(layer => layer.depth)) / 10.0).to_fixed(1)} cm of snow"]
  expect tab.has_text(css(".pit p"), "Solid.")

  // The style sheet could turn the wall upside down.
  expect tab.bounding_box(css(".pit li:first-child")).y
    < tab.bounding_box(css(".pit li:last-child")).y

  tap(tab, vec2(34, 84))
  wait(2s)
  redraw(tab)
  (x, y) = pixel_of(vec2(14, 84))
  expect tab.count(css(".pit")) == 0
  expect colors_in(tab, x - 4, y, 8, 0, 4).all(color => color.r < 110)
}

test "a pit's warning fits a phone, comes true, and changes once the slab has gone" {
  set_time_limit(10m)
  tab = open_world()
  dig_at(tab, vec2(70, 36))
  warning = "Danger! A stomp would crack the frost of 18 Jan nearby, and snow would slide, perhaps onto the yeti."
  expect tab.texts(css(".pit p")) == [warning]
  tab.resize(360, 740)
  tab.click("Hide layers")
  expect tab.bounding_box(css(".pit")).height < 120.0

  tab.click("Stomp")
  wait(3s)
  expect tab.has_text(css(".toasts"), "The frost of 18 Jan let go of 2,819 m³")
  expect tab.texts(css(".pit p")) is [now] and now != warning
}

test "an open pit's wall shows the frost that a stomp has crushed, and all else as it was" {
  set_time_limit(10m)
  tab = open_world()
  dig_at(tab, vec2(16, 56))
  before = tab.texts(css(".pit li"))
  tab.click("Stomp")
  wait(4s)
  expect tab.texts(css(".pit li")) != before
  expect tab.texts(css(".pit li"))
    == before.map(row => row.replace("Fragile frost 26 Jan", "Crushed frost 26 Jan"))
}

test "on a phone, a pit highlights the frost that its verdict names, and that stomp costs a heart" {
  set_time_limit(10m)
  tab = open_world(address: "/?winter=1")
  stand_at(tab, vec2(62, 72))
  tab.resize(390, 800)
  tab.click("Dig")
  wait(2s)
  expect tab.has_text(css(".pit p"), "the frost of 3 Jan")
  frosts = tab.texts(css(".pit .grain-frost"))
  expect frosts is [upper, lower] and upper.contains("10 Jan") and lower.contains(" 3 Jan")
  expect tab.texts(css(".pit .named")) == frosts[1..]
  (pit, row) = (tab.bounding_box(css(".pit")), tab.bounding_box(css(".pit .named")))
  expect row.y + row.height <= pit.y + pit.height

  tab.click("Stomp")
  expect becomes_true(6s, () => tab.has_text(css(".toasts"), "The yeti is swept away!"))
  expect standing(tab) is [_, _, "2 hearts"]
}
