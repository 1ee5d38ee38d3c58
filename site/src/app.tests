// The page as a whole: its GPU, its address, the diary and Help. The tests in page_tests/ go by
// subject.
import shading { vec2 }
import test_tabs { css, open_tab, wait }
import ./weather
import ./page_tests/helpers {
  hint_of, open_world, pass_time, redraw, standing, tap, wait_for_game, yeti_is_at,
}

with test_tabs

test "a browser with no GPU is told so" {
  expect open_tab("/").is_visible("This page needs WebGPU.")
}

test "the game carries on after the GPU is lost" {
  set_time_limit(10m)
  tab = open_world()
  tap(tab, vec2(34, 84))
  pass_time(tab, 4s)
  tab.lose_gpu(missing_for: 1s)
  pass_time(tab, 4s)
  redraw(tab)
  expect yeti_is_at(tab, vec2(34, 84))
}

test "a link gives its winter, whatever other parameters it has picked up" {
  set_time_limit(10m)
  tab = open_world(address: each("/?winter=7", "/?winter=7&from=mail", "/?last_winter=3&winter=7"))
  tab.click("Dig")
  wait(1s)
  skies = List.filled_by(41, k => tab.attribute(css(".days i:nth-child({k + 1})"), "class") else "")
  expect skies == weather.make_winter(7)[..41].map(day => "sky-{day.sky.name}")
}

test "the address gives a winter that was picked at random, and the one after the last" {
  tab = open_tab(each("/", "/?winter=-1&play=nonsense"))
  expect standing(tab) is [winter, _, "3 hearts"]
    and tab.address() == winter.replace("Winter ", "/?winter=")
  tab.visit("/?winter=999999999")
  tab.click("New winter")
  expect tab.address() == "/?winter=0"
}

test "New winter keeps the kind, Help changes it, and the address follows both" {
  set_time_limit(10m)
  tab = open_world(address: "/?winter=7&play=free")
  tab.click("New winter")
  wait(400ms)
  expect standing(tab) == ["Winter 8", "Free play"] and tab.address() == "/?winter=8&play=free"
  tab.reload()
  wait_for_game(tab)
  tab.click("Dig")
  wait(400ms)
  expect standing(tab) == ["Winter 8", "Free play"] and tab.is_enabled("Peek")
  expect hint_of(tab).contains("3 stranded cubs")

  tab.click("Help")
  tab.click("Restart as a rescue")
  wait(400ms)
  expect standing(tab) == ["Winter 8", "Next cub: sunrise on 10 Feb", "3 hearts"]
  expect tab.address() == "/?winter=8" and tab.count(css("dialog")) == 0
  tab.press("n")
  expect tab.address() == "/?winter=9"
  tab.click("Help")
  tab.click("Restart in free play")
  expect standing(tab) == ["Winter 9", "Free play"] and tab.address() == "/?winter=9&play=free"
}

test "the diary follows the winter, through a rest and on to a new one" {
  set_time_limit(10m)
  tab = open_world()
  expect tab.has_text(css("header"), "Six weeks of weather")
  tab.click("Rest")
  wait(1s)
  expect tab.texts(css(".diary strong")) == ["10 Feb: Calm"]
  expect tab.texts(css(".diary p small")) == ["Next: Snowstorm"]
  wait(6s)
  expect tab.texts(css(".diary strong")) == ["11 Feb: Snowstorm"]
  expect tab.count(css(".days [data-tip]")) == 42

  tab.press("n")
  wait(1s)
  expect tab.has_text(css(".diary strong"), "Jan")
}

test "the help opens from the keyboard, and closes" {
  tab = open_tab("/")
  tab.press("?")
  expect tab.has_text(css("dialog"), "rock is the safest footing")
  expect tab.has_text(css("dialog"), "Unmarked snow can break too")
  expect tab.has_text(css("dialog"), "each rider adds 3 cm to both")
  expect tab.has_text(
    css("dialog"),
    "move the crosshair with the arrow keys and press Enter. Escape",
  )
  tab.click("Got it")
  expect tab.count(css("dialog")) == 0
}

test "the tips of Rest and Throw are those of the kind of play" {
  (address, rest, throw) = each(
    (
      "/?winter=1",
      "Wait for the next sunrise, or with no cub out, for the next cub.",
      "Hit a slope up to 40 cells away with a snowball, as hard as a stomp with no rider. There are three a day.",
    ),
    (
      "/?winter=1&play=free",
      "Wait for the next sunrise.",
      "Hit a slope with a snowball, as hard as a stomp with no rider. There are three a day.",
    ),
  )
  tab = open_tab(address)
  expect tab.attribute("Rest", "data-tip") == rest and tab.attribute("Throw", "data-tip") == throw
}
