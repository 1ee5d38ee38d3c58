// The ways that a rescue is lost and a winter ends, and what follows.
import shading { vec2 }
import test_tabs { BrowserTab, becomes_true, css, wait }
import ../draw/camera { Camera, Rect }
import ../draw/figure
import ../game { Game }
import ./helpers {
  fetch_cub, has_dialog, hint_of, is_aiming, is_heavier, open_world, rest_until, standing, tap,
  tap_pixel,
}

with test_tabs

// Taps each cub and then the cave, as a twin of the page's game shows them, until a dialog opens.
// The view moves while a slide has the yeti behind the buttons, so it has a twin too.
fn play_blindly(tab: BrowserTab, edit twin: Game) {
  (land, box) = (twin.mountain.land, tab.bounding_box(css(".controls")))
  corner = vec2(F32(box.x), F32(box.y))
  buttons = Rect { top_left: corner, bottom_right: corner + vec2(F32(box.width), F32(box.height)) }
  var camera = Camera()
  camera.fit(vec2(764, 480), [buttons])
  for _ in 0..200 {
    cub = twin.family.cubs.first_where(cub => cub.plight == :stranded)
    pixel = camera.pixel_of(land.place_of(cub?.perch else twin.family.cave)).map(shading.floor)
    tap_pixel(tab, F64(pixel.x), F64(pixel.y))
    twin.obey(:walk_to(land.spot_at(camera.place_at(pixel / camera.window))))
    wait(1s)
    for _ in 0..5 {
      for _ in 0..12 { twin.step(1.0 / 60.0) }
      room = if twin.family.count(:riding) == 0 { figure.yeti_room } else { figure.laden_room }
      camera.follow_yeti(land.place_of(twin.yeti.spot), room, twin.yeti.pose != :standing, 0.2)
    }

    if has_dialog(tab) { return }
  }
}

fn lose_winter_2(tab: BrowserTab) -> Game {
  var twin = Game(2, :rescue)
  twin.obey(:halt)
  play_blindly(tab, edit twin)
  expect tab.texts(css("dialog h2, dialog p"))
    == ["The rescue is lost", "The yeti was swept away for the third time, and has no hearts left."]
  expect standing(tab) == ["Winter 2", "Rescue lost", "0 hearts"]
  twin
}

fn rest_until_spring(tab: BrowserTab) {
  rest_until(
    tab,
    () => tab.has_text(css(".toasts"), "Spring has come and gone, and a new winter begins."),
  )
}

test "a rescue is lost when the cub's time runs out, and closing the dialog goes on in free play" {
  set_time_limit(20m)
  tab = open_world(address: "/?winter=1")
  tab.click("Dig")
  wait(232s)
  tab.press("t")
  expect not has_dialog(tab) and is_aiming(tab)
  wait(3s)
  expect tab.texts(css("dialog h2, dialog p"))
    == ["The rescue is lost", "The cub's time ran out before it got home."]
  expect not is_aiming(tab) and tab.stored_keys(:local).is_empty()

  tab.press("escape")
  wait(400ms)
  expect not has_dialog(tab) and hint_of(tab).contains("3 stranded cubs")
  expect standing(tab) == ["Winter 1", "Free play"] and tab.address() == "/?winter=1&play=free"
  tab.click("New winter")
  expect standing(tab) is ["Winter 2", _, "3 hearts"] and tab.address() == "/?winter=2"
}

test "on a touch screen, a tap beside a rescue's last dialog goes on in free play" {
  set_time_limit(20m)
  tab = open_world(address: "/?winter=13", width: 390, height: 664, has_touch_screen: true)
  tab.tap("Dig")
  rest_until(tab, () => has_dialog(tab))
  expect tab.has_text(css("dialog"), "The cub's time ran out") and tab.address() == "/?winter=13"
  wait(1s)
  box = tab.bounding_box(css("dialog"))
  expect box.y + box.height < 560.0
  tab.finger_down(css("dialog"), 195.0 - box.x, 560.0 - box.y)
  tab.finger_up()
  wait(400ms)
  expect not has_dialog(tab) and tab.address() == "/?winter=13&play=free"
}

test "an arrow key that's let go behind the dialog doesn't steer the next try" {
  set_time_limit(20m)
  tab = open_world(address: "/?winter=1")
  for _ in 0..4 {
    tab.press("r")
    wait(6s)
  }

  tab.key_down("left")
  expect becomes_true(61s, () => has_dialog(tab))
  tab.key_up("left")
  tab.click("Try again")
  wait(1s)
  expect hint_of(tab).contains("Six weeks")
}

test "after the third tumble, Try again begins the same winter afresh" {
  set_time_limit(20m)
  tab = open_world(address: "/?winter=2")
  _ = lose_winter_2(tab)
  tab.click("Try again")
  expect not has_dialog(tab)
  wait(600ms)
  expect standing(tab) == ["Winter 2", "Next cub: sunrise on 10 Feb", "3 hearts"]
}

test "after the third tumble, Stay and play has Peek and three cubs, who save no best" {
  set_time_limit(20m)
  tab = open_world(address: "/?winter=2")
  var twin = lose_winter_2(tab)
  tab.click("Stay and play")
  twin.play_freely()
  tab.click("Peek")
  wait(1s)
  _ = game.run(edit twin, 1)
  expect tab.attribute("Peek", "aria-pressed") == "true" and tab.has_text(css(".diary"), "10 Feb")
  expect hint_of(tab).contains("3 stranded cubs")

  tab.click("Peek")
  play_blindly(tab, edit twin)
  expect tab.texts(css("dialog h2")) == ["Everyone is home"] and tab.stored_keys(:local).is_empty()
  tab.click("Next winter")
  expect tab.address() == "/?winter=3"
}

// The third cub's time runs out a few strides from the cave, and the yeti walks on.
test "a last cub that gets home too late brings no second dialog" {
  set_time_limit(20m)
  tab = open_world(address: "/?winter=13")
  for cub in [0, 2] {
    fetch_cub(tab, cub, 13)
    tab.click("Rest")
    wait(12s)
  }

  tap(tab, vec2(89, 14), winter: 13)
  expect becomes_true(30s, () => is_heavier(tab))
  tap(tab, vec2(150, 17), winter: 13)
  wait(12s)
  rest_until(tab, () => tab.has_text(css(".diary strong"), "21 Feb"))
  wait(59s)
  tap(tab, vec2(169, 18), winter: 13)
  wait(4s)
  expect tab.texts(css("dialog h2")) == ["The rescue is lost"]
  expect hint_of(tab) == "The cubs are safe, and the mountain is yours."
  tab.click("Stay and play")
  wait(1s)
  expect not has_dialog(tab)
}

test "a rescue that's lost with a cub riding goes on with three stranded, and spring brings a rescue" {
  set_time_limit(20m)
  tab = open_world(address: "/?winter=1")
  tap(tab, vec2(33, 34))
  wait(14s)
  tap(tab, vec2(14, 84))
  wait(14s)
  rest_until(tab, () => has_dialog(tab))
  expect hint_of(tab) == "The yeti is heavier. Now carry the cub home to the cave."
  tab.click("Stay and play")
  wait(400ms)
  expect hint_of(tab)
    == "Tap the snow to lead the yeti to 3 stranded cubs. Dig before you cross a gully."
  rest_until_spring(tab)
  expect standing(tab) is ["Winter 2", _, "3 hearts"] and tab.address() == "/?winter=2"
}

test "after 28 February, free play goes on to the next winter" {
  set_time_limit(20m)
  tab = open_world(address: "/?winter=1&play=free")
  rest_until(tab, () => tab.has_text(css(".diary strong"), "28 Feb"))
  expect standing(tab) == ["Winter 1", "Free play"]
  rest_until_spring(tab)
  expect standing(tab) == ["Winter 2", "Free play"] and tab.address() == "/?winter=2&play=free"
}
