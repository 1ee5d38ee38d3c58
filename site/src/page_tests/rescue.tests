// A rescue's hearts, its deadlines and its rests.
import test_tabs { becomes_true, css, role, wait }
import ./helpers { fetch_cub, hint_of, open_world, standing }

with test_tabs

test "the page opens on a rescue, with hearts and a deadline, and Peek says why it's disabled" {
  set_time_limit(10m)
  tab = open_world(address: "/?winter=1")
  tab.press("p")
  wait(400ms)
  expect standing(tab) == ["Winter 1", "Next cub: sunrise on 10 Feb", "3 hearts"]
  tab.click("Dig")
  wait(400ms)
  expect standing(tab) == ["Winter 1", "Deadline: sunrise on 14 Feb", "3 hearts"]
  expect hint_of(tab).contains("Slides cost hearts")

  expect tab.is_disabled("Peek") and tab.attribute("Peek", "aria-pressed") == "false"
  tab.hover("Peek")
  wait(1s)
  expect tab.has_text(role(:tooltip), "There's no peeking in a rescue")
  tab.press("?")
  expect tab.has_text(css("dialog"), "each must be home before sunrise four days later")
  expect tab.has_text(css("dialog"), "within seven cells of the cave or of the trailhead")
}

test "Rest while the weather piles up wakes the yeti with the first cub, and not a day later" {
  set_time_limit(10m)
  tab = open_world(address: "/?winter=1")
  wait(1400ms)
  tab.click("Rest")
  wait(10s)
  expect tab.has_text(css(".diary strong"), "10 Feb")
  expect standing(tab) == ["Winter 1", "Deadline: sunrise on 14 Feb", "3 hearts"]
  tab.click("Rest")
  wait(10s)
  expect tab.has_text(css(".diary strong"), "11 Feb")
}

test "once a cub is home, one Rest brings the next one's sunrise" {
  set_time_limit(20m)
  tab = open_world(address: "/?winter=13")
  fetch_cub(tab, 0, 13)
  expect standing(tab) == ["Winter 13", "Next cub: sunrise on 14 Feb", "3 hearts"]
  expect hint_of(tab).contains("Rest until the next one comes")
  tab.click("Rest")
  wait(10s)
  expect tab.has_text(css(".diary strong"), "13 Feb")
  wait(1s)
  expect tab.has_text(css(".diary strong"), "14 Feb") and tab.count(css(".days [data-tip]")) == 45
  expect standing(tab) == ["Winter 13", "Deadline: sunrise on 18 Feb", "3 hearts"]
}

test "README.md's first rescue runs as shown, for a quick player and a slow one" {
  set_time_limit(20m)
  pause = each(0s, 30s)
  tab = open_world(address: "/?winter=2054")
  wait(pause)
  tab.click("Dig")
  wait(2s + pause)
  expect tab.texts(css(".pit p")) == ["Solid. A stomp here would crack nothing."]
  fetch_cub(tab, 0, 2054)
  for (cub, date) in [(2, "14 Feb"), (1, "18 Feb")] {
    expect hint_of(tab).starts_with("The cub is safe.")
    wait(pause)
    tab.click("Rest")
    expect becomes_true(15s, () => tab.has_text(css(".diary strong"), date))
    wait(pause)
    fetch_cub(tab, cub, 2054)
  }

  expect tab.texts(css("dialog h2")) == ["The rescue is won"]
  expect tab.has_text(css("dialog"), "Everyone is home, with 3 hearts left. The cubs were out for")
}
