// A win, and the best that the browser keeps for each winter.
import test_tabs { BrowserTab, css, role, wait }
import ./helpers { fetch_cub, has_dialog, hint_of, open_world, rest_until, standing, wait_for_game }

with test_tabs

fn win_winter_13(tab: BrowserTab) {
  for cub in [0, 2, 1] {
    if cub != 0 {
      tab.click("Rest")
      wait(12s)
    }

    fetch_cub(tab, cub, 13)
  }
}

// The cubs are out for about 12.4, 4.9 and 7.6 hours.
const winter_13_win = "Everyone is home, with 3 hearts left. The cubs were out for 24 hours."
const winter_13_best = "The best for winter 13 is 3 hearts and 24 hours."

test "a win gives its hearts and hours in one dialog only, and is a new best only once" {
  set_time_limit(20m)
  tab = open_world(address: "/?winter=13")
  win_winter_13(tab)
  expect tab.texts(css("dialog h2, dialog p"))
    == ["The rescue is won", winter_13_win, "A new best! {winter_13_best}"]
  tab.click("Stay and play")
  wait(1s)
  expect not has_dialog(tab) and hint_of(tab).contains("the mountain is yours")
  expect tab.stored(:local, "bests") == `{"wins":[[13,{"hearts":3,"hours":24}]]}`

  tab.visit("/?winter=13")
  wait_for_game(tab)
  win_winter_13(tab)
  expect tab.texts(css("dialog p")) == [winter_13_win, winter_13_best]
  tab.click("Next winter")
  expect not has_dialog(tab) and standing(tab) is ["Winter 14", _, "3 hearts"]
}

test "a win is measured against its own winter's best, and needs no bests that can be read" {
  set_time_limit(20m)
  is_new = "A new best! {winter_13_best}"
  (saved, said) = each(
    (`{"wins":[[13,{"hearts":2,"hours":9}],[14,{"hearts":3,"hours":9}]]}`, is_new),
    (`{"wins":[[13,{"hearts":3,"hours":23}]]}`, "The best for winter 13 is 3 hearts and 23 hours."),
    (`{"wins":[[13,{"hearts":99,"hours":-1}]]}`, is_new),
    ("nonsense", is_new),
  )
  tab = open_world(address: "/?winter=13")
  tab.store(:local, "bests", saved)
  tab.reload()
  wait_for_game(tab)
  win_winter_13(tab)
  expect tab.texts(css("dialog p")) == [winter_13_win, said]
}

test "a win that can't be saved is still a win, with no best and no complaint" {
  set_time_limit(20m)
  tab = open_world(address: "/?winter=13")
  tab.set_storage_full(true)
  win_winter_13(tab)
  expect tab.texts(css("dialog p")) == [winter_13_win] and tab.count(role(:alert)) == 0
}

test "a loss gives the winter's best too, and leaves it as it was" {
  set_time_limit(20m)
  tab = open_world(address: "/?winter=5")
  tab.store(:local, "bests", `{"wins":[[5,{"hearts":1,"hours":200}]]}`)
  rest_until(tab, () => has_dialog(tab))
  expect tab.texts(css("dialog p")).last() == "The best for winter 5 is 1 heart and 200 hours."
  expect tab.stored(:local, "bests") == `{"wins":[[5,{"hearts":1,"hours":200}]]}`
}
