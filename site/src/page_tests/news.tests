// The news of the snow, and where it lies on the page.
import shading { vec2 }
import test_tabs { BoundingBox, becomes_true, css, wait }
import ./helpers { dig_at, is_inside, open_world, stand_at, tap }

with test_tabs

// These are on both sides of each width and height at which the layout changes.
const window_widths = [320, 760, 761, 1200, 1201]
const window_heights = [320, 420, 421, 540, 541, 900]

test "a stomp that only cracks a little snow is answered" {
  set_time_limit(10m)
  tab = open_world()
  dig_at(tab, vec2(22, 60))
  expect tab.has_text(css(".pit p"), "the frost of 26 Jan nearby, but nothing would slide")
  tab.click("Stomp")
  wait(2s)
  expect tab.has_text(css(".toasts"), "The frost of 26 Jan cracked a little, and nothing slid.")
}

test "news isn't pushed off the page by the answers to the stomps that waited for it" {
  set_time_limit(10m)
  tab = open_world()
  stand_at(tab, vec2(30, 78))
  tab.click("Throw")
  tap(tab, vec2(130, 50))
  wait(1s)
  for _ in 0..3 {
    tab.click("Stomp")
    wait(800ms)
  }

  expect becomes_true(2s, () => tab.has_text(css(".toasts"), "Avalanche! The frost of 26 Jan"))
  wait(1s)
  expect tab.has_text(css(".toasts"), "Avalanche! The frost of 26 Jan")
  wait(2s)
  expect tab.count(css(".toasts > *", showing: "The snow holds.")) == 3
}

test "on a phone, the snow's answer and the pit's verdict can be read at once" {
  set_time_limit(10m)
  tab = open_world(address: "/?winter=1")
  stand_at(tab, vec2(30, 78))
  tab.resize(390, 800)
  tab.click("Dig")
  wait(2s)
  tab.click("Stomp")
  wait(1s)
  expect tab.has_text(css(".toast"), "The snow holds.") and tab.has_text(css(".pit p"), "Solid.")
  expect not tab.bounding_box(css(".toast")).overlaps(tab.bounding_box(css(".pit p")))
}

// The first pit has a long verdict, and the second has its panel on the left.
test "in any window, three pieces of news leave the verdict, the standing and the buttons clear" {
  set_time_limit(20m)
  tab = open_world(address: "/?winter=1")
  spot = each(vec2(70, 36), vec2(150, 95))
  dig_at(tab, spot)
  for _ in 0..3 {
    tab.click("Throw")
    tap(tab, vec2(66, 105))
  }

  expect becomes_true(5s, () => tab.count(css(".toast")) == 3)
  for width in window_widths {
    for height in window_heights {
      tab.resize(width, height)
      (window, pit) = (tab.bounding_box(css("canvas")), tab.bounding_box(css(".pit")))
      (verdict, status) = (tab.bounding_box(css(".pit p")), tab.bounding_box(css(".standing")))
      expect is_inside(verdict, pit) and is_inside(pit, window) and is_inside(status, window)
      expect not status.overlaps(pit) and not status.overlaps(tab.bounding_box(css(".diary")))

      // The very longest verdict takes another line.
      longest = BoundingBox { ..verdict, height: verdict.height + 17.0 }
      expect tab.count(css(".toast")) == 3
      for toast in tab.bounding_boxes(css(".toast")) {
        expect is_inside(toast, window) and not toast.overlaps(longest)
        expect not toast.overlaps(status) and not toast.overlaps(tab.bounding_box(css(".controls")))
      }
    }
  }
}
