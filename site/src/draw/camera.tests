import random
import ./figure

// This is roughly how site/style.css lays out the header, the diary and the buttons.
fn panels_in(window: Vec2) -> List<Rect> {
  (middle, right) = (window.x / 2, window.x - 12)
  half = if window.x <= 760 { 129 } else { 199 }
  diary_corner = if window.x <= 760 { vec2(12, 78) } else { vec2(right - 320, 12) }
  [
    Rect { top_left: vec2(12, 10), bottom_right: vec2(max(right - 340, 308), 96) },
    Rect { top_left: diary_corner, bottom_right: vec2(right, diary_corner.y + 80) },
    Rect {
      top_left: vec2(middle - F32(half), window.y - 66),
      bottom_right: vec2(middle + F32(half), window.y - 9),
    },
  ]
}

test "from any view, a new window shows the whole yeti clear of the buttons, even as it moves" {
  // It's 8 cells tall, or 11 with riders, and leaps another 5 to stomp.
  (room, side, top) =
    each((figure.yeti_room, F32(5), F32(13.5)), (figure.laden_room, F32(6.5), F32(16.2)))
  var rng = random.new(1)
  land = terrain.Terrain(1)
  for _ in 0..5000 {
    var camera = Camera()
    camera.look(Motion {
      x: 640.0,
      y: 400.0,
      dx: rng.float() * 4000.0 - 2000.0,
      dy: rng.float() * 2000.0 - 1000.0,
      scale: 0.5 + rng.float() * 3.0,
    })

    window = vec2(320, 320) + vec2(F32(rng.float()).powi(4) * 8000, F32(rng.float()).powi(4) * 3000)
    panels = panels_in(window)
    var spot = vec2(F32(rng.float()), F32(rng.float())) * far_corner
    for _ in 0..8 {
      spot = terrain.keep_inside(
        spot + vec2(F32(rng.float()) * 8 - 4, F32(rng.float()) * 8 - 3),
        margin: 3,
      )
      place = land.place_of(spot)
      camera.fit(window, panels)
      camera.keep_in_view(place, 0.25)
      camera.seek(place, room, 0.25)

      shown = camera.view()
      scale = window.x / shown.size.x
      (least, most) = (
        (place - vec2(side, top) - shown.top_left) * scale,
        (place + vec2(side, 1) - shown.top_left) * scale,
      )
      expect least.x >= 0 and least.y >= 0 and most.x <= window.x and most.y <= window.y
      buttons = panels[2]
      expect most.y <= buttons.top_left.y
        or most.x <= buttons.top_left.x
        or least.x >= buttons.bottom_right.x
    }
  }
}
