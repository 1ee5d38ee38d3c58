import random
import ../terrain { draw_point, draw_spot }
import ../yeti { Yeti }
import ./figure

// This is roughly how site/style.css lays out the header, the diary and the buttons.
fn panels_in(window: Vec2) -> List<Rect> {
  (middle, right) = (window.x / 2, window.x - 12)
  half = if window.x <= 760 { 129 } else { 199 }
  diary_corner = if window.x <= 760 { vec2(12, 78) } else { vec2(right - 320, 12) }
  [
    Rect { top_left: vec2(12, 10), bottom_right: vec2(max(right - 340, 308), 96) },
    Rect { top_left: diary_corner, bottom_right: vec2(right, diary_corner.y + 80) },
    Rect {
      top_left: vec2(middle - F32(half), window.y - 66),
      bottom_right: vec2(middle + F32(half), window.y - 9),
    },
  ]
}

// The yeti's room, and how far it really reaches to the side and upward. It's 8 cells tall, or 11
// with riders, and leaps another 5 to stomp.
const figures = [(figure.yeti_room, vec2(5, 13.5)), (figure.laden_room, vec2(6.5, 16.2))]

fn shows_whole(camera: Camera, place: Vec2, reach: Vec2) -> Bool {
  (shown, window, buttons) = (camera.view(), camera.window, camera.panels[2])
  scale = window.x / shown.size.x
  least = (place - reach - shown.top_left) * scale
  most = (place + vec2(reach.x, 1) - shown.top_left) * scale
  least.x >= 0
    and least.y >= 0
    and most.x <= window.x
    and most.y <= window.y
    and (most.y <= buttons.top_left.y
      or most.x <= buttons.top_left.x
      or least.x >= buttons.bottom_right.x)
}

fn draw_look(edit rng: random.Rng) -> Motion {
  Motion {
    x: 640.0,
    y: 400.0,
    dx: rng.float() * 4000.0 - 2000.0,
    dy: rng.float() * 2000.0 - 1000.0,
    scale: 0.5 + rng.float() * 3.0,
  }
}

fn draw_window(edit rng: random.Rng) -> Vec2 {
  vec2(320, 320) + vec2(F32(rng.float()).powi(4) * 8000, F32(rng.float()).powi(4) * 3000)
}

// Half of these are along the foot of the mountain.
fn draw_spot_favoring_foot(edit rng: random.Rng) -> Vec2 {
  down = if rng.chance(0.5) { 0.8 + rng.float() * 0.3 } else { rng.float() }
  terrain.keep_inside(vec2(F32(rng.float()), F32(down)) * far_corner, margin: 3)
}

test "a window of any shape shows nothing beyond the picture's sides or bottom" {
  center = each(vec2(-50, -200), vec2(400, 90))
  shown = Camera { center, window: each(vec2(390, 900), vec2(1280, 800), vec2(3000, 800)) }.view()
  corner = shown.top_left + shown.size
  expect shown.top_left.x > -0.01 and corner.x < 191.01 and corner.y < 45.01
}

test "zooming keeps the place that's under the pointer" {
  var camera = Camera()
  before = camera.place_at(vec2(0.25, 0.5))
  camera.look(Motion { x: 320.0, y: 400.0, scale: 2.0 })
  expect (camera.place_at(vec2(0.25, 0.5)) - before).length() < 0.01
  expect (camera.view().size.x - 95.5).abs() < 0.01
}

test "from any view, a new window shows the whole yeti clear of the buttons, even as it moves" {
  (room, reach) = figures[each(0, 1)]
  var rng = random.new(1)
  land = terrain.Terrain(1)
  for _ in 0..5000 {
    var camera = Camera()
    camera.look(draw_look(edit rng))
    window = draw_window(edit rng)
    var spot = draw_spot(edit rng)
    for _ in 0..8 {
      spot = terrain.keep_inside(spot + (draw_point(edit rng, vec2(8, 8)) - vec2(4, 3)), margin: 3)
      camera.fit(window, panels_in(window))
      camera.follow_yeti(land.place_of(spot), room, true, 0.25)
      expect shows_whole(camera, land.place_of(spot), reach)
    }
  }
}

// A trip may be as short as one frame. Each has a slide or a walk, and the yeti stands after it.
test "in any window, a yeti that walks or is carried shows whole within a second, and stays so" {
  set_time_limit(2m)
  (room, reach) = figures[each(0, 1)]
  frame_rate = each(4, 60)
  seconds = 1 / F32(frame_rate)
  var rng = random.new(1)
  land = terrain.Terrain(1)
  for _ in 0..500 {
    var camera = Camera(), yeti = Yeti(draw_spot_favoring_foot(edit rng)), hidden_for = 0
    window = draw_window(edit rng)
    camera.fit(window, panels_in(window))
    camera.look(draw_look(edit rng))
    yeti.lead_to(yeti.spot + shading.direction(F32(rng.float()) * 7) * 50)
    flow: Vec2? = if rng.chance(0.3) {
      shading.direction(F32(rng.float()) * 3.1) * 20
    } else {
      none
    }

    trip = 1 + rng.below(frame_rate * (if rng.chance(0.3) { 1 } else { 6 }))
    for frame in 0..12 * frame_rate {
      if frame == trip { yeti.lead_to(none) }
      _ = yeti.step(land, if frame < trip { flow } else { none }, seconds)
      place = land.place_of(yeti.spot)
      camera.follow_yeti(place, room, yeti.pose != :standing, seconds)
      hidden_for = if shows_whole(camera, place, reach) { 0 } else { hidden_for + 1 }
      expect hidden_for < frame_rate

      // Only a slide is fast enough to take it behind the buttons' ends for a moment.
      if frame >= frame_rate and flow is none { expect hidden_for == 0 }
    }
  }
}

test "a drag or the crosshair takes the view from a yeti that has walked to the foot and stands" {
  (place, window) = (terrain.Terrain(1).place_of(vec2(90, 108)), vec2(390, 664))
  (room, reach) = figures[0]
  var camera = Camera()
  camera.fit(window, panels_in(window))
  for _ in 0..30 { camera.follow_yeti(place, room, true, 0.1) }
  if each(true, false) {
    camera.look(Motion { x: 0.0, y: 300.0, dx: -390.0 })
  } else {
    camera.follow_crosshair(vec2(180, 0), 0.1)
  }

  taken = camera.view().top_left
  for _ in 0..30 { camera.follow_yeti(place, room, false, 0.1) }
  expect camera.view().top_left == taken and not shows_whole(camera, place, reach)
}

test "the view comes back inside the picture once the yeti has left the foot" {
  (land, window) = (terrain.Terrain(1), vec2(1146, 720))
  var camera = Camera()
  camera.fit(window, panels_in(window))
  for (spot, is_lifted) in [(vec2(90, 108), true), (vec2(90, 70), false)] {
    for _ in 0..30 {
      camera.follow_yeti(land.place_of(spot), figure.yeti_room, true, 0.1)
    }

    expect (camera.place_at(vec2(0, 1)).y > bottom + 0.01) == is_lifted
  }
}
