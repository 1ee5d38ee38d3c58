// Which part of the picture the window shows.
import shading { Camera2d, Vec2, exp, vec2 }
import extra/gestures { Motion }
import ../terrain { far_corner }

// The picture ends here at the bottom. Above, there's as much sky as a window needs.
const bottom = 45
const tallest_view = 135
const most_zoom = 3

// `window` is the window's size, in CSS pixels.
pub type Camera { center: Vec2 = vec2(0, -8), zoom: F32 = 1, pub window: Vec2 = vec2(1280, 800) }

pub fn Camera.new() -> Camera { Camera {} }

pub fn Camera.view(self) -> Camera2d {
  size = @window * (min(far_corner.x / @window.x, tallest_view / @window.y) / @zoom)
  top_left =
    (@center - size / 2).max(vec2(0, bottom - tallest_view)).min(vec2(far_corner.x, bottom) - size)
  Camera2d { top_left, size }
}

// `at` runs from (0, 0) to (1, 1) across the window.
pub fn Camera.place_at(self, at: Vec2) -> Vec2 { @view().top_left + at * @view().size }

// Pans and zooms, so that what was under the gesture stays under it.
pub fn Camera.look(edit self, motion: Motion) {
  at = vec2(F32(motion.x), F32(motion.y)) / @window
  held = @place_at(at - vec2(F32(motion.dx), F32(motion.dy)) / @window)
  @zoom = (@zoom * F32(motion.scale)).clamp(1, most_zoom)
  @center = held - (at - 0.5) * @view().size
}

// Drifts just far enough to keep a place away from the window's edges.
pub fn Camera.keep_in_view(edit self, place: Vec2, seconds: F32) {
  (center, slack) = (@place_at(vec2(0.5, 0.5)), @view().size * vec2(0.12, 0.3))
  @center = center.mix(center.max(place - slack).min(place + slack), 1 - exp(-seconds * 3))
}

test "a window of any shape shows nothing beyond the picture's sides or bottom" {
  center = each(vec2(-50, -200), vec2(400, 90))
  shown = Camera { center, window: each(vec2(390, 900), vec2(1280, 800), vec2(3000, 800)) }.view()
  corner = shown.top_left + shown.size
  expect shown.top_left.x > -0.01 and corner.x < 191.01 and corner.y < 45.01
}

test "zooming keeps the place that's under the pointer" {
  var camera = Camera()
  before = camera.place_at(vec2(0.25, 0.5))
  camera.look(Motion { x: 320.0, y: 400.0, scale: 2.0 })
  expect (camera.place_at(vec2(0.25, 0.5)) - before).length() < 0.01
  expect (camera.view().size.x - 95.5).abs() < 0.01
}
