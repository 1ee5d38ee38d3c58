// Which part of the picture the window shows.
import shading { Camera2d, Vec2, exp, vec2 }
import ../terrain { far_corner }

// The picture ends here at the bottom. Above, there's as much sky as a window needs.
const bottom = 45
const tallest_view = 135

// `aspect` is the window's width over its height.
pub type Camera { center: Vec2 = vec2(95, -14), zoom: F32 = 1, pub aspect: F32 = 1.6 }

pub fn Camera.new() -> Camera { Camera {} }

pub fn Camera.view(self) -> Camera2d {
  size = vec2(@aspect, 1) * (min(far_corner.x / @aspect, tallest_view) / @zoom)
  top_left =
    (@center - size / 2).max(vec2(0, bottom - tallest_view)).min(vec2(far_corner.x, bottom) - size)
  Camera2d { top_left, size }
}

test "a window of any shape shows nothing beyond the picture's sides or bottom" {
  shown =
    Camera { center: each(vec2(-50, -200), vec2(400, 90)), aspect: each(0.4, 1.6, 3.5) }.view()
  corner = shown.top_left + shown.size
  expect shown.top_left.x > -0.01 and corner.x < 191.01 and corner.y < 45.01
}
