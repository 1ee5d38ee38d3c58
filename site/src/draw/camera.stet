// Which part of the picture the window shows.
import shading { Camera2d, Vec2, exp, vec2 }
import extra/gestures { Motion }
import ../terrain { far_corner }

// The picture ends here at the bottom. Above, there's as much sky as a window needs.
const bottom = 45
const tallest_view = 135
const most_zoom = 3

// Whatever its shape and zoom, a window has room for the yeti above the buttons.
const smallest_view = vec2(14, 24)
const seeking_seconds = 2
const crosshair_pixels = 40

// The view starts to lift the yeti over the buttons when it's this many cells from their ends.
const run_up = vec2(4, 0)

pub data Rect { top_left: Vec2, bottom_right: Vec2 }

fn Rect.moved(self, by: Vec2) -> Rect {
  Rect { top_left: @top_left + by, bottom_right: @bottom_right + by }
}

pub fn Rect.has(self, point: Vec2) -> Bool {
  @top_left.x <= point.x <= @bottom_right.x and @top_left.y <= point.y <= @bottom_right.y
}

pub fn Rect.overlaps(self, other: Rect) -> Bool {
  shared = @bottom_right.min(other.bottom_right) - @top_left.max(other.top_left)
  shared.x > 0 and shared.y > 0
}

// The same rectangle, moved no more than it takes to fit in a window of this size.
fn Rect.within(self, window: Vec2) -> Rect {
  @moved(Vec2.zero().max(-@top_left).min(window - @bottom_right))
}

const picture = Rect {
  top_left: vec2(0, bottom - tallest_view),
  bottom_right: vec2(far_corner.x, bottom),
}

// What the view is following. It follows neither after a gesture or a change of window, until one
// of them moves.
type Lead = yeti | crosshair

// `window` is the window's size, and `panels` are what the page lays over it, in CSS pixels, with
// the buttons last. The view keeps within `bounds`, which pass the picture's edges only as far as
// `move_to` has needed. `seeking_for` counts down from the start, and from each change of window.
pub type Camera {
  center: Vec2 = vec2(0, -8),
  zoom: F32 = 1,
  pub readonly window: Vec2 = vec2(1280, 800),
  panels: List<Rect> = [],
  bounds: Rect = picture,
  seeking_for: F32 = seeking_seconds,
  lead: Lead? = none,
}

pub fn Camera.new() -> Camera { Camera {} }

pub fn Camera.is_on_crosshair(self) -> Bool { @lead == :crosshair }

pub fn Camera.fit(edit self, window: Vec2, take panels: List<Rect>) {
  if window != @window { (@seeking_for, @lead) = (seeking_seconds, none) }
  (@window, @panels) = (window, panels)
}

pub fn Camera.view(self) -> Camera2d {
  pixel = min(far_corner.x / @window.x, tallest_view / @window.y) / @zoom
  size = @window * max(pixel, max(smallest_view.x / @window.x, smallest_view.y / @window.y))
  top_left = (@center - size / 2).max(@bounds.top_left).min(@bounds.bottom_right - size)
  Camera2d { top_left, size }
}

// `at` runs from (0, 0) to (1, 1) across the window.
pub fn Camera.place_at(self, at: Vec2) -> Vec2 { @view().top_left + at * @view().size }

// This is in CSS pixels from the window's top left corner.
pub fn Camera.pixel_of(self, place: Vec2) -> Vec2 {
  (place - @view().top_left) / @view().size * @window
}

// Pans and zooms, so that what was under the gesture stays under it.
pub fn Camera.look(edit self, motion: Motion) {
  at = vec2(F32(motion.x), F32(motion.y)) / @window
  held = @place_at(at - vec2(F32(motion.dx), F32(motion.dy)) / @window)
  @zoom = (@zoom * F32(motion.scale)).clamp(1, most_zoom)
  @center = held - (at - 0.5) * @view().size
  (@seeking_for, @lead) = (0, none)
}

// The nearest center that keeps a place away from the window's edges.
fn Camera.center_for(self, place: Vec2) -> Vec2 {
  slack = @view().size * vec2(0.12, 0.3)
  @place_at(vec2(0.5, 0.5)).max(place - slack).min(place + slack)
}

// Eases the view part of the way toward a place, which may still be out of the window afterwards.
pub fn Camera.drift_toward(edit self, place: Vec2, seconds: F32) {
  @center = @place_at(vec2(0.5, 0.5)).mix(@center_for(place), 1 - exp(-seconds * 3))
}

// The crosshair is too fast for a drift alone to keep it in the window.
pub fn Camera.follow_crosshair(edit self, place: Vec2, seconds: F32) {
  @drift_toward(place, seconds)
  (@seeking_for, @lead) = (0, :crosshair)
  half = @view().size / @window * (crosshair_pixels / 2)
  @move_to(@view_to_uncover(Rect { top_left: place - half, bottom_right: place + half }, []))
}

// `room` is what the yeti and its riders take up around its place.
pub fn Camera.follow_yeti(edit self, place: Vec2, room: Rect, is_moving: Bool, seconds: F32) {
  if is_moving {
    @drift_toward(place, seconds)
    @lead = :yeti
  }

  if @lead == :yeti { @keep_off_buttons(room.moved(place), seconds) }
  @seek(place, room, seconds)
}

// Brings an area into the window and clear of the buttons, passing the picture's edges only for as
// long as that needs. Unlike a drift, this gets all the way there within a second, from anywhere on
// the mountain, and then keeps up with a slide.
fn Camera.keep_off_buttons(edit self, area: Rect, seconds: F32) {
  buttons = @panels.last() else return
  reach = run_up / @view().size * @window
  widened = Rect { top_left: buttons.top_left - reach, bottom_right: buttons.bottom_right + reach }
  from = @view().top_left
  @bounds = picture
  way = @view_to_uncover(area, [widened]) - from
  speed = 40 + way.length() * 4
  @move_to(from + way.normalize_or_zero() * min(way.length(), speed * seconds))
}

// Holds a figure in full view for the first seconds in each window, unless the player looks away.
fn Camera.seek(edit self, place: Vec2, room: Rect, seconds: F32) {
  if @seeking_for <= 0 { return }
  @seeking_for -= seconds
  @bounds = picture
  @center = @center_for(place)
  @move_to(@view_to_uncover(room.moved(place), @panels))
}

// The top left corner of the nearest view that has all of an area in the window, and out from
// behind the panels. If it can't clear them all, it clears the last.
fn Camera.view_to_uncover(self, area: Rect, panels: [Rect]) -> Vec2 {
  seen = Rect { top_left: @pixel_of(area.top_left), bottom_right: @pixel_of(area.bottom_right) }
  var wanted = seen.within(@window)
  for panel in panels {
    if not wanted.overlaps(panel) { continue }
    is_overhead = panel.top_left.y < @window.y - panel.bottom_right.y
    drop = if is_overhead {
      panel.bottom_right.y - wanted.top_left.y
    } else {
      panel.top_left.y - wanted.bottom_right.y
    }

    wanted = wanted.moved(vec2(0, drop)).within(@window)
  }

  @place_at((seen.top_left - wanted.top_left) / @window)
}

// This may take the view past the picture's edges.
fn Camera.move_to(edit self, top_left: Vec2) {
  size = @view().size
  @center = top_left + size / 2
  @bounds = Rect {
    top_left: picture.top_left.min(top_left),
    bottom_right: picture.bottom_right.max(top_left + size),
  }
}
