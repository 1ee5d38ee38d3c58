import random
import ../terrain { draw_point, draw_spot }

test "each hidden cub has an arrow that's in the window, clear of the panels and the other arrows" {
  var game = Game(1), rng = random.new(1), hidden_by_panels = 0
  for _ in 0..500 {
    window = vec2(320, 320) + draw_point(edit rng, vec2(1200, 800))
    var camera = Camera()
    camera.fit(window, [])
    camera.drift_toward(game.mountain.land.place_of(draw_spot(edit rng)), 9)
    var panels = List<Rect>()
    for _ in 0..3 {
      top_left = draw_point(edit rng, window)
      panels.push(Rect { top_left, bottom_right: top_left + draw_point(edit rng, window / 2) })
    }

    arrows = find(game, camera, panels)
    for k, cub in game.family.cubs {
      pixel = camera.pixel_of(game.mountain.land.place_of(cub.spot) - vec2(0, 2.5))
      is_in_window = 0 <= pixel.x <= window.x and 0 <= pixel.y <= window.y
      is_covered =
        panels.any(panel => panel.overlaps(Rect { top_left: pixel, bottom_right: pixel + 0.001 }))
      if is_in_window and is_covered { hidden_by_panels += 1 }
      found = arrows.first_where(arrow => arrow.target == Target.all[k])
      expect (found is none) == (is_in_window and not is_covered)

      arrow = found else continue
      box = around(arrow.at)
      expect (arrow.at + arrow.way - pixel).length() < 0.01 and arrow.way.length() >= 15
      expect box.top_left.min(window - box.bottom_right).min(Vec2.zero()).length() < 0.01
      expect not panels.any(panel => panel.overlaps(box))
      expect arrows.count(other => around(other.at).overlaps(box)) == 1
    }
  }

  expect hidden_by_panels > 50
}

test "with no room left, an arrow lies over the least important panel" {
  window = vec2(320, 320)
  upper = Rect { top_left: vec2(0, 0), bottom_right: vec2(320, 100) }
  lower = Rect { top_left: vec2(0, 100), bottom_right: window }
  expect make_room(vec2(500, 300), window, [upper, lower]) == vec2(305, 79.5)
}
