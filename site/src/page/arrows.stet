// Arrows to the stranded cubs and to the cave, for as long as they can't be seen.
import icons { Icon }
import shading { Vec2, vec2 }
import ../draw/camera { Camera, Rect }
import ../game { Game }

// Half of an arrow's size with its label, in CSS pixels.
const half_size = vec2(15, 20)

// The cubs go by their scarves, in the family's order.
table Target | label: Str {
  yellow     | "Cub"
  green      | "Cub"
  purple     | "Cub"
  cave       | "Cave"
}

// `at` is its middle, in CSS pixels, and `way` leads from there to its target.
pub data Arrow { key target: Target, at: Vec2, way: Vec2 }

fn targets(game: Game) -> List<(Target, Vec2)> {
  var wanted = List<(Target, Vec2)>()
  if game.family.count(:riding) > 0 { wanted.push((:cave, game.family.cave)) }
  for k, cub in game.family.cubs {
    if cub.plight == :stranded { wanted.push((Target.all[k], cub.spot)) }
  }

  wanted
}

// `panels` are all that the page lays over the picture, with the least important first.
pub fn find(game: Game, camera: Camera, panels: [Rect]) -> List<Arrow> {
  var arrows = List<Arrow>(), taken = List<Rect>()
  for (target, spot) in targets(game) {
    // This is halfway up a cub, or the cave's mouth.
    pixel = camera.pixel_of(game.mountain.land.place_of(spot) - vec2(0, 2.5))
    window = Rect { top_left: Vec2.zero(), bottom_right: camera.window }
    if window.has(pixel) and not panels.any(panel => panel.has(pixel)) { continue }

    at = make_room(pixel, camera.window, panels + (copy taken) + [around(pixel)])
    arrows.push(Arrow { target, at, way: pixel - at })
    taken.push(around(at))
  }

  arrows
}

fn around(at: Vec2) -> Rect {
  Rect { top_left: at - half_size, bottom_right: at + half_size }
}

// The nearest point at which an arrow is in the window, and clear of the obstacles. If there's no
// room for that, it ignores as few of the first ones as it can.
fn make_room(pixel: Vec2, window: Vec2, obstacles: [Rect]) -> Vec2 {
  // The nearest point is level with the target or beside an obstacle, both across and down.
  gap = half_size + 0.5
  lines = ([pixel] + obstacles.flat_map(box => [box.top_left - gap, box.bottom_right + gap])).map(
    point => point.max(half_size).min(window - half_size)
  )
  lines
      .flat_map(across => lines.map(down => vec2(across.x, down.y)))
      .min_by(
        at => (
          obstacles.find_last_where(box => box.overlaps(around(at))) else -1,
          (at - pixel).length(),
        )
      )
    else panic("the target's own lines are always there")
}

pub view Arrows(arrows: [Arrow]) {
  for arrow in arrows {
    <div
      class="arrow arrow-{arrow.target.name}"
      role="img"
      aria-label="Arrow to the {if arrow.target == :cave { "cave" } else { "cub in {arrow.target.name}" }}"
      style.left="{arrow.at.x}px"
      style.top="{arrow.at.y}px"
    >
      <i style.rotate="{arrow.way.y.atan2(arrow.way.x)}rad"><Icon name={icons.arrow_right}/></i>
      <small>{arrow.target.label}</small>
    </div>
  }
}
