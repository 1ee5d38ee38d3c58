// The face of the mountain: snow, rock, cracks, and the scars and debris of slides.
import graphics { RenderPass, Texture }
import shading {
  Rgb, Rgba, Vec2, Vec3, abs, floor, fract, mix, noise, rgb, saturate, sin, smoothstep, sqrt, vec2,
  white,
}
import ../rules/grid
import ../terrain
import ./danger
import ./light { Light }
import ./surface { Surface, uv_of }
import ./throws { Reach }

pub const crack_color = rgb(0.06, 0.16, 0.38)
pub const snow_color = rgb(0.94, 0.96, 1)

// The view passes the picture's edges if the yeti needs the room, so the ground carries on for this
// many cells beyond the grid's sides and foot.
const apron = 1000

// Each row of cells is one strip of triangles, and the apron adds a row and two columns.
pub fn draw(
  edit pass: RenderPass,
  surface: Surface,
  danger_map: Texture,
  reach: Reach,
  light: Light,
) {
  camera = pass.camera
  pass.draw(
    :triangle_strip,
    (grid.width + 2) * 2,
    grid.height,
    :alpha,
    (corner, row) => {
      node = vec2(F32(corner / 2) - 1, F32(row) + F32(corner % 2))
      spot = node + (node - terrain.keep_inside(node)) * apron
      (camera.project(terrain.project(spot, surface.ground.sample(uv_of(spot)).r)), spot)
    },
    (_, spot, _) => color_at(spot, surface, danger_map, reach, light),
  )
}

fn color_at(spot: Vec2, surface: Surface, danger_map: Texture, reach: Reach, light: Light) -> Rgba {
  (ground, crag) = (surface.ground.sample(uv_of(spot)), surface.crags.sample(uv_of(spot)))

  // Looking a little to one side of the true spot hides the squareness of the cells.
  ragged = spot + vec2(crag.r - 0.6, crag.a - 0.5) * vec2(2.2, 0.7)
  (snow, relief) = (surface.snow.sample(uv_of(ragged)), surface.relief.sample(uv_of(spot)))
  sunlit = smoothstep(0.25, 0.75, surface.sun_at(ragged)) * between_clouds(spot, light)

  // Rocks stand tallest on steep ridges, and show wherever the snow is too thin to hide them.
  ruggedness = smoothstep(0.3, 1.1, ground.b) * (1 + ground.g * 0.12)
  jut = (crag.r * crag.r + crag.b * 0.75) * ruggedness - 0.23 - sqrt(max(snow.r, 0)) * 0.37
  rock = rock_color(relief.rg(), crag, sunlit, light)

  bumps =
    crag.gb() * (0.04 + smoothstep(-0.45, 0, jut) * ruggedness * 0.9) + snow_texture(spot, snow)
  var color = light.on(snow_color, facing(relief.rg() + bumps, light) * sunlit)
  color -= light.shade * saturate(0.16 - ground.g * 0.13 + bumps.y * 0.5)
  color = color * white.mix(rgb(0.64, 0.74, 0.92), snow.g)
  color += (light.sun + light.shade) * glitter(spot, light) * (snow.b * 1.5 + sunlit * 0.15)
  color =
    color * white.mix(rgb(0.92, 1.05, 1.12), snow.b) * damage(ragged, surface).mix(white, snow.g)

  // Rocks are only for show, and the frost around one is as weak as any, so the marks go over them.
  color = danger.tint(color.mix(rock, smoothstep(0, 0.025, jut)), spot, danger_map, light)

  haze = 0.02 + light.air.snowfall * mix(0.36, 0.06, spot.y / terrain.far_corner.y)
  reach.tint(color.mix(light.horizon, haze), spot)
    .with_alpha(light.coverage((0.95 - crag.r) * 2.4 - spot.y))
}

// How squarely ground that falls this way faces the sun. Snow scatters some light round the edge.
pub fn facing(downhill: Vec2, light: Light) -> F32 {
  smoothstep(-0.15, 1, Vec3.of(downhill, 1).normalize_or_zero().dot(light.toward_sun))
}

fn between_clouds(spot: Vec2, light: Light) -> F32 {
  1 - smoothstep(0.55, 0.85, noise(vec2(spot.x - light.air.blown * 0.35, spot.y) * 0.025)) * 0.45
}

fn rock_color(downhill: Vec2, crag: Rgba, sunlit: F32, light: Light) -> Rgb {
  stone = rgb(0.07, 0.07, 0.1).mix(rgb(0.16, 0.14, 0.15), crag.a)
  light.on(stone * saturate(0.9 - crag.b * 1.5), facing(downhill + crag.gb() * 5, light) * sunlit)
}

// The small slopes of wind ripples and of lumps of debris.
fn snow_texture(spot: Vec2, snow: Rgba) -> Vec2 {
  ripples = sin(spot.x * 3 + spot.y * 1.2 + noise(spot * 0.35) * 9) * (0.006 + snow.a * 0.035)
  jumbled = spot + noise(spot * 0.4) * 1.6
  lumps = dome(jumbled, vec2(0.37, 0.16)) + dome(jumbled, vec2(0.45, -0.62)) * 0.7
  vec2(ripples, ripples) + lumps * snow.g
}

// The slope of one of a field of round lumps, whose rows are turned and scaled by `turn`.
fn dome(spot: Vec2, turn: Vec2) -> Vec2 {
  at = spot.rotate(turn)
  luck = vec2(noise(at.map(floor) * 3), noise(at.map(floor) * 5))
  offset = (at.map(fract) - 0.3 - luck * 0.4).rotate(vec2(turn.x, -turn.y).normalize_or_zero())
  offset * (3.5 * smoothstep(0.48, 0.36, offset.length() + luck.x * 0.3))
}

fn glitter(spot: Vec2, light: Light) -> F32 {
  grain = spot * vec2(2, 1.3)
  luck = noise(grain.map(floor) * 3)
  twinkle = max(sin(light.air.time * 2 + luck * 4000), 0)
  smoothstep(0.95, 1, luck) * twinkle * smoothstep(0.45, 0.1, (grain.map(fract) - 0.5).length())
}

// The tint of cracks, of the bed that a slab has left, and of the wall that it broke away from.
fn damage(spot: Vec2, surface: Surface) -> Rgb {
  marks = surface.marks.sample(uv_of(spot))
  if marks.r + marks.g < 0.01 { return white }

  bed = smoothstep(0.42, 0.58, marks.g)
  wall = bed * smoothstep(0.7, 0.5, surface.marks.sample(uv_of(spot - vec2(0, 1))).g)
  grooves = noise(spot * vec2(1.6, 0.09))

  outline = smoothstep(0.25, 0.05, abs(marks.r + marks.g - 0.5))
  crack = max(seams(spot) * marks.r, outline * 0.7)
  white
    .mix(rgb(0.42, 0.57, 0.78) * (0.85 + grooves * 0.3), bed)
    .mix(crack_color, max(wall, crack) * 0.9)
}

// This is 1 along the lines where a cracked slab splits, and 0 between them.
pub fn seams(spot: Vec2) -> F32 {
  jag = noise(spot * 0.13) * 1.1 + noise(spot * 0.7) * 0.16
  course = spot.y * 0.17 + jag
  raft = spot.x * 0.12 - jag + floor(course) * 0.62
  smoothstep(0.465, 0.488, max(abs(fract(course) - 0.5), abs(fract(raft) - 0.5)))
}
