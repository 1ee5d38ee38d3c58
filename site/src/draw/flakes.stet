// Falling snow. The flakes have no state, since the time and the wind say where each one is.
import graphics { RenderPass }
import shading { fract, random, sin, smoothstep, vec2, white }
import ./light { Light }

const most_flakes = 5000

// The flakes wrap round in a rectangle of this size, which is as large as any view.
const curtain = vec2(192, 136)

pub fn draw(edit pass: RenderPass, light: Light) {
  (camera, air) = (pass.camera, light.air)
  pass.draw(
    :triangle_strip,
    4,
    ((0.015 + air.snowfall) * F32(most_flakes)).to_int_clamped(0, most_flakes),
    :alpha,
    (corner, flake) => {
      nearness = 0.3 + random(flake).powi(4)
      start = vec2(random(flake +% 10_000), random(flake +% 20_000))
      moved = vec2(air.blown * 2 + sin(air.time + F32(flake)) * 2, air.time * 18) * nearness
      center = camera.top_left + (start + (moved - camera.top_left) / curtain).map(fract) * curtain
      offset = vec2(F32(corner % 2), F32(corner / 2)) * 2 - 1
      (
        camera.project(
          center + vec2(offset.x + offset.y * air.wind * 2, offset.y) * (nearness * 0.45)
        ),
        offset,
      )
    },
    (_, offset, _) => light.on(white * 1.8, 0.5)
      .with_alpha(smoothstep(1, 0.3, offset.length()) * 0.8),
  )
}
