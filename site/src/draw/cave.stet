// Home: a snow-capped cave with a fire in it, which lights the snow outside.
import gpu
import graphics { RenderPass }
import shading { Quad, Rgba, Vec2, noise, rgb, smoothstep, vec2 }
import ./light { Light }
import ./shapes { oval }
import ./slope { snow_color }

const firelight = rgb(2.6, 0.95, 0.15)

pub fn draw(edit pass: RenderPass, place: Vec2, light: Light) {
  pass.draw_quads(
    gpu.Buffer.of([place]),
    :premultiplied,
    door => Quad.square(door, 14),
    (pixel, door) => color_at(pixel.position_2d() - door, light),
  )
}

// `at` is measured from the middle of the doorstep.
fn color_at(at: Vec2, light: Light) -> Rgba {
  flicker = 0.75 + noise(vec2(light.air.time * 6, 0)) * 0.5
  halo = smoothstep(13, 0, (at * vec2(1, 1.3)).length()).powi(3) * flicker
  rough = noise(at * 0.9) - 0.5
  mound = max(oval(at, vec2(0, 0), vec2(6, 8.6)) + rough, at.y - 0.2 + rough * 0.6)
  mouth = max(oval(at, vec2(0, 0), vec2(3.3, 4.8)) + rough * 0.5, at.y - 0.3)

  stone = light.on(rgb(0.16, 0.15, 0.19) * (1 + rough * 1.4), 0.35) + firelight * (halo * 0.05)
  snow = light.on(snow_color, 0.45 + at.x * light.toward_sun.x * 0.07)
  cap = light.coverage(at.y + 7 - at.x * at.x * 0.13 - noise(vec2(at.x * 1.1, 3)) * 1.3)
  inside = rgb(0.12, 0.015, 0.01).mix(firelight * flicker, smoothstep(5, 0, at.length()).powi(2))
  (firelight * (halo * 0.35)).with_alpha(halo * 0.45)
    .mix(stone.mix(snow, cap).opaque(), light.coverage(mound))
    .mix(inside.opaque(), light.coverage(mouth))
}
