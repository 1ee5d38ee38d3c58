// Clouds of powder, which boil off an avalanche and stream from windy ridges. They're only for
// show, and hold none of the mountain's snow.
import gpu
import graphics { RenderPass }
import random { Rng }
import shading { Quad, Rgba, Vec2, direction, noise, saturate, smoothstep, sqrt, vec2 }
import ../event { Event }
import ../game { Game }
import ../rules/grid { cell_count }
import ../terrain
import ./light { Air, Light }
import ./slope { snow_color }

const puff_seconds = 2.6

// `age` goes from 0 to 1, and `luck` gives each puff its own shape.
data Puff { place: Vec2, velocity: Vec2, radius: F32, density: F32, luck: F32, age: F32 = 0 }

pub type Powder { puffs: List<Puff> = [], rng: Rng = random.new(1) }

pub fn Powder.new() -> Powder { Powder {} }

pub fn Powder.notice(edit self, event: Event, game: Game) {
  :blow(:stomp | :snowball, spot) = event else return
  for k in 0..12 {
    @add(game.mountain.land.place_of(spot), direction(F32(k)) * vec2(7, 3), 2.5, 0.6)
  }
}

fn Powder.add(edit self, place: Vec2, velocity: Vec2, radius: F32, density: F32) {
  luck = F32(@rng.float())
  @puffs.push(Puff { place, velocity, radius: radius * (0.6 + luck * 0.8), density, luck })
}

pub fn Powder.follow(edit self, game: Game, air: Air, seconds: F32) {
  @boil_off_blocks(game, seconds)
  @blow_off_ridges(game, air, seconds)
  for edit puff in @puffs {
    puff.age += seconds / puff_seconds
    puff.velocity = puff.velocity.mix(vec2(air.wind * 9, -1.5), seconds * 1.1)
    puff.place += puff.velocity * seconds
  }

  @puffs.retain(puff => puff.age < 1)
}

// A whole number whose average is `mean`.
fn Powder.about(edit self, mean: F32) -> Int { (mean + F32(@rng.float())).to_int_clamped() }

fn Powder.boil_off_blocks(edit self, game: Game, seconds: F32) {
  mass = sqrt(F32(game.avalanche.blocks.size))
  for _ in 0..@about(mass * 3 * seconds) {
    block = @rng.choice(game.avalanche.blocks) else return
    speed = block.velocity.length()
    if speed < 8 or block.age < 1.4 { continue }
    @add(
      game.mountain.land.place_of(block.spot),
      block.velocity * 0.8,
      speed * (0.25 + min(mass, 50) * 0.009),
      0.75,
    )
  }
}

fn Powder.blow_off_ridges(edit self, game: Game, air: Air, seconds: F32) {
  for _ in 0..@about(smoothstep(0.2, 1, air.wind.abs()) * 800 * seconds) {
    cell = @rng.below(cell_count / 2)
    if game.mountain.land.exposures[cell] < 0.9 { continue }
    @add(game.mountain.land.place_of(terrain.spot_of(cell)), vec2(air.wind * 14, 3), 4.5, 0.2)
  }
}

pub fn Powder.draw(self, edit pass: RenderPass, light: Light) {
  pass.draw_quads(
    gpu.Buffer.of(@puffs),
    :alpha,
    puff => Quad.square(puff.place, puff.radius * (0.35 + sqrt(puff.age))),
    (pixel, puff) => puff.color_at(pixel.uv * 2 - 1, light),
  )
}

fn Puff.color_at(self, at: Vec2, light: Light) -> Rgba {
  churn = at + vec2(@luck * 90, @age * 1.5)
  billow = noise(churn * 2.2) * 0.65 + noise(churn * 5.5) * 0.35
  body = smoothstep(1, 0.75 - @age * 0.7, at.length() + billow * 0.45)
  sunward = saturate(0.3 + at.dot(vec2(light.toward_sun.x * 0.5, -0.6)) + (0.5 - billow) * 0.5)
  fade = smoothstep(0, 0.08, @age) * smoothstep(1, 0.25, @age)
  light.on(snow_color, sunward * sunward * 1.3).with_alpha(body * fade * @density)
}
