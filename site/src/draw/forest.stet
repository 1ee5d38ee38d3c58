// Firs, which crowd the valley, climb the foot of each spur, and are flattened by slides.
import gpu
import graphics { RenderPass }
import random
import shading {
  Quad, Rgba, Vec2, abs, direction, fract, noise, rgb, saturate, sin, smoothstep, vec2,
}
import ../game { Game }
import ../terrain { Terrain, cell_under, far_corner }
import ../yeti { trailhead }
import ./light { Light }
import ./slope { snow_color }
import ./surface { Surface }

// `felled` goes from 0 to 1 as it topples.
data Tree { spot: Vec2, place: Vec2, height: F32, luck: F32, felled: F32 = 0 }

// The trees are sorted from far to near.
pub type Forest { trees: List<Tree> }

pub fn Forest.new(land: Terrain, seed: Int) -> Forest {
  var rng = random.new(seed), trees = List<Tree>()
  pattern = F32(rng.below(100))
  for _ in 0..2000 {
    spot = vec2(F32(rng.float()), F32(0.5 + rng.float() / 2.0)) * far_corner
    luck = F32(rng.float())
    lowness = smoothstep(52, 125, spot.y)
    fertility = noise(spot * vec2(0.07, 0.1) + pattern) * 0.7
      + lowness * 0.45
      + land.exposures[cell_under(spot)] * 0.8
    if fertility < 0.56 + luck * 0.4 or (spot - trailhead).length() < 11 { continue }
    trees.push(Tree {
      spot,
      place: land.place_of(spot),
      height: (2.6 + lowness * 3.6) * (1.15 - luck * 0.5),
      luck,
    })
  }

  Forest { trees: trees.sorted_by(tree => tree.spot.y) }
}

pub fn Forest.follow(edit self, game: Game, seconds: F32) {
  for edit tree in @trees {
    is_hit = game.mountain.pack.columns[cell_under(tree.spot)].layers.last() is some(top)
      and top.grain == :debris
      and top.depth > 120
    if is_hit { tree.felled = saturate(tree.felled + seconds * 2.5) }
  }
}

pub fn Forest.draw(self, edit pass: RenderPass, surface: Surface, light: Light) {
  trees = gpu.Buffer.of(@trees)
  pass.draw_quads(
    trees,
    :alpha,
    tree => tree.shadow_quad(light),
    (pixel, _) => (light.shade * 0.8).with_alpha(smoothstep(0.15, -0.15, outline(pixel.uv)) * 0.6),
  )
  pass.draw_quads(
    trees,
    :alpha,
    tree => tree.quad(light),
    (pixel, tree) => tree.color_at(pixel.uv, surface.sun_at(tree.spot), light),
  )
}

fn Tree.quad(self, light: Light) -> Quad {
  sway = light.air.wind * (0.07 + sin(light.air.time * 2.5 + @spot.x * 0.3) * 0.04)
  across = direction(sway + @felled * (1.5 + @luck) * shading.sign(fract(@luck * 17) - 0.5))
  down = vec2(-across.y, across.x) * (@height / 2)
  Quad { center: @place - down, across: across * (@height * (0.26 - @felled * 0.12)), down }
}

fn Tree.shadow_quad(self, light: Light) -> Quad {
  down = vec2(light.toward_sun.x, -0.25) * (@height * (1 - light.toward_sun.z * 0.6))
  Quad {
    center: @place - down,
    across: down.perpendicular().normalize_or_zero() * (@height * 0.14),
    down,
  }
}

// This is negative inside a fir of four tiers.
fn outline(uv: Vec2) -> F32 {
  half_width = if uv.y > 0.92 { 0.1 } else { uv.y * 0.62 + fract(uv.y * 4.34) * 0.36 }
  abs(uv.x * 2 - 1) - half_width
}

fn Tree.color_at(self, uv: Vec2, sunlit: F32, light: Light) -> Rgba {
  needles = rgb(0.02, 0.085, 0.075).mix(rgb(0.06, 0.13, 0.07), @luck)
  laden =
    smoothstep(0.42, 0.25, fract(uv.y * 4.34) + sin(uv.x * 16 + @luck * 40) * 0.13) * (1 - @felled)
  sunward = saturate(0.35 + (uv.x - 0.5) * light.toward_sun.x * 3)
  light.on(needles.mix(snow_color * 0.8, laden), sunward * sunlit * 0.8)
    .with_alpha(light.coverage(outline(uv) * @height * 0.26))
}

test "a slide flattens the tree in its fan, and spares the one beside it" {
  var game = Game(1)
  var forest = Forest {
    trees: [vec2(176, 66), vec2(60, 100)].map(spot => Tree {
      spot,
      place: spot,
      height: 4,
      luck: 0,
    }),
  }

  // This winter's right-hand gully slides by itself on the first morning.
  game.obey(:halt)
  for _ in 0..15 * 60 {
    game.step(1.0 / 60.0)
    forest.follow(game, 1.0 / 60.0)
  }

  expect forest.trees.map(tree => tree.felled) == [1.0, 0.0]
}
