// The sliding snow, which starts as whole rafts and crumbles into tumbling lumps.
import gpu
import graphics { RenderPass }
import shading { Quad, Rgb, Vec2, abs, mix, random, smoothstep, vec2 }
import ../game { Game }
import ../terrain
import ./light { Light }
import ./slope { crack_color, facing, seams, snow_color }
import ./surface { Surface, uv_of }

// `origin` is the spot that it left. `crumbled` goes from 0 to 1, and `luck` is a random number
// that stays with the lump.
data Lump { origin: Vec2, spot: Vec2, place: Vec2, crumbled: F32, luck: F32, bulk: F32 }

pub fn draw(edit pass: RenderPass, game: Game, surface: Surface, light: Light) {
  lumps = gpu.Buffer.of(game.avalanche.blocks.map(block => Lump {
    origin: terrain.spot_of(game.mountain.pack.sliding[block.parcel].from),
    spot: block.spot,
    place: game.mountain.land.place_of(block.spot),
    crumbled: smoothstep(0.5, 2.2, block.age),
    luck: random(block.parcel),
    bulk: smoothstep(-100, 200, F32(game.mountain.pack.sliding[block.parcel].amount)),
  }))

  // All the sides are drawn before any top, so that lumps which touch look like one thick raft.
  pass.draw_quads(
    lumps,
    :alpha,
    lump => lump.quad(0.45),
    (pixel, _) => (light.shade * 0.62).with_alpha(edge(pixel.uv)),
  )
  pass.draw_quads(
    lumps,
    :alpha,
    lump => lump.quad(-0.15),
    (pixel, lump) => lump.top_color((pixel.uv - 0.5) * 1.5, surface, light)
      .with_alpha(edge(pixel.uv)),
  )
}

// Until it crumbles, it's lit and cracked just as the slope was, so the slab seems to come loose.
fn Lump.top_color(self, offset: Vec2, surface: Surface, light: Light) -> Rgb {
  relief = surface.relief.sample(uv_of(@spot + offset))
  sunlit =
    mix(facing(relief.rg(), light) * relief.b, (0.25 + relief.b * 0.6) * (0.3 + @luck), @crumbled)
  light.on(snow_color.mix(crack_color, seams(@origin + offset) * (1 - @crumbled)), sunlit)
}

fn Lump.quad(self, drop: F32) -> Quad {
  size = vec2(1.5, 1.6).mix(vec2(1.2, 0.9) * (0.6 + @luck.powi(5) * 1.4), @crumbled) * @bulk
  Quad.rectangle(
    @place + vec2(0, drop * size.y * min(0.3 + @crumbled * 5, 1)),
    size,
    @crumbled * (@luck - 0.5) * @spot.y * 0.3,
  )
}

fn edge(uv: Vec2) -> F32 { smoothstep(0.5, 0.42, max(abs(uv.x - 0.5), abs(uv.y - 0.5))) }
