// Snowballs in flight, each with a tail of smaller ones.
import gpu
import graphics { RenderPass }
import shading { Quad, Vec2, rgb, vec2 }
import ../game { Game }
import ./light { Light }
import ./shapes { disc }

data Ball { place: Vec2, radius: F32 }

pub fn draw(edit pass: RenderPass, game: Game, light: Light) {
  var balls = List<Ball>()
  for flight in game.snowballs.flying {
    hand = game.mountain.land.place_of(flight.from) - vec2(0, 6)
    target = game.mountain.land.place_of(flight.to)
    for k in reverse 0..7 {
      along = max(flight.progress - F32(k) * 0.02, 0)
      rise = along * (1 - along) * (20 + (target - hand).length() * 0.6)
      balls.push(Ball {
        place: hand.mix(target, along) - vec2(0, rise),
        radius: 1.4 / (1 + F32(k) * 0.6),
      })
    }
  }

  pass.draw_quads(
    gpu.Buffer.of(balls),
    :alpha,
    ball => Quad.square(ball.place, 2),
    (pixel, ball) => {
      distance = disc(pixel.position_2d(), ball.place, ball.radius)
      rgb(0.04, 0.1, 0.3)
        .mix(rgb(2, 2, 2), light.coverage(distance + 0.2))
        .with_alpha(light.coverage(distance))
    },
  )
}
