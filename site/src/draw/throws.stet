// Snowballs in flight, each with a tail of smaller ones, and how far one can fly.
import gpu
import graphics { RenderPass }
import shading { Quad, Rgb, Vec2, abs, rgb, smoothstep, vec2 }
import ../game { Game }
import ../snowballs { longest_throw }
import ./light { Light }
import ./shapes { disc }

// `from` is the yeti's spot.
pub data Reach { from: Vec2, is_shown: Bool }

// Rings the snow that's within reach with a line that shows by day and night, and dims the rest.
pub fn Reach.tint(self, snow: Rgb, spot: Vec2) -> Rgb {
  if not @is_shown { return snow }
  beyond = (spot - @from).length() - longest_throw
  (snow * (1 - smoothstep(0, 0.5, beyond) * 0.5))
    .mix(rgb(0.04, 0.1, 0.3), smoothstep(0.8, 0.6, abs(beyond)))
    .mix(rgb(2, 2, 2), smoothstep(0.4, 0.2, abs(beyond)))
}

data Ball { place: Vec2, radius: F32 }

pub fn draw(edit pass: RenderPass, game: Game, light: Light) {
  var balls = List<Ball>()
  for flight in game.snowballs.flying {
    hand = game.mountain.land.place_of(flight.from) - vec2(0, 6)
    target = game.mountain.land.place_of(flight.to)
    for k in reverse 0..7 {
      along = max(flight.progress - F32(k) * 0.02, 0)
      rise = along * (1 - along) * (20 + (target - hand).length() * 0.6)
      balls.push(Ball {
        place: hand.mix(target, along) - vec2(0, rise),
        radius: 1.4 / (1 + F32(k) * 0.6),
      })
    }
  }

  pass.draw_quads(
    gpu.Buffer.of(balls),
    :alpha,
    ball => Quad.square(ball.place, 2),
    (pixel, ball) => {
      distance = disc(pixel.position_2d(), ball.place, ball.radius)
      rgb(0.04, 0.1, 0.3)
        .mix(rgb(2, 2, 2), light.coverage(distance + 0.2))
        .with_alpha(light.coverage(distance))
    },
  )
}
