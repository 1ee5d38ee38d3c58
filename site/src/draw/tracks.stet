// What the yeti leaves on the snow, and the ring that marks where it's going.
import gpu
import graphics { RenderPass }
import shading { Quad, Rgba, Vec2, abs, rgb, saturate, sin, vec2 }
import ../event { Event }
import ../game { Game }
import ../rules/grid { Cell }
import ../terrain
import ./light { Light }

table Kind  | seconds: F32 {
  footprint | 90
  shockwave | 0.7
  goal      | 1
  pit       | 1
}

// `wear` goes from 0 when it's made to 1 when it's gone.
data Track { kind: Kind, cell: Cell, place: Vec2, radius: F32, wear: F32 = 0 }

fn Track.new(kind: Kind, spot: Vec2, radius: F32, game: Game) -> Track {
  Track { kind, cell: terrain.cell_under(spot), place: game.mountain.land.place_of(spot), radius }
}

pub type Tracks { all: List<Track> = [], side: F32 = 1 }

pub fn Tracks.new() -> Tracks { Tracks {} }

pub fn Tracks.notice(edit self, event: Event, game: Game) {
  match event {
    :avalanche(_, _) =>
      @all.retain(track => track.kind != :footprint or game.avalanche.marks[track.cell] != :bare)
    :blow(:footstep, spot) => {
      @side = -@side
      @all.push(Track(:footprint, spot + vec2(0.3, 0.45) * @side, 0.6, game))
    }
    :blow(cause, spot) => @all.push(Track(:shockwave, spot, F32(cause.reach), game))
    else => {}
  }
}

pub fn Tracks.follow(edit self, seconds: F32) {
  for edit track in @all { track.wear += seconds / track.kind.seconds }
  @all.retain(track => track.wear < 1)
}

pub fn Tracks.draw(self, edit pass: RenderPass, game: Game, light: Light) {
  var tracks = copy @all
  for pit in game.survey.pits { tracks.push(Track(:pit, pit, 3, game)) }
  if game.yeti.goal is some(goal) { tracks.push(Track(:goal, goal, 2, game)) }
  pass.draw_quads(
    gpu.Buffer.of(tracks),
    :alpha,
    track => Quad.square(track.place, track.radius + 1),
    (pixel, track) => track.color_at(pixel.position_2d(), light),
  )
}

fn Track.color_at(self, place: Vec2, light: Light) -> Rgba {
  distance = ((place - @place) * vec2(1, 1.4)).length()
  match @kind {
    :footprint => (light.shade * 0.5).with_alpha(
      light.coverage(distance - @radius * 0.8) * saturate(2 - @wear * 2) * 0.8
    )
    :shockwave => (light.shade * 0.6).with_alpha(
      light.coverage(abs(distance - @radius * @wear.sqrt()) - 0.5) * (1 - @wear)
    )
    :pit => {
      // The far wall shows its layers, above a dark floor and inside a rim of spoil.
      wall = light.shade * (0.75 + sin((place.y - @place.y) * 9) * 0.25)
        * saturate(0.5 - (place.y - @place.y) * 0.25)
      light.on(shading.white, 0.9)
        .mix(wall, light.coverage(distance - @radius + 0.6))
        .with_alpha(light.coverage(distance - @radius))
    }
    :goal => rgb(1.4, 0.12, 0.05)
      .with_alpha(light.coverage(abs(distance - @radius + sin(light.air.time * 6) * 0.2) - 0.25))
  }
}
