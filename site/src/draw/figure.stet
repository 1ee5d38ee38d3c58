// A yeti, large or small. It's painted part by part, each with an inked edge so that white fur
// stands out against the snow. Its own units make it about 1 tall, with its belly at the origin.
import gpu
import graphics { RenderPass }
import math { pi }
import shading {
  Quad, Rgb, Rgba, Vec2, abs, direction, fract, rgb, saturate, sin, smoothstep, transparent, vec2,
}
import ../family { Cub, Hop }
import ../game { Game }
import ../terrain { Terrain }
import ../yeti { Yeti, stomp_seconds }
import ./camera { Rect }
import ./light { Light }
import ./shapes { disc, limb, oval }

const ink = rgb(0.02, 0.035, 0.1)
const skin = rgb(0.14, 0.36, 0.72)
const cub_scarves = [rgb(1.5, 0.8, 0.02), rgb(0.04, 0.9, 0.15), rgb(0.8, 0.08, 1.3)]
const red_scarf = rgb(1.2, 0.06, 0.04)

// All that the yeti covers around its place, in any pose, alone and with riders.
pub const yeti_room = Rect { top_left: vec2(-6, -14), bottom_right: vec2(6, 1.5) }
pub const laden_room = Rect { top_left: vec2(-7, -16.5), bottom_right: vec2(7, 1.5) }

// Where each cub's belly is as it rides, in the yeti's own units: on its back, astride its neck,
// and on its front shoulder. Each keeps its own seat, whoever else climbs on.
const seats = [vec2(-0.36, -0.3), vec2(-0.04, -0.6), vec2(0.39, -0.37)]
const neck_seat = 1

// `place` is the ground under it. `swing` moves its limbs as it walks, `reach` raises its arms by
// that angle, and `lift` is how far it's above the snow, or below it. `beacon` rings it with its
// scarf's color. A rider casts no shadow of its own.
data Figure {
  place: Vec2,
  size: F32,
  scarf: Rgb,
  facing: F32 = 1,
  swing: F32 = 0,
  reach: F32 = 0,
  tilt: F32 = 0,
  lift: F32 = 0,
  beacon: F32 = 0,
  shadow: F32 = 0.5,
}

pub fn draw(edit pass: RenderPass, game: Game, light: Light) {
  carrier = of_yeti(game.yeti, game.mountain.land)

  // Each figure has a turn, for those that are level with each other, as the yeti and its riders
  // are. The cubs come after the yeti, but for the one astride its neck, who sits behind its head.
  var figures: List<(Figure, Int)> = [(carrier, 0)]
  for k, cub in game.family.cubs {
    figure = of_cub(
      set_apart(game.family.cubs, k),
      k,
      carrier,
      game.mountain.land,
      light.air.time + F32(k),
    ) else continue

    figures.push((figure, if cub.plight == :riding and k == neck_seat { -1 } else { 1 + k }))
  }

  far_to_near = figures.sorted_by(((figure, turn)) => (figure.place.y, turn))
  pass.draw_quads(
    gpu.Buffer.of(far_to_near.map(((figure, _)) => figure)),
    :premultiplied,
    figure => figure.quad(),
    (pixel, figure) => figure.color_at(pixel.position_2d(), light),
  )
}

fn of_yeti(yeti: Yeti, land: Terrain) -> Figure {
  still = Figure { place: land.place_of(yeti.spot), size: 8, scarf: red_scarf, facing: yeti.facing }
  (time, swing) = (yeti.posed_for, sin(yeti.strides * pi))
  match yeti.pose {
    :standing => Figure { ..still, reach: sin(time * 2) * 0.06 }
    :walking => Figure { ..still, swing, tilt: 0.1, lift: abs(swing) * 0.04 }
    :digging => Figure {
      ..still,
      swing: sin(time * 22),
      reach: 0.5,
      tilt: 0.8,
      lift: -0.08 - time * 0.12,
    }
    :stomping => Figure { ..still, reach: 2.2, lift: sin(time / stomp_seconds * pi) * 0.6 }
    :tumbling => Figure { ..still, swing: 1, reach: 1.7, tilt: time * 7 }
    :buried => Figure { ..still, swing: sin(time * 14), tilt: pi, lift: -0.38 }
  }
}

// Riders who are dropped together run to the same ridge, where one would hide the others.
fn set_apart(cubs: [Cub], k: Int) -> Cub {
  cub = cubs[k]
  if cub.plight != :stranded { return cub }
  earlier = cubs[..k].count(other => other.plight == :stranded and other.perch == cub.perch)
  Cub { ..cub, spot: cub.spot + vec2(F32([0, 4, -4][earlier]), 0) }
}

// A stranded cub hops and waves for help, and one that's home dances.
fn of_cub(cub: Cub, k: Int, carrier: Figure, land: Terrain, time: F32) -> Figure? {
  still = Figure {
    place: land.place_of(cub.spot),
    size: 5,
    scarf: cub_scarves[k],
    facing: cub.facing,
  }

  match cub.plight {
    :absent => none
    :stranded => Figure {
      ..still,
      reach: 2 + sin(time * 9) * 0.4,
      lift: max(sin(time * 4.5), 0) * 0.3,
      beacon: 1,
    }
    :riding => carrier.carry(still, seats[k]).hopping(cub.hop, land)
    :home => Figure { ..still, reach: 1.3, swing: sin(time * 5), tilt: sin(time * 5) * 0.2 }
  }
}

// A rider turns, leans and leaps with the yeti.
fn Figure.carry(self, rider: Figure, seat: Vec2) -> Figure {
  belly = @belly() + seat.rotate(direction(@tilt)) * vec2(@facing, 1) * @size
  Figure {
    ..rider,
    place: vec2(belly.x, @place.y),
    lift: (@place.y - belly.y) / rider.size - 0.44,
    facing: @facing,
    tilt: @tilt,
    reach: @reach * 0.25,
    swing: @swing * 0.4,
    shadow: 0,
  }
}

// A rider, as far along the way to its seat as it has got.
fn Figure.hopping(self, hop: Hop?, land: Terrain) -> Figure {
  leap = hop else return self
  if leap.progress == 1 { return self }
  Figure {
    ..self,
    place: land.place_of(leap.from).mix(@place, leap.progress),
    lift: @lift * leap.progress + sin(leap.progress * pi) * 0.4,
  }
}

fn Figure.belly(self) -> Vec2 { @place - vec2(0, (0.44 + @lift) * @size) }

fn Figure.quad(self) -> Quad { Quad.square(@belly(), @size * 1.4) }

// The color is premultiplied.
fn Figure.color_at(self, place: Vec2, light: Light) -> Rgba {
  at = ((place - @belly()) * vec2(@facing, 1) / @size).rotate(direction(-@tilt))
  painted = @paint(at, light.pixel / @size, light.air.time)
  from_feet = (place - @place) / @size
  above_snow = smoothstep(0.1, 0.07, from_feet.y + from_feet.x * from_feet.x * 0.4)

  // It's kept a little brighter than its surroundings, so that it can be found at night.
  glow = light.on(shading.white, 0.4) * 0.7 + shading.gray(0.35)
  body = painted * glow.opaque() * above_snow
  shadow = smoothstep(0.05, -0.06, oval(from_feet, vec2(0, 0.02), vec2(0.42, 0.12))) * @shadow
  ripple = fract(light.air.time * 0.6)
  ring =
    smoothstep(0.1, 0.04, abs(at.length() - 0.7 - ripple * 0.6)) * (1 - ripple * ripple) * @beacon
  body + ((light.shade * 0.4).opaque() * shadow).mix(@scarf.opaque(), ring) * (1 - body.a)
}

// `pixel` is a pixel's size in the figure's units.
data Brush { pixel: F32, color: Rgba = transparent }

fn Brush.dab(edit self, distance: F32, color: Rgb) {
  @color = @color.mix(color.opaque(), saturate(0.5 - distance / @pixel))
}

fn Brush.outline(edit self, distance: F32, color: Rgb) {
  @dab(distance - max(0.016, @pixel * 1.1), ink)
  @dab(distance, color)
}

fn Figure.paint(self, at: Vec2, pixel: F32, time: F32) -> Rgba {
  tufts = abs(fract(at.y * 9 + abs(at.x) * 5) - 0.7) * 0.03
  fur = rgb(1.5, 1.5, 1.45).mix(rgb(0.6, 0.72, 0.95), smoothstep(-0.2, 0.55, at.y - at.x * 0.7))
  (back, front) = (vec2(-0.19, -0.13), vec2(0.2, -0.13))
  back_hand = back + direction(1.95 + @reach + @swing * 0.6) * 0.34
  front_hand = front + direction(1.2 - @reach - @swing * 0.6) * 0.34

  var brush = Brush { pixel }
  flutter = vec2(0, sin(at.x * 18 + time * 9) * 0.025)
  brush.outline(limb(at + flutter, vec2(-0.1, -0.21), vec2(-0.5, -0.28), 0.04), @scarf)
  brush.outline(limb(at, front, front_hand, 0.085) + tufts, fur * 0.8)
  for k in 0..2 {
    side = F32(k) * 2 - 1
    foot = vec2(side * (0.12 + @swing * 0.13), 0.4 - max(@swing * side, 0) * 0.05)
    brush.outline(oval(at, foot + vec2(0.05, 0.02), vec2(0.12, 0.055)), skin)
    brush.outline(limb(at, vec2(side * 0.1, 0.15), foot - vec2(0, 0.07), 0.1) + tufts, fur)
  }

  brush.outline(
    limb(vec2(abs(at.x - 0.03), at.y), vec2(0.13, -0.48), vec2(0.2, -0.58), 0.028),
    rgb(0.9, 0.6, 0.25),
  )
  brush.outline(
    min(oval(at, vec2(0, 0), vec2(0.28, 0.3)), disc(at, vec2(0.03, -0.35), 0.21)) + tufts,
    fur,
  )
  brush.outline(limb(at, back, back_hand, 0.085) + tufts, fur)
  brush.outline(
    limb(at + vec2(0, at.x * at.x), vec2(-0.17, -0.17), vec2(0.2, -0.15), 0.045),
    @scarf,
  )
  brush.paint_face(at - vec2(0.07, -0.35), time)
  brush.color
}

fn Brush.paint_face(edit self, at: Vec2, time: F32) {
  mirrored = vec2(abs(at.x), at.y)
  openness = 0.15 + smoothstep(0, 0.04, abs(fract(time * 0.27) - 0.5))
  @dab(oval(at, vec2(0, 0), vec2(0.135, 0.11)), skin)
  @dab(oval(mirrored, vec2(0.055, -0.025), vec2(0.038, 0.036 * openness)), rgb(2, 2, 2))
  @dab(oval(vec2(abs(at.x - 0.01), at.y), vec2(0.055, -0.022), vec2(0.022, 0.022 * openness)), ink)
  @dab(limb(mirrored, vec2(0, 0.06), vec2(0.05, 0.045), 0.011), ink)
}
