// Three cubs who are stranded on the ridges, and the cave that they want to get home to. They're
// too light to crack the snow by themselves, and too timid to cross it, so the yeti carries them.
import shading { Vec2, sign, vec2 }
import ./terrain { Terrain }
import ./yeti { Yeti }

pub const cub_count = 3

// These are in cells and seconds.
const greeting_distance = 7
const cub_speed = 11
const hop_seconds = 0.3

// The cubs are listed from left to right, and a rescue takes them in this order.
const turns = [0, 2, 1]

// An absent cub is nowhere on the mountain yet.
pub type Plight = absent | stranded | riding | home

// A cub's leap onto the yeti, which is only for show. `progress` goes from 0 to 1.
pub data Hop { from: Vec2, progress: F32 = 0 }

// `perch` is where it goes when it isn't riding. A rider's `spot` is the yeti's.
pub data Cub {
  spot: Vec2,
  perch: Vec2,
  plight: Plight = :stranded,
  facing: F32 = -1,
  hop: Hop? = none,
}

pub type Family { pub readonly cubs: List<Cub>, pub readonly cave: Vec2 }

pub fn Family.new(land: Terrain, plight: Plight = :stranded) -> Family {
  perches = [vec2(36, 34), vec2(86, 14), vec2(134, 30)].map(spot => ridge_near(spot, land))
  Family {
    cubs: perches.map(perch => Cub { spot: perch, perch, plight }),
    cave: ridge_near(vec2(176, 18), land),
  }
}

fn ridge_near(spot: Vec2, land: Terrain) -> Vec2 {
  row = List.filled_by(33, k => terrain.keep_inside(spot + vec2(F32(k - 16), 0), margin: 10))
  row.max_by(near => land.exposures[terrain.cell_under(near)] - (near - spot).length() * 0.01)
    else panic("the row is never empty")
}

pub fn Family.count(self, plight: Plight) -> Int { @cubs.count(cub => cub.plight == plight) }

pub fn Family.riders(self) -> Size {
  claim result == @cubs.count(cub => cub.plight == :riding)

  @count(:riding)
}

pub fn Family.turn_up(edit self, turn: Int) {
  edit cub = @cubs[turns[turn]]
  if cub.plight == :absent { cub.plight = :stranded }
}

// Puts every cub that isn't home on its ridge.
pub fn Family.strand(edit self) {
  for edit cub in @cubs {
    if cub.plight != :home { (cub.plight, cub.spot) = (:stranded, cub.perch) }
  }
}

// A cub climbs onto a free yeti that's within seven cells, and rides until the yeti is swept away
// or is within seven cells of the cave.
pub spec fn next_plight(cub: Cub, yeti: Yeti, cave: Vec2) -> Plight {
  match cub.plight {
    :stranded if yeti.pose is :standing | :walking and (yeti.spot - cub.spot).length() < 7 =>
      :riding
    :riding if yeti.pose is :tumbling | :buried => :stranded
    :riding if (yeti.spot - cave).length() < 7 => :home
    else => cub.plight
  }
}

// No rider is left behind, or is carried down by a slide.
pub spec fn Family.keeps_up_with(self, yeti: Yeti) -> Bool {
  every cub in @cubs {
    if cub.plight == :riding { identical(cub.spot, yeti.spot) and not yeti.is_caught() }
  }
}

pub fn Family.step(edit self, yeti: Yeti, land: Terrain, seconds: F32) {
  claim @cubs.size == old @cubs.size
  claim every k, was in old @cubs { @cubs[k].plight == next_plight(was, yeti, @cave) }
  claim @keeps_up_with(yeti)

  for k, edit cub in @cubs {
    match cub.plight {
      :stranded if yeti.is_free() and is_near(yeti, cub.spot) =>
        (cub.plight, cub.hop) = (:riding, Hop { from: cub.spot })
      :riding if yeti.is_caught() =>
        (cub.plight, cub.perch) = (:stranded, ridge_near(yeti.spot, land))
      :riding if is_near(yeti, @cave) =>
        (cub.plight, cub.perch) = (:home, @cave + vec2(F32(k - 1) * 5, 4))
      else => {}
    }

    if cub.plight == :riding { cub.ride(yeti, seconds) } else { cub.run_to_perch(seconds) }
  }
}

fn is_near(yeti: Yeti, spot: Vec2) -> Bool { (yeti.spot - spot).length() < greeting_distance }

fn Cub.ride(edit self, yeti: Yeti, seconds: F32) {
  @spot = yeti.spot
  if edit @hop is some(hop) { hop.progress = min(hop.progress + seconds / hop_seconds, 1) }
}

fn Cub.run_to_perch(edit self, seconds: F32) {
  way = @perch - @spot
  distance = min(way.length() - 0.1, cub_speed * seconds)
  if distance <= 0 { return }
  @spot += way.normalize_or_zero() * distance
  if way.x.abs() > 0.5 { @facing = sign(way.x) }
}
