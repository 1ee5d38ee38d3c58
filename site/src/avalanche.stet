// A crack runs, the slab above it lets go, and its blocks slide down and spread into a fan. This
// only proposes where snow goes. The Snowpack moves it, and keeps the rules.
import shading { Vec2, noise, random, smoothstep, sqrt, vec2 }
import ./mountain { Fracture, Mountain }
import ./rules/column { Column, is_crushed, is_topped }
import ./rules/grid { Cell, cell_count }
import ./rules/crack
import ./rules/snowpack { Snowpack }
import ./terrain { Terrain, cell_under, spot_of }

// These are in cells and seconds.
const gravity = 19
const drag = 0.032
const settling_speed = 4
const longest_slide = 12

// A smaller slab is held by its edges, and one on gentler ground stays where it is.
pub const smallest_slab = 12
const gentlest_slide = 0.45

// It takes this many blocks, within this many cells of a spot, to push what stands there. A few
// strays don't.
const fewest_to_push = 4
const pushing_reach = 1.6

// One cell's worth of slab. `parcel` is its number in the Snowpack, `slide_number` says which slide
// it's part of, and `swerve` is how hard the blocks around it shoulder it to one side.
pub data Block {
  parcel: Size,
  slide_number: Int,
  spot: Vec2,
  velocity: Vec2 = Vec2.zero(),
  friction: F32,
  swerve: F32,
  age: F32 = 0,
}

// What came of a crack. `units` of snow slid, which may be none.
pub data Release { frost_day: Int, cells: List<Cell>, units: Int }

// What would come of a crack. `is_underfoot` says whether it would reach the spot that was struck.
pub data Forecast { frost_day: Int, is_underfoot: Bool, would_slide: Bool }

// What the last crack or slide has left on a cell's surface.
pub type Mark = whole | cracked | bare

// Each crack that stops takes the next slide's number, counting from 1, even if no snow leaves.
pub type Avalanche {
  pub readonly marks: List<Mark>,
  pub readonly fracture: Fracture? = none,
  pub readonly blocks: List<Block> = [],
  pub readonly latest_slide: Int = 0,
}
  claim every block in @blocks { block.slide_number <= @latest_slide }
  claim every method { @latest_slide >= old @latest_slide }
  // Every slide ends within twelve seconds.
  claim every block in @blocks { not (block.age > 12) }

// No sliding snow is left without a block to bring it down.
pub spec fn Avalanche.carries(self, pack: Snowpack) -> Bool {
  (every block in @blocks { block.parcel < pack.sliding.size })
    and (every number, parcel in pack.sliding {
      parcel.amount == 0 or any block in @blocks { block.parcel == number }
    })
    and (not @blocks.is_empty() or pack.sliding.is_empty())
}

pub fn Avalanche.new() -> Avalanche { Avalanche { marks: List.filled(cell_count, Mark.whole) } }

pub fn Avalanche.bury_marks(edit self) { @marks.fill(:whole) }

pub fn Avalanche.is_still(self) -> Bool { @fracture is none and @blocks.is_empty() }

// Only one crack runs at a time, though the blocks of several may be sliding.
pub fn Avalanche.strike(edit self, mountain: Mountain, spot: Vec2, radius: Int, load: Size) {
  claim if old @fracture is none {
    identical(@fracture, mountain.strike(spot, radius, load))
  } else {
    identical(self, old self)
  }

  claim identical(@blocks, old @blocks)

  if @fracture is none { @fracture = mountain.strike(spot, radius, load) }
}

// The column has given way at a frost of this date, and all that's under that frost is as it was.
pub spec fn has_failed_at(before: Column, after: Column, frost_day: Int) -> Bool {
  any level, layer in before.layers {
    layer.grain == :frost
      and layer.day == frost_day
      and after.layers.starts_with(before.layers[..level])
      and (after.layers.size == level or after.layers[level].grain == :crushed)
  }
}

pub spec fn has_aged(block: Block, before: [Block], seconds: F32) -> Bool {
  any was in before {
    was.parcel == block.parcel
      and was.slide_number == block.slide_number
      and identical(block.age, was.age + seconds)
  }
}

// This returns a Release on the step in which a crack stops. Debris is dated `day`, which is after
// the mountain's `today` until that day's weather has come.
pub fn Avalanche.step(edit self, edit mountain: Mountain, day: Int, seconds: F32) -> Release? {
  // A crack runs on until it has stopped, and only then does its slab let go.
  claim match old @fracture {
    none => result is none and @fracture is none
    some(was) if was.crack.front_size() > 0 => result is none
      and @fracture is some(now)
      and now.frost_day == was.frost_day
      and now.crack.strengths == was.crack.strengths
      and now.crack.breaks.starts_with(was.crack.breaks)
      and now.crack.thrown == was.crack.breaks.size
    some(was) => @fracture is none
      and result is some(release)
      and release.frost_day == was.frost_day
      and release.cells == was.crack.breaks.map(broken => broken.cell)
      and (release.cells.size >= smallest_slab or release.units == 0)
  }

  // Snow leaves only a cell that cracked, at the frost that cracked. Any other can only gain
  // debris.
  claim every cell in 0..cell_count {
    (was, now) = ((old mountain).pack.columns[cell], mountain.pack.columns[cell])
    is_topped(was, now, :debris, day)
      or (result is some(release)
        and release.cells.has(cell)
        and has_failed_at(was, now, release.frost_day))
  }

  // A slide makes no snow, and gives none to the wind.
  claim mountain.pack.fallen == (old mountain).pack.fallen
  claim mountain.pack.airborne == (old mountain).pack.airborne

  // Sliding snow is never abandoned, and each block gets older until its slide ends.
  claim if (old self).carries((old mountain).pack) { @carries(mountain.pack) }
  claim every block in @blocks {
    has_aged(block, old @blocks, seconds)
      or (result is not none and block.age == 0 and block.slide_number > old @latest_slide)
  }

  @slide_blocks(edit mountain, day, seconds)
  if edit @fracture is some(running) and running.crack.front_size() > 0 {
    for _ in 0..running.crack.front_size() { running.crack.spread() }
    for broken in running.crack.breaks { @marks[broken.cell] = :cracked }
    return none
  }

  @let_go(edit mountain, try @fracture.take())
}

fn Avalanche.slide_blocks(edit self, edit mountain: Mountain, day: Int, seconds: F32) {
  claim every cell in 0..cell_count {
    is_topped((old mountain).pack.columns[cell], mountain.pack.columns[cell], :debris, day)
  }

  claim if (old self).carries((old mountain).pack) { @carries(mountain.pack) }
  claim every block in @blocks { has_aged(block, old @blocks, seconds) }

  for k, edit block in @blocks {
    invariant every j in 0..k {
      @blocks[j].parcel == (old @blocks)[j].parcel
        and @blocks[j].slide_number == (old @blocks)[j].slide_number
        and identical(@blocks[j].age, (old @blocks)[j].age + seconds)
    }

    invariant every done in @blocks[..k] {
      done.parcel < mountain.pack.sliding.size
        and (not (done.age > longest_slide) or mountain.pack.sliding[done.parcel].amount == 0)
    }

    block.slide(mountain.land, seconds)
    mountain.pack.carry(block.parcel, cell_under(block.spot))
    shed = block.shedding(mountain.pack.sliding[block.parcel].amount, mountain.land)
    mountain.pack.settle(block.parcel, shed, day)
  }

  @blocks.retain(block => mountain.pack.sliding[block.parcel].amount > 0)
  if @blocks.is_empty() { mountain.pack.forget_settled() }
}

// A cracked cell's slab leaves at the frost that cracked, if the slab is large enough and the
// ground steep enough. Otherwise that frost is crushed where it lies.
spec fn has_let_go(
  before: Mountain,
  after: Mountain,
  cell: Cell,
  frost_day: Int,
  slab_size: Int,
) -> Bool {
  (was, now) = (before.pack.columns[cell].layers, after.pack.columns[cell].layers)
  weak = before.frost_of(frost_day, cell) else return now == was
  below = cell_under(spot_of(cell) + vec2(0, 1))
  if slab_size >= 12
      and before.land.slopes[cell] > gentlest_slide
      and before.pack.altitudes[below] < before.pack.altitudes[cell] {
    now == was[..weak.level]
  } else {
    is_crushed(was, now, weak.level)
  }
}

fn Avalanche.let_go(edit self, edit mountain: Mountain, fracture: Fracture) -> Release {
  claim result.frost_day == fracture.frost_day
  claim result.cells == fracture.crack.breaks.map(broken => broken.cell)
  claim every cell in result.cells {
    has_let_go(old mountain, mountain, cell, fracture.frost_day, result.cells.size)
  }

  // Snow that didn't crack isn't touched.
  claim every cell in 0..cell_count {
    result.cells.has(cell)
      or identical(mountain.pack.columns[cell], (old mountain).pack.columns[cell])
  }

  // The news tells how much snow really left.
  claim if result.cells.size < smallest_slab { result.units == 0 }
  claim result.units
    == (old mountain).pack.columns.sum(stack => stack.depth)
      - mountain.pack.columns.sum(stack => stack.depth)

  claim if (old self).carries((old mountain).pack) { @carries(mountain.pack) }

  cells = fracture.crack.breaks.map(broken => broken.cell)
  @latest_slide += 1
  var units = 0
  for k, cell in cells {
    invariant every other in 0..cell_count {
      cells[..k].has(other)
        or identical(mountain.pack.columns[other], (old mountain).pack.columns[other])
    }

    invariant every done in cells[..k] {
      has_let_go(old mountain, mountain, done, fracture.frost_day, cells.size)
    }

    // The wind may have stripped this cell while the crack ran.
    weak = mountain.frost_of(fracture.frost_day, cell) else continue
    below = cell_under(spot_of(cell) + vec2(0, 1))
    if can_slide(mountain.land, cell, cells.size)
        and mountain.pack.release(cell, weak.level, below) is some(parcel) {
      units += mountain.pack.sliding[parcel].amount
      @blocks.push(Block.new(parcel, @latest_slide, cell))
      @marks[cell] = :bare
    } else {
      mountain.pack.crush(cell, weak.level)
    }
  }

  Release { frost_day: fracture.frost_day, cells, units }
}

fn can_slide(land: Terrain, cell: Cell, slab_size: Int) -> Bool {
  slab_size >= smallest_slab and land.slopes[cell] > gentlest_slide
}

// Runs the crack that a strike would start to its end, without touching the snow. This is none if
// the snow would hold.
pub fn forecast(mountain: Mountain, spot: Vec2, radius: Int, load: Size) -> Forecast? {
  claim terminates
  claim result?.frost_day == mountain.strike(spot, radius, load)?.frost_day

  var fracture = try mountain.strike(spot, radius, load)
  while fracture.crack.front_size() > 0 {
    decreases cell_count - fracture.crack.thrown

    fracture.crack.spread()
    proof crack.is_bounded(fracture.crack)
  }

  cells = fracture.crack.breaks.map(broken => broken.cell)
  Forecast {
    frost_day: fracture.frost_day,
    is_underfoot: cells.has(cell_under(spot)),
    would_slide: cells.any(cell => can_slide(mountain.land, cell, cells.size)),
  }
}

// Neighbors have nearly the same friction, so the slab tears into rafts before it crumbles.
fn Block.new(parcel: Size, slide_number: Int, cell: Cell) -> Block {
  spot = spot_of(cell)
  friction = 0.19 + noise(spot * 0.3) * 0.16 + random(cell) * 0.06
  swerve = random(cell + 50_000) - random(cell + 90_000)
  Block { parcel, slide_number, spot, friction, swerve }
}

fn Block.slide(edit self, land: Terrain, seconds: F32) {
  claim @parcel == old @parcel and @slide_number == old @slide_number
  claim identical(@age, old @age + seconds)

  downhill = land.downhill(@spot)
  speed = @velocity.length()

  // A gully's walls hold the flow together, and it fans out where the ground opens.
  turn = @swerve * (0.45 + smoothstep(0.85, 0.5, downhill.length()) * 0.6)
  @velocity = @velocity.rotate(shading.direction(turn * seconds))
  @velocity += downhill * (gravity * seconds / sqrt(1 + downhill.length_squared()))

  braking = (@friction * gravity + drag * speed * speed) * seconds
  @velocity = @velocity.normalize_or_zero() * max(@velocity.length() - braking, 0)
  moved = @spot + @velocity * seconds
  @spot = terrain.keep_inside(moved)
  if @spot.x != moved.x { @velocity.x *= -0.5 }
  @age += seconds
}

// A block leaves a thin track on the steeps, and spills the rest as the ground levels out.
fn Block.shedding(self, amount: Int, land: Terrain) -> Int {
  claim if @age > longest_slide { result == amount }

  speed = @velocity.length()
  if @age < 1.2 { return 0 }
  if speed < 0.5 or @age > longest_slide { return amount }
  if speed < settling_speed { return amount / 20 + 1 }
  if land.slopes[cell_under(@spot)] < 0.5 { return amount / 110 + 1 }
  if amount > 200 { 1 } else { 0 }
}

// Snow from a slide after the one numbered `after` is within 1.6 cells of the spot.
pub spec fn Avalanche.has_snow_at(self, spot: Vec2, after: Int) -> Bool {
  any block in @blocks {
    block.slide_number > after and not ((block.spot - spot).length_squared() > 1.6 * 1.6)
  }
}

// The mean velocity of the snow that's sliding past a spot, if there's enough of it to push. Only
// the slides after the one numbered `after` count.
pub fn Avalanche.flow_at(self, spot: Vec2, after: Int = 0) -> Vec2? {
  claim if result is not none { @has_snow_at(spot, after) }

  var sum = Vec2.zero(), count = 0
  for block in @blocks {
    if block.slide_number <= after { continue }
    if (block.spot - spot).length_squared() > pushing_reach * pushing_reach { continue }
    sum += block.velocity
    count += 1
  }

  if count >= fewest_to_push { sum / F32(count) } else { none }
}
