// A winter of made-up weather, and what each day of it does to the snow.
import random
import shading { Vec2, noise, smoothstep, vec2 }
import ./rules/column { Grain, Layer, loses_only_powder }
import ./rules/grid { Cell, cell_at, cell_count }
import ./rules/snowpack { Snowpack }
import ./terrain { Terrain, spot_of }

// The winter runs through January and February.
pub const winter_days = 59

// The yeti sets out on this day, which is always fine.
pub const first_lived_day = 40

pub table Sky | label: Str {
  calm        | "Calm"
  storm       | "Snowstorm"
  wind        | "Strong wind"
  frost       | "Cold, clear night"
  sleet       | "Sleet"
}

// `force` is from 0.5 to 1. `heading` is 1 if the air moves to the right, and -1 if to the left.
// `pattern` chooses which parts of the mountain get the most.
pub data Day {
  number: Int,
  sky: Sky,
  force: F32 = 1,
  heading: F32 = 1,
  pattern: Vec2 = Vec2.zero(),
}

pub fn date(day: Int) -> Text {
  if day < 31 { "{day + 1} Jan" } else { "{day - 30} Feb" }
}

// Weather comes in cycles: a cold spell, the storm that ends it, and the wind behind the storm.
pub fn make_winter(seed: Int) -> List<Day> {
  var rng = random.new(seed), skies: List<Sky> = [:calm, :calm]
  while skies.size < winter_days {
    skies.extend([:frost, :storm])
    if rng.chance(0.25) { skies.push(:storm) }
    if rng.chance(0.8) { skies.push(:wind) }
    if rng.chance(0.3) { skies.push(:sleet) }
    skies.grow_by(if skies.size < 36 { 3 + rng.below(3) } else { 1 }, :calm)
  }

  skies.insert(first_lived_day, :calm)
  List.filled_by(winter_days, number => Day {
    number,
    sky: skies[number],
    force: F32(0.5 + rng.float() / 2.0),
    heading: if rng.chance(0.65) { 1 } else { -1 },
    pattern: vec2(F32(rng.float()), F32(rng.float())) * 100,
  })
}

// The mountain as the winter begins, under the snow of autumn.
pub fn first_snow(land: Terrain) -> Snowpack {
  claim result.altitudes == land.altitudes() and result.sliding.is_empty() and result.airborne == 0

  var pack = Snowpack(land.altitudes())
  cover(edit pack, :old, 0, cell => 230 - land.exposures[cell] * 110)
  pack
}

// Weather leaves the ground, the slides and the buried layers alone.
pub spec fn is_weathered(before: Snowpack, after: Snowpack) -> Bool {
  after.altitudes == before.altitudes
    and after.sliding == before.sliding
    and every cell in 0..cell_count {
      loses_only_powder(before.columns[cell].layers, after.columns[cell].layers)
    }
}

pub fn Day.act_on(self, edit pack: Snowpack, land: Terrain) {
  claim is_weathered(old pack, pack)

  // The wind makes no snow, and drops all that it lifts.
  claim if @sky is :calm | :wind { pack.fallen == old pack.fallen }
  claim if old pack.airborne == 0 { pack.airborne == 0 }

  match @sky {
    :calm => {}
    :storm => cover(edit pack, :powder, @number, cell => @force * (150 + @patchiness(cell) * 90))
    :frost => cover(edit pack, :frost, @number, cell => @frost_depth(cell, land))
    :sleet => cover(edit pack, :crust, @number, _ => @force * 30)
    :wind => @blow(edit pack, land)
  }
}

fn cover(edit pack: Snowpack, grain: Grain, day: Int, depth_at: fn(Cell) -> F32) {
  claim is_weathered(old pack, pack) and pack.airborne == old pack.airborne

  for cell in 0..cell_count {
    depth = depth_at(cell).to_int_clamped()
    if depth > 0 { pack.fall(cell, Layer { grain, day, depth }) }
  }
}

fn Day.patchiness(self, cell: Cell) -> F32 {
  spot = spot_of(cell)
  noise(spot * vec2(0.05, 0.065) + @pattern) * 0.85 + noise(spot * 0.2 + @pattern) * 0.15
}

// Frost grows in pools of still air, and never on a ridge.
fn Day.frost_depth(self, cell: Cell, land: Terrain) -> F32 {
  stillness = @patchiness(cell) - smoothstep(0, 0.9, land.exposures[cell]) * 0.55
  if stillness > 0.55 { 13 + (stillness - 0.55) * @force * 70 } else { 0 }
}

// Each of this many cells takes an eighth of what's still on the wind, rounded up. This much leaves
// none.
spec fn room_in(cells: Int) -> Int {
  if cells <= 24 { return cells }
  if cells <= 48 { return 24 + (cells - 24) * 3 }
  if cells <= 72 { return 96 + (cells - 48) * 12 }
  if cells <= 96 { return 384 + (cells - 72) * 48 }
  if cells <= 120 { return 1536 + (cells - 96) * 192 }
  6144 + (cells - 120) * 768
}

// The wind crosses each row, lifting powder from the ridges and dropping it in the gullies.
fn Day.blow(self, edit pack: Snowpack, land: Terrain) {
  claim is_weathered(old pack, pack) and pack.fallen == old pack.fallen
  claim if old pack.airborne == 0 { pack.airborne == 0 }

  for y in 0..grid.height {
    row = List.filled_by(
      grid.width,
      k => cell_at(if @heading > 0 { k } else { grid.width - 1 - k }, y),
    )
    for k, cell in row {
      invariant if old pack.airborne == 0 { pack.airborne <= k * 260 }

      if pack.columns[cell].layers.last()?.grain == :powder {
        pack.scour(cell, (land.exposures[cell] * @force * 260).to_int_clamped(0, 260))
      }

      @drop_in_shelter(edit pack, cell, land)
    }

    // What blows off one side of the mountain is made up by what blows in at the other.
    for cell in row { @drop_in_shelter(edit pack, cell, land) }
    for k, cell in row.sorted_by(cell => land.exposures[cell]) {
      invariant if old pack.airborne == 0 { pack.airborne <= room_in(grid.width - k) }

      pack.drift(cell, pack.airborne.ceil_div(8), @number)
    }
  }
}

fn Day.drop_in_shelter(self, edit pack: Snowpack, cell: Cell, land: Terrain) {
  shelter = -land.exposures[cell]
  pack.drift(cell, (F32(pack.airborne) * shelter * 0.06).to_int_clamped(), @number)
}
