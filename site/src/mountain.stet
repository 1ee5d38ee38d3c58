// The terrain, its snow and its winter, and the question of where that snow will crack.
import shading { Vec2 }
import ./rules/crack { Crack }
import ./rules/grid { Cell, cell_count }
import ./rules/snowpack { Snowpack }
import ./rules/stress { Weakness }
import ./terrain { Terrain }
import ./weather { Day }

// `today` is the last day whose weather has reached the snow.
pub type Mountain {
  pub readonly land: Terrain,
  pub readonly winter: List<Day>,
  pub readonly today: Int = 0,
  pub pack: Snowpack,
}

pub fn Mountain.new(seed: Int) -> Mountain {
  claim result.pack.altitudes == result.land.altitudes()
  claim result.pack.sliding.is_empty() and result.pack.airborne == 0

  land = Terrain(seed)
  Mountain { pack: weather.first_snow(land), land, winter: weather.make_winter(seed) }
}

pub fn Mountain.weather_until(edit self, day: Int) {
  claim weather.is_weathered(old @pack, @pack) and identical(@land, old @land)
  claim @today == max(old @today, day)
  claim if old @pack.airborne == 0 { @pack.airborne == 0 }

  while @today < day {
    @today += 1
    @winter[@today].act_on(edit @pack, @land)
  }
}

pub fn Mountain.weaknesses(self, cell: Cell) -> List<Weakness> {
  stress.weaknesses(@pack.columns[cell], (@land.slopes[cell] * 100).to_int_clamped(), @today)
}

pub fn Mountain.weakest(self, cell: Cell) -> Weakness? {
  claim (result is none) == @weaknesses(cell).is_empty()
  claim if result is some(weak) {
    @weaknesses(cell).has(weak)
      and every other in @weaknesses(cell) { weak.margin() <= other.margin() }
  }

  @weaknesses(cell).min_by(weak => weak.margin())
}

pub fn Mountain.frost_of(self, day: Int, cell: Cell) -> Weakness? {
  claim (result is none) == every weak in @weaknesses(cell) { weak.day != day }
  claim if result is some(weak) { @weaknesses(cell).has(weak) and weak.day == day }

  @weaknesses(cell).first_where(weak => weak.day == day)
}

// A crack finds its layer by date, so no two frosts in a column may have the same one.
pub spec fn Mountain.has_one_frost_a_night(self, cell: Cell) -> Bool {
  layers = @pack.columns[cell].layers
  every i in 0..layers.size {
    every j in 0..i {
      layers[i].grain != :frost or layers[j].grain != :frost or layers[i].day != layers[j].day
    }
  }
}

// A crack in the frost of one night.
pub data Fracture { frost_day: Int, crack: Crack }

// Puts a load on the weakest snow within `radius` of a spot. This is none if the snow holds.
pub fn Mountain.strike(self, spot: Vec2, radius: Int, load: Size) -> Fracture? {
  // The crack is told that a cell is weak only if it really has that night's frost.
  claim if result is some(fracture) {
    every cell in 0..cell_count {
      fracture.crack.strengths[cell] is none or any layer in @pack.columns[cell].layers {
        layer.grain == :frost and layer.day == fracture.frost_day
      }
    }
  }

  // It has each cell's true strength and true load, and the blow is added only where it starts.
  claim if result is some(fracture) {
    fracture.crack.thrown == 0
      and fracture.crack.breaks is [first]
      and every cell in 0..cell_count {
        frost = @frost_of(fracture.frost_day, cell)
        fracture.crack.strengths[cell] == frost?.strength
          and fracture.crack.loads[cell]
            == (frost?.load else 0) + (if cell == first.cell { load } else { 0 })
      }
  }

  // It starts in the weakest frost within reach.
  spec reached = terrain.cells_around(spot, radius)
  claim if result is some(fracture) {
    fracture.crack.breaks is [first]
      and reached.has(first.cell)
      and @weakest(first.cell) is some(start)
      and start.day == fracture.frost_day
      and every cell in reached {
        if @weakest(cell) is some(weak) { start.margin() <= weak.margin() }
      }
  }

  // The snow holds just when all the frost within reach can bear the load.
  claim if every cell in reached { @has_one_frost_a_night(cell) } {
    (result is none) == every cell in reached {
      if @weakest(cell) is some(weak) { load <= weak.margin() }
    }
  }

  (origin, weakest) = try terrain.cells_around(spot, radius)
    .filter_map(cell => (cell, try @weakest(cell)))
    .min_by(((_, weak)) => weak.margin())
  if load <= weakest.margin() { return none }

  prove if @has_one_frost_a_night(origin) { @frost_of(weakest.day, origin) == weakest }
  layer = List.filled_by(cell_count, cell => @frost_of(weakest.day, cell))
  var loads = layer.map(weak => Size(weak?.load else 0))
  loads[origin] += load
  Fracture {
    frost_day: weakest.day,
    crack: try Crack.start(layer.map(weak => weak?.strength), loads, origin),
  }
}
