// The terrain, its snow and its winter, and the question of where that snow will crack.
import shading { Vec2 }
import ./rules/crack { Crack }
import ./rules/grid { Cell, cell_count }
import ./rules/snowpack { Snowpack }
import ./rules/stress { Weakness }
import ./terrain { Terrain }
import ./weather { Day }

// `today` is the last day whose weather has reached the snow.
pub type Mountain {
  pub readonly land: Terrain,
  pub readonly winter: List<Day>,
  pub readonly today: Int = 0,
  pub pack: Snowpack,
}

pub fn Mountain.new(seed: Int) -> Mountain {
  land = Terrain(seed)
  Mountain { pack: weather.first_snow(land), land, winter: weather.make_winter(seed) }
}

pub fn Mountain.weather_until(edit self, day: Int) {
  while @today < day {
    @today += 1
    @winter[@today].act_on(edit @pack, @land)
  }
}

pub fn Mountain.weaknesses(self, cell: Cell) -> List<Weakness> {
  stress.weaknesses(@pack.columns[cell], (@land.slopes[cell] * 100).to_int_clamped(), @today)
}

pub fn Mountain.weakest(self, cell: Cell) -> Weakness? {
  @weaknesses(cell).min_by(weak => weak.margin())
}

pub fn Mountain.frost_of(self, day: Int, cell: Cell) -> Weakness? {
  @weaknesses(cell).first_where(weak => weak.day == day)
}

// A crack in the frost of one night.
pub data Fracture { frost_day: Int, crack: Crack }

// Puts a load on the weakest snow within `radius` of a spot. This is none if the snow holds.
pub fn Mountain.strike(self, spot: Vec2, radius: Int, load: Size) -> Fracture? {
  // The crack is told that a cell is weak only if it really has that night's frost.
  claim if result is some(fracture) {
    every cell in 0..cell_count {
      fracture.crack.strengths[cell] is none or any layer in @pack.columns[cell].layers {
        layer.grain == :frost and layer.day == fracture.frost_day
      }
    }
  }

  (origin, weakest) = try terrain.cells_around(spot, radius)
    .filter_map(cell => (cell, try @weakest(cell)))
    .min_by(((_, weak)) => weak.margin())
  if load <= weakest.margin() { return none }

  layer = List.filled_by(cell_count, cell => @frost_of(weakest.day, cell))
  var loads = layer.map(weak => Size(weak?.load else 0))
  loads[origin] += load
  Fracture {
    frost_day: weakest.day,
    crack: try Crack.start(layer.map(weak => weak?.strength), loads, origin),
  }
}
