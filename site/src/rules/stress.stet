// How hard the snow at one spot pulls on its buried frost, and how much that frost can bear. Loads
// and strengths are measured in units of snow. `steepness` is the slope, in percent.
import ./column { Column }

// Under less snow than this, frost has no slab to carry a crack.
pub const thinnest_slab = 120

// A buried layer of frost. `level` is its position in the column, and `cover` the snow on it.
pub data Weakness { level: Size, day: Int, cover: Int, load: Int, strength: Int }

// How much more load it can bear.
pub fn Weakness.margin(self) -> Int { @strength - @load }

// How much snow lies on the layer at `level`.
pub spec fn cover_of(column: Column, level: Int) -> Int {
  require 0 <= level < column.layers.size

  column.layers[level + 1..].sum(layer => layer.depth)
}

pub fn weaknesses(column: Column, steepness: Int, today: Int) -> List<Weakness> {
  // Only frost is ever weak.
  claim every weak in result {
    weak.level < column.layers.size
      and column.layers[weak.level].grain == :frost
      and column.layers[weak.level].day == weak.day
  }

  // Its load is the part of the snow above it that pulls down the slope, and never more than that
  // snow.
  claim every weak in result {
    weak.cover == cover_of(column, weak.level)
      and weak.cover >= 120
      and weak.load == weak.cover * min(steepness, 80) / 100
      and weak.load <= weak.cover
  }

  // No frost under a slab is overlooked, or counted twice.
  claim result.all_distinct(weak => weak.level)
  claim every level, layer in column.layers {
    if layer.grain == :frost and cover_of(column, level) >= 120 {
      any weak in result { weak.level == level }
    }
  }

  var found = List<Weakness>(), cover = 0, bridging = 0
  for level, layer in reverse column.layers {
    invariant every weak in found { weak.level >= level }

    if layer.grain == :frost and cover >= thinnest_slab {
      // Frost bonds slowly with age and pressure, and tall crystals are the weakest.
      strength = 250 + (today - layer.day) * 4 + cover * 64 / 100 + bridging - layer.depth * 5
      found.push(Weakness {
        level,
        day: layer.day,
        cover,
        load: cover * min(steepness, 80) / 100,
        strength,
      })
    }

    cover += layer.depth
    bridging += stiffness(layer.grain) * layer.depth / 10
  }

  found
}

// Hard snow spreads a load, and so shields what's under it.
table stiffness(grain: column.Grain) -> Int {
  :crust  => 20
  :debris => 10
  else    => 0
}
