// The stack of snow at one spot. A unit of snow is a millimeter of depth on one cell.

// Frost is the weak grain. Once a crack has run through it, whatever stays behind is crushed.
pub table Grain | label: Str {
  old           | "Old snow"
  powder        | "Storm snow"
  slab          | "Wind slab"
  frost         | "Fragile frost"
  crushed       | "Crushed frost"
  crust         | "Ice crust"
  debris        | "Debris"
}

// `day` is the day of the winter on which the layer was laid.
pub data Layer { grain: Grain, day: Int, depth: Int } where depth > 0

pub fn total_depth(layers: [Layer]) -> Int { layers.sum(layer => layer.depth) }

// The layers run from the ground up.
pub type Column { pub readonly layers: List<Layer> = [], pub readonly depth: Int = 0 }
  claim @depth == @layers.sum(layer => layer.depth)

pub fn Column.new() -> Column { Column {} }

// ## What may happen to a column

// `depth` more snow of this grain and day is on top, and nothing else has changed.
pub spec fn is_laid(before: [Layer], after: [Layer], grain: Grain, day: Int, depth: Int) -> Bool {
  if depth == 0 { return after == before }
  top = after.last() else return false
  if top.grain != grain or top.day != day { return false }
  if before.last() is some(under) and under.grain == grain and under.day == day {
    after == before[..before.size - 1] + [top] and top.depth == under.depth + depth
  } else {
    after == before + [top] and top.depth == depth
  }
}

// Any amount of this snow has been laid on top, or none.
pub spec fn is_topped(before: Column, after: Column, grain: Grain, day: Int) -> Bool {
  after.depth >= before.depth
    and is_laid(before.layers, after.layers, grain, day, after.depth - before.depth)
}

// As much as `most` has gone from the top layer, and nothing else has changed.
pub spec fn is_scraped(before: [Layer], after: [Layer], most: Int) -> Bool {
  top = before.last() else return after == before
  buried = before[..before.size - 1]
  if most >= top.depth { return after == buried }
  left = after.last() else return false
  after == buried + [left]
    and left.grain == top.grain
    and left.day == top.day
    and left.depth == top.depth - most
}

// The layer at `level` is crushed, with its day and depth, and nothing else has changed.
pub spec fn is_crushed(before: [Layer], after: [Layer], level: Int) -> Bool {
  0 <= level < before.size
    and after == before.with_item_at(level, Layer { ..before[level], grain: :crushed })
}

// Nothing has gone but storm snow that had only storm snow on it. Any other layer is where it was,
// on the same layers, and is at least as thick.
pub spec fn loses_only_powder(before: [Layer], after: [Layer]) -> Bool {
  every k, layer in before {
    if layer.grain != :powder {
      k < after.size
        and after[..k] == before[..k]
        and after[k].grain == layer.grain
        and after[k].day == layer.day
        and after[k].depth >= layer.depth
    }
  }
}

// ## Changing a column

// Puts snow on top. More of the same day's grain thickens the top layer.
pub fn Column.lay(edit self, layer: Layer) {
  claim is_laid(old @layers, @layers, layer.grain, layer.day, layer.depth)

  var depth = layer.depth
  if @layers.last() is some(top) and top.grain == layer.grain and top.day == layer.day {
    depth += top.depth
    _ = @layers.pop()
  }

  @layers.push(Layer { ..layer, depth })
  @depth += layer.depth
}

// Takes up to `most` from the top layer, and returns how much that was.
pub fn Column.scrape(edit self, most: Size) -> Int {
  claim is_scraped(old @layers, @layers, most)
  claim result == min(most, (old @layers).last()?.depth else 0)

  top = @layers.pop() else return 0
  taken = min(top.depth, most)
  if taken < top.depth { @layers.push(Layer { ..top, depth: top.depth - taken }) }
  @depth -= taken
  taken
}

// Takes off the layer at `level` and all that lies on it, and returns how much that was.
pub fn Column.shear(edit self, level: Size) -> Int {
  require level < @layers.size
  claim @layers == (old @layers)[..level]
  claim result > 0 and @depth == old @depth - result

  taken = total_depth(@layers[level..])
  @layers.truncate(level)
  @depth -= taken
  taken
}

pub fn Column.crush(edit self, level: Size) {
  require level < @layers.size
  claim is_crushed(old @layers, @layers, level)

  @layers[level].grain = :crushed
}
