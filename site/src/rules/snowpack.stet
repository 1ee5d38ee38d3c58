// All the snow on the mountain. Other modules can only move it through these methods, so the rules
// here hold whatever the weather and the avalanches do.
import ./column { Column, Layer, is_crushed, is_laid, is_scraped }
import ./grid { Cell, cell_count }

// Debris runs off a cell whose snow is this much deeper and higher than a neighbor's.
const steepest_heap = 1000

// Snow that has left the cell `from`, and is sliding over the cell `over`. `bed` is the altitude at
// which its lowest unit lay.
pub data Parcel { from: Cell, bed: Int, over: Cell, amount: Int }

// `altitudes` are those of the ground, in the same millimeters as the snow's depth.
pub type Snowpack {
  pub readonly altitudes: List<Int>,
  pub readonly columns: List<Column>,
  pub readonly sliding: List<Parcel> = [],
  pub readonly airborne: Int = 0,
  pub readonly fallen: Int = 0,
} where altitudes.size == cell_count and columns.size == cell_count
  // Every unit that has ever fallen is lying somewhere, sliding or on the wind.
  claim @fallen
    == @columns.sum(column => column.depth) + @sliding.sum(parcel => parcel.amount) + @airborne
  claim @airborne >= 0 and every parcel in @sliding { parcel.amount >= 0 }
  // Sliding snow is always over lower ground than it left.
  claim every parcel in @sliding { @altitudes[parcel.over] < @altitudes[parcel.from] }
  // The ground never moves, and only `fall` makes snow.
  claim every method { @altitudes == old @altitudes }
  claim every method except [fall] { @fallen == old @fallen }

// Every column but the one at `cell` has just the layers that it had.
spec fn differ_only_at(before: [Column], after: [Column], cell: Int) -> Bool {
  after.size == before.size
    and every other in 0..before.size { other == cell or identical(after[other], before[other]) }
}

pub fn Snowpack.new(take altitudes: List<Int>) -> Snowpack {
  require altitudes.size == cell_count
  claim result.altitudes == altitudes and result.fallen == 0
  claim result.sliding.is_empty() and result.airborne == 0
  claim every column in result.columns { column.layers.is_empty() }

  Snowpack { altitudes, columns: List.filled(cell_count, Column()) }
}

// The altitude of the top of a cell's snow.
fn Snowpack.surface(self, cell: Cell) -> Int { @altitudes[cell] + @columns[cell].depth }

// Whether the ground is lower in the next row. On a real mountain, only the last row's isn't.
fn Snowpack.has_way_down(self, cell: Cell) -> Bool {
  cell + grid.width < cell_count and @altitudes[cell + grid.width] < @altitudes[cell]
}

// ## Weather

// This is the only way for new snow to reach the mountain.
pub fn Snowpack.fall(edit self, cell: Cell, layer: Layer) {
  claim @fallen == old @fallen + layer.depth
  claim is_laid(
    (old @columns)[cell].layers,
    @columns[cell].layers,
    layer.grain,
    layer.day,
    layer.depth,
  )
  claim differ_only_at(old @columns, @columns, cell)
  claim @sliding == old @sliding and @airborne == old @airborne

  @columns[cell].lay(layer)
  @fallen += layer.depth
}

// The wind picks up as much as `most` from a cell's top layer.
pub fn Snowpack.scour(edit self, cell: Cell, most: Size) {
  claim is_scraped((old @columns)[cell].layers, @columns[cell].layers, most)
  claim differ_only_at(old @columns, @columns, cell) and @sliding == old @sliding
  claim old @airborne <= @airborne <= old @airborne + most

  @airborne += @columns[cell].scrape(most)
}

// The wind puts down as much as `most`, as a slab.
pub fn Snowpack.drift(edit self, cell: Cell, most: Int, day: Int) {
  spec dropped = max(min(most, old @airborne), 0)
  claim is_laid((old @columns)[cell].layers, @columns[cell].layers, :slab, day, dropped)
  claim differ_only_at(old @columns, @columns, cell) and @sliding == old @sliding
  claim @airborne == old @airborne - dropped

  depth = min(most, @airborne)
  if depth <= 0 { return }
  @columns[cell].lay(Layer { grain: :slab, day, depth })
  @airborne -= depth
}

// ## Avalanches

// Sets the layer at `level`, and all that lies on it, sliding toward the cell `over`. It returns
// the parcel's number, or none if that cell isn't lower.
pub fn Snowpack.release(edit self, from: Cell, level: Size, over: Cell) -> Size? {
  require level < @columns[from].layers.size
  claim (result is none) == (@altitudes[over] >= @altitudes[from])
  claim if result is none { identical(self, old self) }
  claim differ_only_at(old @columns, @columns, from) and @airborne == old @airborne
  claim if result is some(number) {
    @columns[from].layers == (old @columns)[from].layers[..level]
      and number == old @sliding.size
      and @sliding.size == number + 1
      and @sliding[..number] == old @sliding
      and @sliding[number].from == from
      and @sliding[number].bed == @altitudes[from] + @columns[from].depth
      and @sliding[number].over == over
      and @sliding[number].amount == (old @columns)[from].depth - @columns[from].depth
      and @sliding[number].amount > 0
  }

  if @altitudes[over] >= @altitudes[from] { return none }
  amount = @columns[from].shear(level)
  @sliding.push(Parcel { from, bed: @altitudes[from] + @columns[from].depth, over, amount })
  @sliding.size - 1
}

// Moves a parcel over another cell, unless that's as high as the one that it left.
pub fn Snowpack.carry(edit self, number: Size, over: Cell) {
  require number < @sliding.size
  spec before = (old @sliding)[number]
  claim identical(@columns, old @columns) and @airborne == old @airborne
  claim if @altitudes[over] < @altitudes[before.from] {
    @sliding == (old @sliding).with_item_at(number, Parcel { ..before, over })
  } else {
    @sliding == old @sliding
  }

  if @altitudes[over] < @altitudes[@sliding[number].from] { @sliding[number].over = over }
}

// Whether this much of a parcel could lie on a cell, with none of it higher than it began.
fn Snowpack.has_room(self, cell: Cell, parcel: Parcel, depth: Int) -> Bool {
  @surface(cell) + depth <= parcel.bed
}

// The lowest neighbor onto which a heap is too steep to keep a parcel's snow, if there is one.
fn Snowpack.spillway(self, cell: Cell, parcel: Parcel) -> Cell? {
  grid.neighbors(cell)
    .filter(
      other => @altitudes[other] < @altitudes[parcel.from]
        and @columns[cell].depth - @columns[other].depth > steepest_heap
        and @surface(cell) - @surface(other) > steepest_heap
    )
    .min_by(other => @surface(other))
}

// Where this much of a parcel comes to rest. It rolls on down from a cell that has no room for it,
// and then off the side of any heap.
fn Snowpack.landing(self, parcel: Parcel, depth: Int) -> Cell {
  claim terminates
  claim @altitudes[result] <= @altitudes[parcel.over]
    or @altitudes[result] < @altitudes[parcel.from]
  claim if @has_room(result, parcel, depth) {
    @spillway(result, parcel) is none
  } else {
    not @has_way_down(result)
  }

  // Snow that can lie where it is goes no farther.
  claim if @has_room(parcel.over, parcel, depth) and @spillway(parcel.over, parcel) is none {
    result == parcel.over
  }

  var cell = parcel.over
  while not @has_room(cell, parcel, depth) {
    if not @has_way_down(cell) { return cell }
    cell += grid.width
  }

  while @spillway(cell, parcel) is some(lower) {
    decreases @columns[cell].depth

    cell = lower
  }

  cell
}

// Puts down as much as `most` of a parcel, which is then over the cell where that landed.
pub fn Snowpack.settle(edit self, number: Size, most: Size, day: Int) {
  require number < @sliding.size
  spec before = (old @sliding)[number]
  spec dropped = min(most, before.amount)
  spec over = if dropped == 0 { before.over } else { (old self).landing(before, dropped) }
  claim @columns[over].depth == (old @columns)[over].depth + dropped
  claim is_laid((old @columns)[over].layers, @columns[over].layers, :debris, day, dropped)
  claim differ_only_at(old @columns, @columns, over) and @airborne == old @airborne
  claim @sliding == (old @sliding).with_item_at(number, Parcel {
    ..before,
    over,
    amount: before.amount - dropped,
  })

  // No snow ever lands on ground as high as it left. And however much is heaped there, every unit
  // ends up lower than it lay, unless it has reached the foot of the mountain.
  claim every cell: Cell {
    if @columns[cell].depth != (old @columns)[cell].depth {
      is_foot = cell + grid.width >= cell_count or @altitudes[cell + grid.width] >= @altitudes[cell]
      @altitudes[cell] < @altitudes[before.from]
        and (@altitudes[cell] + @columns[cell].depth <= before.bed or is_foot)
    }
  }

  // Debris builds no tower. It never lands where the snow is over a meter deeper and higher than on
  // a neighbor whose ground is low enough to take it.
  claim if dropped > 0 and @altitudes[over] + @columns[over].depth <= before.bed {
    every other in grid.neighbors(over) {
      deeper = (old @columns)[over].depth - (old @columns)[other].depth
      deeper <= 1000
        or deeper + @altitudes[over] - @altitudes[other] <= 1000
        or @altitudes[other] >= @altitudes[before.from]
    }
  }

  depth = min(most, @sliding[number].amount)
  if depth <= 0 { return }
  landing = @landing(@sliding[number], depth)
  @columns[landing].lay(Layer { grain: :debris, day, depth })
  @sliding[number].over = landing
  @sliding[number].amount -= depth
}

// Forgets the parcels once all of them have come to rest, which frees their numbers.
pub fn Snowpack.forget_settled(edit self) {
  claim identical(self, Snowpack { ..old self, sliding: @sliding })
  claim if every parcel in old @sliding { parcel.amount == 0 } {
    @sliding.is_empty()
  } else {
    @sliding == old @sliding
  }

  if @sliding.sum(parcel => parcel.amount) == 0 { @sliding.clear() }
}

pub fn Snowpack.crush(edit self, cell: Cell, level: Size) {
  require level < @columns[cell].layers.size
  claim is_crushed((old @columns)[cell].layers, @columns[cell].layers, level)
  claim differ_only_at(old @columns, @columns, cell)
  claim @sliding == old @sliding and @airborne == old @airborne

  @columns[cell].crush(level)
}
