// All the snow on the mountain. Other modules can only move it through these methods, so the rules
// here hold whatever the weather and the avalanches do.
import ./column { Column, Layer }
import ./grid { Cell, cell_count }

// Snow that has left the cell `from`, and is sliding over the cell `over`.
pub data Parcel { from: Cell, over: Cell, amount: Int }

pub type Snowpack {
  pub readonly altitudes: List<Int>,
  pub readonly columns: List<Column>,
  pub readonly sliding: List<Parcel> = [],
  pub readonly airborne: Int = 0,
  pub readonly fallen: Int = 0,
} where altitudes.size == cell_count and columns.size == cell_count
  // Every unit that has ever fallen is lying somewhere, sliding or on the wind.
  claim @fallen
    == @columns.sum(column => column.depth) + @sliding.sum(parcel => parcel.amount) + @airborne
  claim @airborne >= 0 and every parcel in @sliding { parcel.amount >= 0 }
  // Sliding snow is always over lower ground than it left.
  claim every parcel in @sliding { @altitudes[parcel.over] < @altitudes[parcel.from] }

pub fn Snowpack.new(take altitudes: List<Int>) -> Snowpack {
  require altitudes.size == cell_count

  Snowpack { altitudes, columns: List.filled(cell_count, Column()) }
}

// ## Weather

// This is the only way for new snow to reach the mountain.
pub fn Snowpack.fall(edit self, cell: Cell, layer: Layer) {
  claim @fallen == old @fallen + layer.depth

  @columns[cell].lay(layer)
  @fallen += layer.depth
}

// The wind picks up as much as `most` from a cell's top layer.
pub fn Snowpack.scour(edit self, cell: Cell, most: Size) {
  claim @fallen == old @fallen

  @airborne += @columns[cell].scrape(most)
}

// The wind puts down as much as `most`, as a slab.
pub fn Snowpack.drift(edit self, cell: Cell, most: Int, day: Int) {
  claim @fallen == old @fallen

  depth = min(most, @airborne)
  if depth <= 0 { return }
  @columns[cell].lay(Layer { grain: :slab, day, depth })
  @airborne -= depth
}

// ## Avalanches

// Sets the layer at `level`, and all that lies on it, sliding toward the cell `over`. It returns
// the parcel's number, or none if that cell isn't lower.
pub fn Snowpack.release(edit self, from: Cell, level: Size, over: Cell) -> Size? {
  require level < @columns[from].layers.size
  claim (result is none) == (@altitudes[over] >= @altitudes[from])
  claim @fallen == old @fallen
  claim every cell in 0..cell_count {
    cell == from or @columns[cell].depth == (old @columns)[cell].depth
  }

  claim if result is some(number) {
    number == old @sliding.size
      and @sliding.size == number + 1
      and @sliding[number].from == from
      and @sliding[number].amount == (old @columns)[from].depth - @columns[from].depth
  }

  if @altitudes[over] >= @altitudes[from] { return none }
  amount = @columns[from].shear(level)
  @sliding.push(Parcel { from, over, amount })
  @sliding.size - 1
}

// Moves a parcel over another cell, unless that's as high as the one that it left.
pub fn Snowpack.carry(edit self, number: Size, over: Cell) {
  require number < @sliding.size
  claim @fallen == old @fallen and @sliding.size == old @sliding.size
  claim identical(@columns, old @columns) and @airborne == old @airborne
  claim @sliding[number].from == (old @sliding)[number].from
  claim if @altitudes[over] < @altitudes[@sliding[number].from] { @sliding[number].over == over }

  if @altitudes[over] < @altitudes[@sliding[number].from] { @sliding[number].over = over }
}

// Leaves as much as `most` of a parcel on the cell that it's over.
pub fn Snowpack.settle(edit self, number: Size, most: Size, day: Int) {
  require number < @sliding.size
  spec before = (old @sliding)[number]
  claim @fallen == old @fallen
  claim @columns[before.over].depth == (old @columns)[before.over].depth + min(most, before.amount)

  // No snow ever lands as high as it began.
  claim every cell in 0..cell_count {
    @altitudes[cell] < @altitudes[before.from] or @columns[cell].depth == (old @columns)[cell].depth
  }

  depth = min(most, @sliding[number].amount)
  if depth <= 0 { return }
  @columns[@sliding[number].over].lay(Layer { grain: :debris, day, depth })
  @sliding[number].amount -= depth
}

// Forgets the parcels once all of them have come to rest, which frees their numbers.
pub fn Snowpack.forget_settled(edit self) {
  claim identical(self, Snowpack { ..old self, sliding: @sliding })

  if @sliding.sum(parcel => parcel.amount) == 0 { @sliding.clear() }
}

pub fn Snowpack.crush(edit self, cell: Cell, level: Size) {
  require level < @columns[cell].layers.size
  claim @fallen == old @fallen

  @columns[cell].crush(level)
}
