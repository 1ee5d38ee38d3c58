// A crack that runs through one buried layer. Each cell that fails throws its load onto the
// neighbors that still hold, and any of those that's then past its strength fails in turn.
import ./grid { Cell, are_neighbors, cell_count }

// `cause` is the position, among the breaks, of the one whose load broke this cell.
pub data Break { cell: Cell, cause: Size }

// A cell has a strength only where the weak layer is. Any other cell bears whatever it's given.
// The first `thrown` of the breaks have passed their loads on.
pub type Crack {
  pub readonly strengths: List<Int?>,
  pub readonly loads: List<Size>,
  pub readonly breaks: List<Break>,
  is_broken: List<Bool>,
  pub readonly thrown: Size = 0,
} where strengths.size == cell_count and loads.size == cell_count and is_broken.size == cell_count
  // Only weak snow breaks, and only when it's loaded past its strength.
  claim every broken in @breaks {
    @strengths[broken.cell] is some(strength) and @loads[broken.cell] > strength
  }
  // The crack never jumps: each break but the first is beside an earlier one.
  claim every k in 1..@breaks.size {
    @breaks[k].cause < k and are_neighbors(@breaks[@breaks[k].cause].cell, @breaks[k].cell)
  }
  claim every cell in 0..cell_count {
    if @is_broken[cell] {
      any broken in @breaks { broken.cell == cell }
    }
  }
  // No cell breaks twice, and so none throws its load twice.
  claim every broken in @breaks { @is_broken[broken.cell] }
  claim @breaks.all_distinct(broken => broken.cell) and @thrown <= @breaks.size
  // It doesn't stop short: once a cell has thrown its load, each neighbor is broken or holds.
  claim every k in 0..@thrown {
    every cell in 0..cell_count {
      if are_neighbors(@breaks[k].cell, cell) and @strengths[cell] is some(strength) {
        @is_broken[cell] or @loads[cell] <= strength
      }
    }
  }
  // No strength ever changes, and nothing that has broken mends.
  claim every method {
    @strengths == old @strengths and @breaks.starts_with(old @breaks)
  }

// This is none if the snow at `origin` holds.
pub fn Crack.start(take strengths: List<Int?>, take loads: List<Size>, origin: Cell) -> Crack? {
  require strengths.size == cell_count and loads.size == cell_count
  claim (result is not none) == (strengths[origin] is some(strength) and loads[origin] > strength)
  claim if result is some(crack) {
    crack.strengths == strengths
      and crack.loads == loads
      and crack.breaks == [Break { cell: origin, cause: 0 }]
      and crack.thrown == 0
  }

  if holds(strengths[origin], loads[origin]) { return none }
  var is_broken = List.filled(cell_count, false)
  is_broken[origin] = true
  Crack { strengths, loads, is_broken, breaks: [Break { cell: origin, cause: 0 }] }
}

fn holds(strength: Int?, load: Int) -> Bool { load <= (strength else return true) }

// How many broken cells have yet to throw their loads. At zero, the crack has stopped.
pub fn Crack.front_size(self) -> Int { @breaks.size - @thrown }

// A crack runs out of cells to break.
pub proof fn is_bounded(crack: Crack) {
  claim crack.thrown <= crack.breaks.size <= cell_count

  pigeonhole_in_range(crack.breaks, broken => broken.cell, 0, cell_count)
}

// The oldest break at the front throws its load onto its neighbors.
pub fn Crack.spread(edit self) {
  require @front_size() > 0
  spec source = (old @breaks)[old @thrown].cell
  spec burden = (old @loads)[source]
  spec whole = grid.neighbors(source).filter(other => not (old @is_broken)[other])
  claim @thrown == old @thrown + 1

  // All that it bore is shared out evenly among the neighbors that were whole, if it has any.
  claim @loads.sum() == old @loads.sum() + (if whole.is_empty() { 0 } else { burden })
  claim every cell in 0..cell_count { whole.has(cell) or @loads[cell] == (old @loads)[cell] }
  claim every cell in whole {
    burden / whole.size <= @loads[cell] - (old @loads)[cell] <= burden / whole.size + 1
  }

  cell = @breaks[@thrown].cell
  bearers = grid.neighbors(cell).filter(other => not @is_broken[other])
  var left = @loads[cell]
  for k, bearer in bearers {
    // Each neighbor is still to be given its share, or has been weighed against its strength.
    invariant every other in 0..cell_count {
      not are_neighbors(cell, other)
        or bearers[k..].has(other)
        or @is_broken[other]
        or holds(@strengths[other], @loads[other])
    }

    share = left / (bearers.size - k)
    left -= share
    @loads[bearer] += share
    if not holds(@strengths[bearer], @loads[bearer]) {
      @is_broken[bearer] = true
      @breaks.push(Break { cell: bearer, cause: @thrown })
    }
  }

  @thrown += 1
}
