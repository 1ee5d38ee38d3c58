// What the player has learned of the snow: its pits, what the open one says, and its marks.
import shading { Vec2 }
import ./avalanche { Avalanche, Forecast, forecast }
import ./blows { Cause }
import ./family { Family }
import ./mountain { Mountain }
import ./rules/grid { Cell }
import ./rules/pit { Band }
import ./terrain
import ./yeti { Yeti }

// A pit tells the yeti about the snow this far around it.
pub const pit_reach = 26

// Sliding snow changes at every step, and a forecast is too slow to make that often.
const seconds_between_forecasts = 0.5

// The lightest load that a cell's own frost can't bear: none of them, a stomp or a footstep, with
// whoever is riding now. A stomp on a solid cell may still crack a weaker one nearby, and that
// crack may run back under it.
pub type Danger = solid | doubtful | touchy(frost_day: Int)

pub fn danger_at(cell: Cell, mountain: Mountain, family: Family) -> Danger {
  spec frosts = mountain.weaknesses(cell)
  spec carried = 30 * family.riders()
  claim (result == :solid) == every weak in frosts { weak.load + 220 + carried <= weak.strength }
  claim (result is :touchy(_)) == any weak in frosts { weak.load + 125 + carried > weak.strength }
  claim if result is :touchy(day) { mountain.weakest(cell)?.day == day }

  weak = mountain.weakest(cell) else return :solid
  riders = family.riders()
  if weak.margin() < Cause.footstep.load_with(riders) { return :touchy(weak.day) }
  if weak.margin() < Cause.stomp.load_with(riders) { :doubtful } else { :solid }
}

// The forecast for the open pit, with the stomp's `load` and the `revision` of the snow that it was
// made for.
pub data Reading { stomp: Forecast?, spot: Vec2, load: Size, revision: Int, age: F32 = 0 }

spec fn Reading.is_true_of(self, mountain: Mountain) -> Bool {
  if forecast(mountain, @spot, Cause.stomp.reach, @load) returns fresh { @stomp == fresh }
}

// `pits` are those that no storm has filled in. There's a `reading` while the yeti stands in one.
pub type Survey {
  pub readonly pits: List<Vec2> = [],
  pub readonly reading: Reading? = none,
  pub readonly is_peeking: Bool = false,
}

pub fn Survey.new() -> Survey { Survey {} }

// A forecast that's kept is the one that its revision of the snow would give.
pub spec fn Survey.is_true_of(self, mountain: Mountain, revision: Int) -> Bool {
  if @reading is some(last) {
    last.revision < revision or (last.revision == revision and last.is_true_of(mountain))
  }
}

// A pit is open just where one was dug, and its forecast counts the riders. On a still mountain,
// that forecast is never stale.
pub spec fn Survey.is_up_to_date(
  self,
  mountain: Mountain,
  avalanche: Avalanche,
  yeti: Yeti,
  family: Family,
) -> Bool {
  (@reading is not none) == @pits.has(yeti.spot)
    and if @reading is some(last) {
      last.load == 220 + 30 * family.riders()
        and if avalanche.is_still() { last.spot == yeti.spot and last.is_true_of(mountain) }
    }
}

pub fn Survey.toggle_peek(edit self) { @is_peeking = not @is_peeking }

pub fn Survey.add_pit(edit self, spot: Vec2) {
  if not @pits.has(spot) { @pits.push(spot) }
}

pub fn Survey.fill_pits(edit self) { @pits.clear() }

// Opens or closes the pit under the yeti, and makes its forecast afresh if that's due.
pub fn Survey.read(
  edit self,
  mountain: Mountain,
  revision: Int,
  avalanche: Avalanche,
  yeti: Yeti,
  family: Family,
  seconds: F32,
) {
  claim identical(self, Survey { ..old self, reading: @reading })

  if not @pits.has(yeti.spot) {
    @reading = none
    return
  }

  load = Cause.stomp.load_with(family.riders())
  if edit @reading is some(last) and last.spot == yeti.spot and last.load == load {
    last.age += seconds
    can_wait = not avalanche.is_still() and last.age < seconds_between_forecasts
    if last.revision == revision or can_wait { return }
  }

  stomp = forecast(mountain, yeti.spot, Cause.stomp.reach, load)
  @reading = Reading { stomp, spot: yeti.spot, load, revision }
}

// `stomp` is what a stomp in the pit would do, and is none if it would crack nothing.
pub data Pit { bands: List<Band>, depth: Int, danger: Danger, stomp: Forecast? }

// The pit that the yeti is standing in. Its layers are read afresh each time.
pub fn Survey.open_pit(self, mountain: Mountain, yeti: Yeti, family: Family) -> Pit? {
  spec underfoot = terrain.cell_under(yeti.spot)
  claim (result is none) == (@reading is none)
  claim if result is some(open) {
    open.bands.map(band => band.layer) == mountain.pack.columns[underfoot].layers.reversed()
      and open.depth == mountain.pack.columns[underfoot].depth
      and open.danger == danger_at(underfoot, mountain, family)
      and @reading is some(last)
      and open.stomp == last.stomp
  }

  stomp = (try @reading).stomp
  cell = terrain.cell_under(yeti.spot)
  column = mountain.pack.columns[cell]
  Pit {
    bands: pit.dig(column),
    depth: column.depth,
    danger: danger_at(cell, mountain, family),
    stomp,
  }
}
