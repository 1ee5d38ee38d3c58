// Snowballs, with which the yeti tests a slope from a safe distance. One is only a load, and
// carries none of the mountain's snow.
import shading { Vec2 }

pub const daily_snowballs = 3
const flight_seconds = 1.3

// In a rescue, a snowball flies no more than this many cells.
pub const longest_throw = 40

// `progress` goes from 0 to 1.
pub data Flight { from: Vec2, to: Vec2, progress: F32 = 0 }

pub type Snowballs {
  pub readonly left: Size = daily_snowballs,
  pub readonly flying: List<Flight> = [],
}

pub fn Snowballs.new() -> Snowballs { Snowballs {} }

pub spec fn Snowballs.targets(self) -> [Vec2] { @flying.map(flight => flight.to) }

// One snowball has been spent, and is on its way to this spot.
pub spec fn has_thrown(before: Snowballs, after: Snowballs, spot: Vec2) -> Bool {
  after.left == before.left - 1 and identical(after.targets(), before.targets() + [spot])
}

// Where a snowball lands in a rescue.
pub fn within_reach(from: Vec2, aim: Vec2) -> Vec2 {
  claim not ((result - from).length() > 40)
  claim if (aim - from).length() <= 40 { identical(result, aim) }

  // Rounding may leave the first try a hair too far.
  var landing = aim, distance: F32 = longest_throw
  while (landing - from).length() > longest_throw {
    landing = from + (aim - from).normalize_or_zero() * distance
    distance -= 0.0001
  }

  landing
}

pub fn Snowballs.refill(edit self) { @left = daily_snowballs }

pub fn Snowballs.throw(edit self, from: Vec2, to: Vec2) {
  if @left == 0 { return }
  @left -= 1
  @flying.push(Flight { from, to })
}

pub fn Snowballs.fly(edit self, seconds: F32) {
  for edit flight in @flying {
    flight.progress = min(flight.progress + seconds / flight_seconds, 1)
  }
}

// Takes away a snowball that has arrived, and returns where it hit.
pub fn Snowballs.take_landed(edit self) -> Vec2? {
  @flying.remove(try @flying.find_where(flight => flight.progress == 1)).to
}
