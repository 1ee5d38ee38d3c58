// The passing of time. The first weeks of a winter rush by, and then each day is lived in full.
import shading
import ./rules/rescue { day_length }
import ./weather { Sky, first_lived_day, winter_days }

pub const day_seconds = 60
const rushed_days_per_second = 3

// An hour is a fraction of the day, counted from sunrise.
pub const morning = 0.1
pub const sunset = 0.66

// `wakes_on` is the day at whose sunrise a long rest ends.
pub type Season {
  pub readonly day: Int = 0,
  pub readonly hour: F32 = 0.02,
  pub readonly is_resting: Bool = false,
  wakes_on: Int? = none,
  rushed_days: F32 = 0,
}

pub fn Season.new() -> Season { Season {} }

pub fn Season.is_rushing(self) -> Bool { @day < first_lived_day }

pub fn Season.is_over(self) -> Bool { @hour >= 1 }

// The time by the mountain's own clock, which a rescue is scored in.
pub fn Season.now(self) -> Int {
  claim if @day >= 0 { result / 86_400 == @day }

  @day * day_length + (F64(@hour) * F64(day_length)).to_int_clamped(0, day_length - 1)
}

// Skips to the first morning, which ends a rest that was waiting for that day.
pub fn Season.skip_rush(edit self) {
  if not @is_rushing() { return }
  (@day, @hour) = (first_lived_day, morning)
  if @wakes_on == @day { @wake() }
}

// Hurries time along until the next sunrise, or until that of a given day.
pub fn Season.rest(edit self, until: Int? = none) { (@is_resting, @wakes_on) = (true, until) }

// The day on which the yeti will be awake, if no order cuts its rest short.
pub spec fn Season.waking_day(self) -> Int {
  if @is_resting { @wakes_on else (@day + 1) } else { @day }
}

pub fn Season.wake(edit self) { (@is_resting, @wakes_on) = (false, none) }

// How many of the game's seconds pass in one of the player's. A long rest is played at double
// speed, slides and all, so that it leaves the snow just as a rest on each of its days would.
pub fn Season.speed(self) -> Int {
  if @wakes_on is none { 1 } else { 2 }
}

pub fn Season.step(edit self, seconds: F32) {
  // A rest ends neither before its day nor after it.
  claim if not old @is_rushing() and old @day < old @waking_day() {
    @waking_day() == old @waking_day() and @is_resting == (@day < @waking_day())
  }

  if @is_rushing() {
    // All those weeks are shown in one slow sunrise, since forty nights would only flicker.
    @rushed_days += seconds * rushed_days_per_second
    @day = @rushed_days.to_int_clamped(0, first_lived_day)
    @hour = shading.mix(0.02, morning, @rushed_days / first_lived_day)
    return
  }

  @hour += seconds / day_seconds * (if @is_resting { 10 } else { 1 })
  if @hour >= 1 and @day + 1 < winter_days {
    (@day, @hour) = (@day + 1, 0)
    if @day >= (@wakes_on else @day) { @wake() }
  }
}

// The last day whose weather has done its work. Frost needs most of the night.
pub fn Season.weathered_day(self, sky: Sky) -> Int {
  due: F32 = if sky == :frost { 0.85 } else { 0.4 }
  if @is_rushing() or @hour >= due { @day } else { @day - 1 }
}
