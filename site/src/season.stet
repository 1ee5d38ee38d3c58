// The passing of time. The first weeks of a winter rush by, and then each day is lived in full.
import shading
import ./rules/rescue { day_length }
import ./weather { Sky, first_lived_day, winter_days }

pub const day_seconds = 60
const rushed_days_per_second = 3

// An hour is a fraction of the day, counted from sunrise.
pub const morning = 0.1
pub const sunset = 0.66

pub type Season {
  pub readonly day: Int = 0,
  pub readonly hour: F32 = 0.02,
  pub readonly is_resting: Bool = false,
  rushed_days: F32 = 0,
}

pub fn Season.new() -> Season { Season {} }

pub fn Season.is_rushing(self) -> Bool { @day < first_lived_day }

pub fn Season.is_over(self) -> Bool { @hour >= 1 }

// The time by the mountain's own clock, which a rescue is scored in.
pub fn Season.now(self) -> Int {
  claim if @day >= 0 { result / 86_400 == @day }

  @day * day_length + (F64(@hour) * F64(day_length)).to_int_clamped(0, day_length - 1)
}

pub fn Season.skip_rush(edit self) {
  if @is_rushing() { (@day, @hour) = (first_lived_day, morning) }
}

// Hurries time along until the next sunrise.
pub fn Season.rest(edit self) { @is_resting = true }

pub fn Season.wake(edit self) { @is_resting = false }

pub fn Season.step(edit self, seconds: F32) {
  if @is_rushing() {
    // All those weeks are shown in one slow sunrise, since forty nights would only flicker.
    @rushed_days += seconds * rushed_days_per_second
    @day = @rushed_days.to_int_clamped(0, first_lived_day)
    @hour = shading.mix(0.02, morning, @rushed_days / first_lived_day)
    return
  }

  @hour += seconds / day_seconds * (if @is_resting { 10 } else { 1 })
  if @hour >= 1 and @day + 1 < winter_days { (@day, @hour, @is_resting) = (@day + 1, 0, false) }
}

// The last day whose weather has done its work. Frost needs most of the night.
pub fn Season.weathered_day(self, sky: Sky) -> Int {
  due: F32 = if sky == :frost { 0.85 } else { 0.4 }
  if @is_rushing() or @hour >= due { @day } else { @day - 1 }
}
