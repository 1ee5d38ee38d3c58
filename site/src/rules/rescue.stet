// The score of a rescue: its hearts, its deadlines and how it ended. A time is in seconds of the
// mountain's own clock, from sunrise on 1 January.
import json { Json }

pub const full_hearts = 3

// These have to agree with the family and the season, as game/cubs.stet claims.
pub const cubs_to_rescue = 3
pub const first_cubs_day = 40

const days_for_each = 4
const hour_length = 3600
pub const day_length = 24 * hour_length

// `hours` is how long the cubs were out.
pub data Win { hearts: Int, hours: Int } where 1 <= hearts <= full_hearts and hours >= 0

pub Win is Json

pub type Outcome = won(Win) | out_of_hearts | out_of_time

// The cubs take turns, counted from 0. Each turns up as the time of the one before runs out.
fn sunrise_of(turn: Int) -> Int { (first_cubs_day + turn * days_for_each) * day_length }

// `homecomings` has the time at which each cub got home.
pub type Rescue {
  pub readonly hearts: Int = full_hearts,
  pub readonly homecomings: List<Int> = [],
  pub readonly outcome: Outcome? = none,
}
  claim 0 <= @hearts <= 3 and @homecomings.size <= 3
  // A cub counts only if it got home within four days of sunrise on 10, 14 or 18 February.
  claim every turn, time in @homecomings { 40 + 4 * turn <= time / 86_400 < 44 + 4 * turn }
  // It's won just when all three cubs got home in time with a heart left.
  claim (@outcome is some(:won(_))) == (@homecomings.size == 3 and @hearts > 0)
  claim (@outcome == :out_of_hearts) == (@hearts == 0)
  claim if @homecomings.size == 3 { @hearts > 0 }
  claim if @outcome is some(:won(win)) {
    win.hearts == @hearts
      and win.hours
        == (@homecomings[0] + @homecomings[1] + @homecomings[2] - (40 + 44 + 48) * 86_400) / 3600
  }
  // It ends once, and nothing afterwards changes its result.
  claim every method {
    if old @outcome is not none { identical(self, old self) }
  }
  // No heart comes back, and no cub that's home is taken off the score.
  claim every method {
    @hearts <= old @hearts and @homecomings.starts_with(old @homecomings)
  }

pub fn Rescue.new() -> Rescue { Rescue {} }

// The day on which the present or the next cub turns up, at sunrise.
pub fn Rescue.arrival_day(self) -> Int { sunrise_of(@homecomings.size) / day_length }

// That cub has to be home before this day's sunrise.
pub fn Rescue.deadline_day(self) -> Int { @arrival_day() + days_for_each }

pub fn Rescue.is_cub_out(self, day: Int) -> Bool { @outcome is none and day >= @arrival_day() }

pub fn Rescue.pass_time(edit self, now: Int) {
  claim @hearts == old @hearts and @homecomings == old @homecomings
  claim if old @outcome is none {
    if now / 86_400 >= 44 + 4 * @homecomings.size {
      @outcome == :out_of_time
    } else {
      @outcome is none
    }
  }

  if @outcome is none and now >= sunrise_of(@homecomings.size + 1) { @outcome = :out_of_time }
}

pub fn Rescue.lose_heart(edit self) {
  claim @homecomings == old @homecomings
  claim if old @outcome is none {
    @hearts == old @hearts - 1 and (@outcome is none) == (@hearts > 0)
  }

  if @outcome is not none { return }
  @hearts -= 1
  if @hearts == 0 { @outcome = :out_of_hearts }
}

pub fn Rescue.bring_home(edit self, now: Int) {
  claim @hearts == old @hearts

  // A cub that's in time is never turned away.
  spec turn = old @homecomings.size
  claim if old @outcome is none and 40 + 4 * turn <= now / 86_400 < 44 + 4 * turn {
    @homecomings == old @homecomings + [now] and (@outcome is none) == (turn < 2)
  } else {
    @homecomings == old @homecomings
  }

  @pass_time(now)
  if not @is_cub_out(now / day_length) { return }
  @homecomings.push(now)
  if @homecomings.size < cubs_to_rescue { return }
  time_out = @homecomings.sum() - sunrise_of(0) - sunrise_of(1) - sunrise_of(2)
  @outcome = :won(Win { hearts: @hearts, hours: time_out / hour_length })
}
