// One winter on one mountain. Nothing here draws, so it can all be tested without a GPU.
import ./avalanche { Avalanche }
import ./mountain { Mountain }
import ./season { Season }
import ./weather { Day }

// `revision` goes up whenever the snow may have changed.
pub type Game {
  pub readonly seed: Int,
  pub readonly mountain: Mountain,
  pub readonly season: Season = Season(),
  pub readonly avalanche: Avalanche = Avalanche(),
  pub readonly revision: Int = 0,
}

pub fn Game.new(seed: Int) -> Game { Game { seed, mountain: Mountain(seed) } }

pub fn Game.day(self) -> Day { @mountain.winter[@season.day] }

pub fn Game.step(edit self, seconds: F32) {
  @season.step(seconds)
  @bring_weather()
  if not @avalanche.is_still() { @revision += 1 }
  _ = @avalanche.step(edit @mountain, seconds)
}

fn Game.bring_weather(edit self) {
  due = @season.weathered_day(@day().sky)
  if due <= @mountain.today { return }
  @mountain.weather_until(due)
  if @day().sky == :storm { @avalanche.bury_marks() }
  @revision += 1
}
