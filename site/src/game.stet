// One winter on one mountain. Nothing here draws, so it can all be tested without a GPU.
import ./avalanche { Avalanche }
import ./mountain { Mountain }
import ./season { Season }
import ./weather { Day }

pub type Game {
  pub readonly seed: Int,
  pub readonly mountain: Mountain,
  pub readonly season: Season = Season(),
  pub readonly avalanche: Avalanche = Avalanche(),
}

pub fn Game.new(seed: Int) -> Game { Game { seed, mountain: Mountain(seed) } }

pub fn Game.day(self) -> Day { @mountain.winter[@season.day] }

pub fn Game.step(edit self, seconds: F32) {
  @season.step(seconds)
  @mountain.weather_until(@season.weathered_day(@day().sky))
  _ = @avalanche.step(edit @mountain, seconds)
}
