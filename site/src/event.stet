// Something that the player should see or be told.
import shading { Vec2 }
import ./blows { Cause }

// A blow shows as it's made, even if it then has to wait.
pub type Event =
  | blow(cause: Cause, spot: Vec2)
  | avalanche(frost_day: Int, units: Int)
  | whumpf(frost_day: Int)
  | small_crack(frost_day: Int)
  | held
  | swept_away
