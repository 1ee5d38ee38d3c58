// A map of the buried frost that the yeti knows about, which is laid over the snow.
import gpu
import graphics { Texture, create_writable_texture }
import shading { Rgb, Rgba, Vec2, abs, fract, rgb, rgba, smoothstep, vec2 }
import ../game { Game }
import ../rules/grid { Cell, cell_count }
import ../survey { pit_reach }
import ../terrain
import ./light { Light }
import ./surface { uv_of }

// Weighing every cell takes too long for one frame, so the map is kept fresh by a sweep.
const sweeps_per_second = 2

// Each of `cells` says whether it's touchy, whether it's at least doubtful, and how well it's
// known. `pits` are those that they were rated from.
type Ratings {
  cells: List<u32> = List.filled(cell_count, 0),
  pits: List<Vec2> = [],
  next: Cell = 0,
}

fn Ratings.sweep(edit self, game: Game, seconds: F32) {
  // The marks of a pit that a storm has filled don't wait for their turn to go.
  if not game.survey.pits.starts_with(@pits) and not game.survey.is_peeking { @cells.fill(0) }
  @pits = game.survey.pits
  for _ in 0..(seconds * sweeps_per_second * F32(cell_count)).to_int_clamped(0, cell_count / 8) {
    @cells[@next] = rate(@next, game)
    @next = (@next + 1) % cell_count
  }
}

// Each pixel of `map` has its cell's rating.
pub type DangerMap { pub readonly map: Texture, ratings: Ratings = Ratings {} }

pub fn DangerMap.new() -> DangerMap {
  DangerMap { map: create_writable_texture(grid.width, grid.height) }
}

pub fn DangerMap.follow(edit self, game: Game, seconds: F32) {
  @ratings.sweep(game, seconds)
  cells = gpu.Buffer.of(@ratings.cells)
  @map.fill((x, y) => Rgba.from_bytes(try cells.items().get(y *% grid.width +% x)))
}

fn rate(cell: Cell, game: Game) -> u32 {
  var known: F32 = if game.survey.is_peeking { 1 } else { 0 }
  for pit in game.survey.pits {
    known = max(known, smoothstep(pit_reach, pit_reach - 4, (terrain.spot_of(cell) - pit).length()))
  }

  if known == 0 { return 0 }
  match game.danger_at(cell) {
    :solid => rgba(0, 0, known, 0).to_bytes()
    :doubtful => rgba(0, 1, known, 0).to_bytes()
    :touchy(_) => rgba(1, 1, known, 0).to_bytes()
  }
}

// Touchy snow is hatched in red and doubtful snow is dotted in amber, inside a line round what's
// known.
pub fn tint(snow: Rgb, spot: Vec2, map: Texture, light: Light) -> Rgb {
  // Two samples round off the corners of the cells.
  rating =
    (map.sample(uv_of(spot + vec2(0.45, 0.45))) + map.sample(uv_of(spot - vec2(0.45, 0.45)))) / 2

  // Sampling smears what's known a little past a pit's reach, and on past the grid's edges.
  overhang = (spot - terrain.keep_inside(spot)).length()
  known = rating.b * smoothstep(0.12, 0.18, rating.b) * smoothstep(0.1, 0, overhang)
  touchy = smoothstep(0.2, 0.4, rating.r)
  doubtful = smoothstep(0.2, 0.4, rating.g) * (1 - touchy)
  stripes = smoothstep(0.24, 0.14, abs(fract((spot.x + spot.y) * 0.4 - light.air.time * 0.3) - 0.5))
  dots = smoothstep(0.25, 0.15, (spot.rotate(vec2(0.42, 0.42)).map(fract) - 0.5).length())
  glow = 1 - light.night * 0.55
  snow
    .mix(rgb(1.7, 0.62, 0.03) * glow, doubtful * known * dots)
    .mix(
      rgb(1.5, 0.07, 0.22) * glow,
      touchy * known * max(0.22 + stripes * 0.7, smoothstep(0.85, 0.65, rating.r)),
    )
    .mix(rgb(0.02, 0.4, 0.45), smoothstep(0.12, 0.05, abs(known - 0.3)) * 0.8)
}
