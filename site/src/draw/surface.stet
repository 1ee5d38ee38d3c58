// The mountain's surface, as textures for the shaders to read.
import gpu
import graphics { Grid, Texture, create_writable_texture }
import shading { Rgba, Vec2, abs, exp, noise, rgba, saturate, smoothstep, vec2 }
import ../avalanche { Mark }
import ../game { Game }
import ../rules/column { Column }
import ../rules/grid { cell_count }
import ../terrain { Terrain }
import ./light { Light }

const crag_pixels_per_cell = 8

// `ground` has each cell's height, exposure and slope. `crags` has the height of the rocks under
// the snow, the two slopes of that, and a fine noise. `snow` and `marks` hold a Patch. `relief` has
// the two slopes of the snow's surface, and how much of the sun gets there.
pub type Surface {
  pub readonly ground: Texture,
  pub readonly crags: Texture,
  pub readonly snow: Texture,
  pub readonly marks: Texture,
  pub readonly relief: Texture,
  actual: gpu.Buffer<Patch>,
  shown: Grid<Patch>,
  revision: Int = -1,
}

// How one cell looks. `top` is the height of its surface, where deep snow is drawn as pressed down.
// `depth` is in meters, and the rest are from 0 to 1.
data Patch {
  top: F32 = 0,
  depth: F32 = 0,
  debris: F32 = 0,
  frost: F32 = 0,
  slab: F32 = 0,
  cracked: F32 = 0,
  bare: F32 = 0,
}

Patch is vector

fn Patch.of(column: Column, mark: Mark, height: F32) -> Patch {
  top = column.layers.last() else return Patch { top: height }
  depth = F32(column.depth) / 1000
  Patch {
    top: height + shading.sqrt(depth) * 0.9,
    depth,
    debris: roughness(column),
    frost: if top.grain == :frost { 1 } else { 0 },
    slab: if top.grain == :slab { saturate(F32(top.depth) / 80) } else { 0 },
    cracked: if mark == :cracked { 1 } else { 0 },
    bare: if mark == :bare { 1 } else { 0 },
  }
}

// Debris shows through a little later snow.
fn roughness(column: Column) -> F32 {
  var cover = 0
  for layer in reverse column.layers {
    if layer.grain == :debris {
      return saturate(F32(layer.depth) / 300) * (1 - F32(cover) / 200)
    }

    cover += layer.depth
    if cover >= 200 { break }
  }

  0
}

pub fn Surface.new(land: Terrain) -> Surface {
  var cells = Grid.filled(grid.width, grid.height, shading.transparent)
  cells.cells = gpu.Buffer.of(
    List.filled_by(
      cell_count,
      cell => rgba(land.heights[cell], land.exposures[cell], land.slopes[cell], 0),
    )
  )
  ground = cell_texture()
  ground.fill((x, y) => cells.at(x, y))

  crags =
    create_writable_texture(grid.width * crag_pixels_per_cell, grid.height * crag_pixels_per_cell)
  crags.fill((x, y) => {
    spot = vec2(F32(x), F32(y)) / F32(crag_pixels_per_cell)
    height = crag_height(spot)
    (right, below) = (crag_height(spot + vec2(0.12, 0)), crag_height(spot + vec2(0, 0.12)))
    rgba(height, (height - right) * 8, (height - below) * 8, noise(spot.rotate(vec2(1.1, 0.8))))
  })

  Surface {
    ground,
    crags,
    snow: cell_texture(),
    marks: cell_texture(),
    relief: cell_texture(),
    actual: gpu.Buffer.filled_by(cell_count, _ => Patch {}),
    shown: Grid.filled(grid.width, grid.height, Patch {}),
  }
}

fn cell_texture() -> Texture { create_writable_texture(grid.width, grid.height) }

// Creased noise at four scales. Rotating by a long vector also scales.
fn crag_height(spot: Vec2) -> F32 {
  crease(spot * vec2(0.19, 0.1)) * 0.48
    + crease(spot.rotate(vec2(0.3, 0.2))) * 0.3
    + crease(spot.rotate(vec2(0.5, -0.75))) * 0.15
    + crease(spot.rotate(vec2(2, 1))) * 0.07
}

fn crease(at: Vec2) -> F32 { 1 - abs(noise(at) * 2 - 1) }

// Where a spot is in any of the textures.
pub fn uv_of(spot: Vec2) -> Vec2 { (spot + 0.5) / vec2(F32(grid.width), F32(grid.height)) }

pub fn Surface.follow(edit self, game: Game, seconds: F32) {
  // Weather is eased in, so that snow seems to pile up. A slide has to show at once.
  is_sudden = @revision < 0 or not game.avalanche.is_still()
  pace = if is_sudden { 1 } else { 1 - exp(-seconds * 1.5) }
  if @revision != game.revision {
    @revision = game.revision
    (columns, heights) = (game.mountain.pack.columns[..], game.mountain.land.heights[..])
    @actual = gpu.Buffer.of(
      List.filled_by(
        cell_count,
        cell => Patch.of(columns[cell], game.avalanche.marks[cell], heights[cell]),
      )
    )
  }

  @shown.cells.each((cell, edit patch) => { patch += (@actual.items()[cell] - patch) * pace })
  @snow.fill((x, y) => {
    patch = @shown.at(x, y)
    rgba(patch.depth, patch.debris, patch.frost, patch.slab)
  })

  @marks.fill((x, y) => rgba(@shown.at(x, y).cracked, @shown.at(x, y).bare, 0, 0))
}

pub fn Surface.relight(self, light: Light) {
  @relief.fill((x, y) => {
    across = @shown.at(x - 1, y).top - @shown.at(x + 1, y).top
    row = max(y, 1)
    down = @shown.at(x, row - 1).top - @shown.at(x, row + 1).top

    // The shadow is as deep as the nearest that a ray toward the sun comes to the snow.
    var clearance: F32 = 1
    for k in 1..20 {
      reach = F32(k) * (1 + F32(k) * 0.08)
      ray = light.toward_sun * reach
      blocker = @shown.sample(uv_of(vec2(F32(x), F32(y)) + ray.xy()), (a, b, t) => a + (b - a) * t)
      clearance = min(clearance, (@shown.at(x, y).top + 0.2 + ray.z - blocker.top) / reach)
    }

    rgba(across / 2, down / 2, smoothstep(-0.1, 0.1, clearance), 0)
  })
}

// How much of the sun reaches a spot, from 0 to 1.
pub fn Surface.sun_at(self, spot: Vec2) -> F32 { @relief.sample(uv_of(spot)).b }
