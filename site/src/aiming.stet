// Aiming a snowball: the crosshair, from when Throw is pressed until the throw is made or given up.
import icons { Icon }
import shading { Vec2 }
import ./draw/camera { Camera }
import ./game { Game }
import ./terrain { Terrain, edge_margin }

// How long the crosshair takes to cross the mountain, either way.
const crossing_seconds = 4

// The yeti's spot, for as long as it can throw.
var thrower: Vec2? = none
var crosshair: Vec2? = none

// Where the last frame had the crosshair, in CSS pixels.
var pixel: Vec2? = none

pub live can_begin = @thrower is not none
pub live is_on = @crosshair is not none

pub fn begin() { @crosshair = @thrower }

// Returns the spot that was being aimed at.
pub fn end() -> Vec2? { @crosshair.take() }

pub fn cancel() { @crosshair = none }

pub fn follow(game: Game) {
  @thrower = if game.can_throw() and not game.has_ended() { game.yeti.spot } else { none }
  if not @can_begin { cancel() }
}

// The view waits for an arrow key, so that a player who has dragged it to a slope can tap there.
pub fn move(direction: Vec2, land: Terrain, edit camera: Camera, seconds: F32) {
  if direction == Vec2.zero() and not camera.is_on_crosshair() { return }
  from = @crosshair else return
  spot = terrain.keep_inside(
    from + direction * terrain.far_corner * (seconds / crossing_seconds),
    margin: edge_margin,
  )
  @crosshair = spot
  camera.follow_crosshair(land.place_of(spot), seconds)
}

// This is for once the view has made all of its moves for a frame.
pub fn show(land: Terrain, camera: Camera) {
  @pixel = @crosshair.map(spot => camera.pixel_of(land.place_of(spot)))
}

pub view Crosshair() {
  if @is_on and @pixel is some(at) {
    <div class="crosshair" style.left="{at.x}px" style.top="{at.y}px">
      <Icon name={icons.crosshair}/>
    </div>
  }
}
