// Draws a Game, from far to near. A Scene holds only what's for show.
import browser
import graphics { Frame, RenderPass }
import shading { black, smoothstep, transparent }
import ../event { Event }
import ../game { Game }
import ./camera { Camera }
import ./cave
import ./danger { DangerMap }
import ./figure
import ./forest { Forest }
import ./light { Air, Light }
import ./flakes
import ./powder { Powder }
import ./sky
import ./slabs
import ./slope
import ./surface { Surface }
import ./throws { Reach }
import ./tracks { Tracks }

pub type Scene {
  pub camera: Camera = Camera(),
  air: Air = Air {},
  surface: Surface,
  forest: Forest,
  danger: DangerMap,
  tracks: Tracks = Tracks(),
  powder: Powder = Powder(),
}

pub fn Scene.new(game: Game) -> Scene {
  Scene {
    danger: DangerMap(),
    surface: Surface(game.mountain.land),
    forest: Forest(game.mountain.land, game.seed),
  }
}

pub fn Scene.notice(edit self, event: Event, game: Game) {
  @tracks.notice(event, game)
  @powder.notice(event, game)
}

// Catches up with the game, once for each frame.
pub fn Scene.follow(edit self, game: Game, follows_yeti: Bool, seconds: F32) {
  // A lived day's weather builds through the morning, and clears in time for the sunset.
  hour = game.season.hour
  intensity = if game.season.is_rushing() {
    1
  } else {
    smoothstep(0.12, 0.24, hour) * smoothstep(0.54, 0.44, hour)
  }

  @air.follow(game.day(), intensity, seconds)
  @surface.follow(game, seconds)
  @danger.follow(game, seconds)
  @forest.follow(game, seconds)
  @tracks.follow(seconds)
  @powder.follow(game, @air, seconds)

  place = game.mountain.land.place_of(game.yeti.spot)
  room = if game.family.count(:riding) == 0 { figure.yeti_room } else { figure.laden_room }
  @camera.follow_yeti(place, room, follows_yeti and game.yeti.pose != :standing, seconds)
}

pub fn Scene.draw(self, game: Game, is_aiming: Bool, canvas: HTMLCanvasElement) {
  var frame = Frame.new(canvas)
  light = Light(@air, game.season.hour, @camera.view().size.y / F32(frame.height))
  @surface.relight(light)
  picture = frame.render_to_texture(
    frame.width,
    frame.height,
    transparent,
    (edit pass) => @draw_layers(edit pass, game, is_aiming, light),
  )

  frame.render_to_screen(black, (edit pass) => pass.fill(pixel => {
    vignette = 1.06 - (pixel.uv - 0.5).length_squared() * 0.45
    (pixel.sample(picture, pixel.uv).rgb() * vignette).map(develop)
  }))
}

fn Scene.draw_layers(self, edit pass: RenderPass, game: Game, is_aiming: Bool, light: Light) {
  pass.camera = @camera.view()
  pass.fill(pixel => sky.color_at(pixel.position_2d(), light))
  reach = Reach { from: game.yeti.spot, is_shown: is_aiming and game.rescue is not none }
  slope.draw(edit pass, @surface, @danger.map, reach, light)
  @tracks.draw(edit pass, game, light)
  cave.draw(edit pass, game.mountain.land.place_of(game.family.cave), light)
  @forest.draw(edit pass, @surface, light)
  slabs.draw(edit pass, game, @surface, light)
  @powder.draw(edit pass, light)
  figure.draw(edit pass, game, light)
  throws.draw(edit pass, game, light)
  flakes.draw(edit pass, light)
}

// Lets sunlit snow fade gently to white, and deepens the shadows a little.
fn develop(amount: F32) -> F32 { shading.tanh(max(amount, 0)).pow(1.2) }
