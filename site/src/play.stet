// The running game: this finds the GPU, steps the game 60 times a second, and draws each frame.
import browser
import gpu
import graphics
import router
import shading { Vec2, vec2 }
import extra/gestures { Motion }
import ./page/arrows { Arrow }
import ./page/news
import ./page/records
import ./terrain
import ./weather { Day }
import ./draw/camera { Rect }
import ./draw/scene { Scene }
import ./family { cub_count }
import ./game { Game, Kind, Order }
import ./rules/rescue { Rescue }
import ./survey { Pit }

const step_seconds = 1.0 / 60.0
const winter_count = 1_000_000_000

// How long the crosshair takes to cross the mountain, either way.
const crossing_seconds = 4

// What the player has done since the last frame. A tap runs from (0, 0) to (1, 1) across the
// window.
pub type Input = tap(at: Vec2, is_throw: Bool) | look(Motion) | order(Order)

// What's being played. The player may stay on after a rescue has ended, and that's free play for
// the rest of this winter only.
type Mode = rescue(Rescue) | stayed_on | free

fn Mode.at_start(kind: Kind) -> Mode {
  match kind {
    :rescue => :rescue(Rescue())
    :free => :free
  }
}

// What the page shows of the game.
pub data Status {
  day: Int = 0,
  is_rushing: Bool = true,
  is_peeking: Bool = false,
  is_past_halfway: Bool = false,
  pit: Pit? = none,
  cubs_stranded: Int = cub_count,
  cubs_riding: Int = 0,
  cubs_home: Int = 0,
  tumbles: Int = 0,
  snowballs: Int = 0,
  can_throw: Bool = false,
}

fn Status.of(game: Game) -> Status {
  Status {
    day: game.season.day,
    is_rushing: game.season.is_rushing(),
    is_peeking: game.survey.is_peeking,
    is_past_halfway: game.yeti.spot.x > terrain.far_corner.x / 2,
    pit: game.open_pit(),
    cubs_stranded: game.family.count(:stranded),
    cubs_riding: game.family.count(:riding),
    cubs_home: game.family.count(:home),
    tumbles: game.tumbles.count,
    snowballs: game.snowballs.left,
    can_throw: game.can_throw() and not game.has_ended(),
  }
}

pub var status = Status {}
pub var winter: List<Day> = []
pub var has_gpu: Bool? = none
pub var seed = first_seed()
var mode = Mode.at_start(if router.query("play") == "free" { :free } else { :rescue })
var starts = 0

// The rescue that's being played, or none in free play. Views ask this for the kind of play.
pub live rescue: Rescue? = if @mode is :rescue(score) { score } else { none }

// Whether free play's closing dialog is open.
pub var shows_homecoming = false

var gpus_found = 0
var screen: HTMLCanvasElement? = none
var inputs: List<Input> = []
var steering = Vec2.zero()
var yeti_spot = Vec2.zero()
var crosshair: Vec2? = none

// Where the last frame had the crosshair, in CSS pixels.
pub var crosshair_pixel: Vec2? = none

pub var shown_arrows: List<Arrow> = []

pub live is_aiming = @crosshair is not none

// An address such as /?winter=7 always gives the same mountain and weather.
fn first_seed() -> Int {
  asked = router.query("winter")?.to_int()
  if asked is some(number) and 0 <= number < winter_count { number } else { Random.below(10_000) }
}

task keep_address {
  restart on @seed, @rescue is none

  router.replace(if @rescue is none { "?winter={@seed}&play=free" } else { "?winter={@seed}" })
}

pub fn show_on(canvas: HTMLCanvasElement) { @screen = canvas }

pub fn send(input: Input) {
  if @has_gpu == true { @inputs.push(input) }
}

pub fn tap(at: Vec2) {
  if @has_gpu == true { send(:tap(at, @crosshair.take() is not none)) }
}

// The yeti keeps moving in this direction until it's zero, or while aiming, the crosshair does.
pub fn steer(direction: Vec2) {
  if direction != @steering and not @is_aiming { send(:order(:halt)) }
  @steering = direction
}

// While the player is aiming, the next tap throws a snowball.
pub fn toggle_aim() {
  if @is_aiming or not @status.can_throw { return stop_aiming() }
  if @steering != Vec2.zero() { send(:order(:halt)) }
  @crosshair = @yeti_spot
}

pub fn stop_aiming() { @crosshair = none }

pub fn throw_at_crosshair() {
  if @has_gpu == true and @crosshair.take() is some(spot) { send(:order(:throw_at(spot))) }
}

pub fn start_afresh(kind: Kind) {
  @mode = Mode.at_start(kind)
  @shows_homecoming = false
  @starts += 1
}

pub fn next_winter() {
  @seed = (@seed + 1) % winter_count
  start_afresh(if @mode == :free { :free } else { :rescue })
}

pub fn stay_and_play() { @mode = :stayed_on }

pub fn close_homecoming() { @shows_homecoming = false }

// A browser may take its GPU away, as after a long sleep, and then have none for a while.
task find_gpu {
  loop {
    @has_gpu = await gpu.start()
    if @has_gpu == true {
      @gpus_found += 1
      await gpu.lost()
      @has_gpu = none
    }

    await sleep(2s)
  }
}

// The game outlasts a lost GPU, and only its Scene is made again.
task play_winter {
  run while @screen is some(canvas)
  restart on @starts

  var game = Game(@seed, if @rescue is none { :free } else { :rescue })
  (@winter, @yeti_spot, @status) = (game.mountain.winter, game.yeti.spot, Status.of(game))
  stop_aiming()
  loop {
    _ = await Window.next_frame()
    if @has_gpu == true { await play_on_this_gpu(edit game, canvas) }
  }
}

fn play_on_this_gpu(edit game: Game, canvas: HTMLCanvasElement) {
  this_gpu = @gpus_found
  var scene = Scene(game), unspent = step_seconds / 4.0
  var last_frame = await Window.next_frame()
  loop {
    now = await Window.next_frame()
    if @has_gpu != true or @gpus_found != this_gpu { return }

    // Steps are all the same length. A hidden tab gets no frames, so the gap is limited.
    seconds = min((now - last_frame) / 1000.0, 0.25)
    last_frame = now
    unspent += seconds
    if @mode == :stayed_on { game.play_freely() }
    pass_input(edit game, edit scene, canvas)
    while unspent >= step_seconds {
      unspent -= step_seconds / F64(game.season.speed())
      game.step(F32(step_seconds))
    }

    report(edit game, edit scene)
    move_crosshair(game, edit scene, F32(seconds))
    scene.follow(game, not (@is_aiming and scene.camera.is_on_crosshair()), F32(seconds))
    @crosshair_pixel =
      @crosshair.map(spot => scene.camera.pixel_of(game.mountain.land.place_of(spot)))
    point_arrows(game, scene)
    scene.draw(game, @is_aiming, canvas)
    if game.season.is_over() {
      news.tell("Spring has come and gone, and a new winter begins.")
      next_winter()
    }
  }
}

fn pass_input(edit game: Game, edit scene: Scene, canvas: HTMLCanvasElement) {
  graphics.resize_to_display(canvas, most_pixels: 3_000_000)
  scene.camera.fit(
    vec2(F32(max(canvas.client_width, 1)), F32(max(canvas.client_height, 1))),
    // These come in the page's order, which ends with the buttons.
    measure("main > header, .diary, .pit, .controls"),
  )
  for input in replace(edit @inputs, []) {
    match input {
      :tap(at, is_throw) => {
        spot = game.mountain.land.spot_at(scene.camera.place_at(at))
        game.obey(if is_throw { :throw_at(spot) } else { :walk_to(spot) })
      }
      :look(motion) => scene.camera.look(motion)
      :order(order) => game.obey(order)
    }
  }

  if @steering != Vec2.zero() and not @is_aiming {
    game.obey(:walk_to(game.yeti.spot + @steering * 5))
  }
}

// The view waits for an arrow key, so that a player who has dragged it to a slope can tap there.
fn move_crosshair(game: Game, edit scene: Scene, seconds: F32) {
  if @steering == Vec2.zero() and not scene.camera.is_on_crosshair() { return }
  from = @crosshair else return
  spot = terrain.keep_inside(
    from + @steering * terrain.far_corner * (seconds / crossing_seconds),
    margin: 3,
  )
  @crosshair = spot
  scene.camera.follow_crosshair(game.mountain.land.place_of(spot), seconds)
}

// In a crowded window, an arrow may lie over the first of these, but keeps off the rest.
fn point_arrows(game: Game, scene: Scene) {
  panels = measure("main > header > :is(h1, p), .diary, .pit")
    + measure(".standing, .pit p, .controls, .toast")
  found = arrows.find(game, scene.camera, panels)
  if @shown_arrows != found { @shown_arrows = found }
}

fn measure(selector: Str) -> List<Rect> {
  document.query_selector_all(selector).map(panel => {
    box = panel.get_bounding_client_rect()
    Rect {
      top_left: vec2(F32(box.left), F32(box.top)),
      bottom_right: vec2(F32(box.right), F32(box.bottom)),
    }
  })
}

fn report(edit game: Game, edit scene: Scene) {
  if @mode is :rescue(was) and game.rescue is some(now) and now != was {
    @mode = :rescue(now)
    if now.outcome is some(:won(win)) { records.record(game.seed, win) }
  }

  // Cubs who all get home during a rescue have its dialog instead, even if the player then stays.
  if @status.cubs_home < game.family.count(:home) == cub_count and @rescue is none {
    @shows_homecoming = true
  }

  if @status != Status.of(game) { @status = Status.of(game) }
  @yeti_spot = game.yeti.spot
  if not @status.can_throw { stop_aiming() }
  for event in game.take_events() {
    scene.notice(event, game)
    if news.headline(event) is some(text) { news.tell(text) }
  }
}
