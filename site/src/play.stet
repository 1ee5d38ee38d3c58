// The running game: this steps the game 60 times a second, and draws each frame.
import browser
import graphics
import router
import shading { vec2 }
import ./aiming
import ./device
import ./input
import ./page/arrows { Arrow }
import ./page/news
import ./page/records
import ./terrain
import ./weather { Day }
import ./draw/camera { Camera, Rect }
import ./draw/scene { Scene }
import ./family { cub_count }
import ./game { Game, Kind }
import ./rules/rescue { Rescue }
import ./survey { Pit }

const step_seconds = 1.0 / 60.0
const winter_count = 1_000_000_000

// What's being played. The player may stay on after a rescue has ended, and that's free play for
// the rest of this winter only.
type Mode = rescue(Rescue) | stayed_on | free

fn Mode.at_start(kind: Kind) -> Mode {
  match kind {
    :rescue => :rescue(Rescue())
    :free => :free
  }
}

// What the page shows of the game.
pub data Status {
  day: Int = 0,
  is_rushing: Bool = true,
  is_peeking: Bool = false,
  is_past_halfway: Bool = false,
  pit: Pit? = none,
  cubs_stranded: Int = cub_count,
  cubs_riding: Int = 0,
  cubs_home: Int = 0,
  tumbles: Int = 0,
  snowballs: Int = 0,
}

fn Status.of(game: Game) -> Status {
  Status {
    day: game.season.day,
    is_rushing: game.season.is_rushing(),
    is_peeking: game.survey.is_peeking,
    is_past_halfway: game.yeti.spot.x > terrain.far_corner.x / 2,
    pit: game.open_pit(),
    cubs_stranded: game.family.count(:stranded),
    cubs_riding: game.family.count(:riding),
    cubs_home: game.family.count(:home),
    tumbles: game.tumbles.count,
    snowballs: game.snowballs.left,
  }
}

pub var seed = first_seed()
var mode = Mode.at_start(if router.query("play") == "free" { :free } else { :rescue })
var starts = 0
var screen: HTMLCanvasElement? = none
pub var winter: List<Day> = []
pub var status = Status {}
pub var shown_arrows: List<Arrow> = []

// Whether free play's closing dialog is open.
pub var shows_homecoming = false

// The rescue that's being played, or none in free play. Views ask this for the kind of play.
pub live rescue: Rescue? = if @mode is :rescue(score) { score } else { none }

// An address such as /?winter=7 always gives the same mountain and weather.
fn first_seed() -> Int {
  asked = router.query("winter")?.to_int()
  if asked is some(number) and 0 <= number < winter_count { number } else { Random.below(10_000) }
}

task keep_address {
  restart on @seed, @rescue is none

  router.replace(if @rescue is none { "?winter={@seed}&play=free" } else { "?winter={@seed}" })
}

pub fn show_on(canvas: HTMLCanvasElement) { @screen = canvas }

pub fn start_afresh(kind: Kind) {
  @mode = Mode.at_start(kind)
  @shows_homecoming = false
  @starts += 1
}

pub fn next_winter() {
  @seed = (@seed + 1) % winter_count
  start_afresh(if @mode == :free { :free } else { :rescue })
}

pub fn stay_and_play() { @mode = :stayed_on }

pub fn close_homecoming() { @shows_homecoming = false }

// The game outlasts a lost GPU, and only its Scene is made again.
task play_winter {
  run while @screen is some(canvas)
  restart on @starts

  var game = Game(@seed, if @rescue is none { :free } else { :rescue })
  (@winter, @status) = (game.mountain.winter, Status.of(game))
  aiming.cancel()
  aiming.follow(game)
  loop {
    _ = await Window.next_frame()
    if device.has_gpu == true { await play_on_this_gpu(edit game, canvas) }
  }
}

fn play_on_this_gpu(edit game: Game, canvas: HTMLCanvasElement) {
  this_gpu = device.gpus_found
  var scene = Scene(game), unspent = step_seconds / 4.0
  var last_frame = await Window.next_frame()
  loop {
    now = await Window.next_frame()
    if device.has_gpu != true or device.gpus_found != this_gpu { return }

    // Steps are all the same length. A hidden tab gets no frames, so the gap is limited.
    seconds = min((now - last_frame) / 1000.0, 0.25)
    last_frame = now
    unspent += seconds
    if @mode == :stayed_on { game.play_freely() }
    fit_window(canvas, edit scene.camera)
    input.pass_on(edit game, edit scene.camera)
    while unspent >= step_seconds {
      unspent -= step_seconds / F64(game.season.speed())
      game.step(F32(step_seconds))
    }

    report(edit game, edit scene)
    draw(game, edit scene, canvas, F32(seconds))
    if game.season.is_over() {
      news.tell("Spring has come and gone, and a new winter begins.")
      next_winter()
    }
  }
}

fn fit_window(canvas: HTMLCanvasElement, edit camera: Camera) {
  graphics.resize_to_display(canvas, most_pixels: 3_000_000)
  camera.fit(
    vec2(F32(max(canvas.client_width, 1)), F32(max(canvas.client_height, 1))),
    // These come in the page's order, which ends with the buttons.
    measure("main > header, .diary, .pit, .controls"),
  )
}

fn draw(game: Game, edit scene: Scene, canvas: HTMLCanvasElement, seconds: F32) {
  aiming.move(input.steering, game.mountain.land, edit scene.camera, seconds)
  scene.follow(game, not (aiming.is_on and scene.camera.is_on_crosshair()), seconds)
  aiming.show(game.mountain.land, scene.camera)
  point_arrows(game, scene)
  scene.draw(game, aiming.is_on, canvas)
}

// In a crowded window, an arrow may lie over the first of these, but keeps off the rest.
fn point_arrows(game: Game, scene: Scene) {
  panels = measure("main > header > :is(h1, p), .diary, .pit")
    + measure(".standing, .pit p, .controls, .toast")
  found = arrows.find(game, scene.camera, panels)
  if @shown_arrows != found { @shown_arrows = found }
}

fn measure(selector: Str) -> List<Rect> {
  document.query_selector_all(selector).map(panel => {
    box = panel.get_bounding_client_rect()
    Rect {
      top_left: vec2(F32(box.left), F32(box.top)),
      bottom_right: vec2(F32(box.right), F32(box.bottom)),
    }
  })
}

fn report(edit game: Game, edit scene: Scene) {
  if @mode is :rescue(was) and game.rescue is some(now) and now != was {
    @mode = :rescue(now)
    if now.outcome is some(:won(win)) { records.record(game.seed, win) }
  }

  // Cubs who all get home during a rescue have its dialog instead, even if the player then stays.
  if @status.cubs_home < game.family.count(:home) == cub_count and @rescue is none {
    @shows_homecoming = true
  }

  if @status != Status.of(game) { @status = Status.of(game) }
  aiming.follow(game)
  for event in game.take_events() {
    scene.notice(event, game)
    if news.headline(event) is some(text) { news.tell(text) }
  }
}
