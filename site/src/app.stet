// The page, which passes the pointer and the keys to the game.
import browser
import shading { vec2 }
import extra/gestures
import widgets/toasts
import widgets/tooltips
import ./page/arrows { Arrows }
import ./page/controls { Controls }
import ./page/diary { Diary }
import ./page/ending { Ending }
import ./page/pit_wall { PitWall }
import ./page/hint
import ./page/homecoming { Homecoming }
import ./page/standing { Standing }
import ./aiming { Crosshair }
import ./device
import ./input
import ./play

var pointers = gestures.Pointers()
var held_keys = Set<Text>()

fn lift(event: PointerEvent) {
  if not @pointers.lift(event) { return }
  input.tap(vec2(F32(event.x / max(event.width, 1.0)), F32(event.y / max(event.height, 1.0))))
}

fn hold(event: KeyEvent, is_down: Bool) {
  if not event.key.starts_with("Arrow") { return }
  if is_down { _ = @held_keys.add(event.key) } else { _ = @held_keys.swap_remove(event.key) }
  input.steer(vec2(pull("ArrowRight") - pull("ArrowLeft"), pull("ArrowDown") - pull("ArrowUp")))
}

fn pull(key: Str) -> F32 {
  if @held_keys.has(key) { 1 } else { 0 }
}

fn release_arrows() {
  @held_keys = Set()
  input.steer(vec2(0, 0))
}

// A key that's let go in another window is never reported.
task release_keys {
  loop {
    await Window.wait_for(["blur"])
    release_arrows()
  }
}

// An Enter that throws does nothing else. It doesn't press the button that has the focus, or hand
// the yeti an arrow key that was moving the crosshair. One that's still held from pressing Throw
// doesn't count.
fn press_enter(event: KeyEvent) {
  if event.repeat or not aiming.is_on { return }
  event.prevent_default()
  release_arrows()
  input.throw_at_crosshair()
}

// A tooltip, such as Throw's own, would keep Escape from the page's handlers.
fn listen_for_escape() {
  window.on_keydown(
    key => if key.key == "Escape" and document.query_selector("dialog") is none { aiming.cancel() },
    capture: true,
  )
}

// A trackpad's pinch comes as a turn of the wheel with Ctrl held. If it zoomed the page, the
// buttons would leave the window, and a pinch on the snow couldn't bring them back.
fn keep_page_size(event: PointerEvent) {
  if event.ctrl { event.prevent_default() }
}

view Page() {
  <main
    class="dark"
    on.mount={listen_for_escape()}
    on.keydown={
      hold(event, true)
      if event.key == "Enter" { press_enter(event) }
      controls.press(event)
    }
    on.keyup={hold(event, false)}
    on.wheel={keep_page_size(event)}
  >
    <canvas
      role="img"
      class.aiming={aiming.is_on}
      aria-label="A yeti on a snowy mountain. Tap the snow or hold the arrow keys to lead it."
      on.mount={play.show_on(element)}
      on.pointerdown={@pointers.press(event)}
      on.pointermove={if @pointers.move(event) is some(motion) { input.send(:look(motion)) }}
      on.pointerup={lift(event)}
      on.pointercancel={@pointers.cancel(event)}
      on.wheel.prevent={input.send(:look(gestures.wheel(event, always_zooms: true)))}
    ></canvas>
    <header>
      <h1>"The Slope Remembers Winter"</h1>
      <Standing winter={play.seed} rescue={play.rescue} today={play.status.day}/>
      <p>{hint.words(play.status, play.rescue, aiming.is_on)}</p>
    </header>
    <Diary winter={play.winter} today={play.status.day}/>
    if play.status.pit is some(pit) {
      <PitWall pit={pit} is_on_left={play.status.is_past_halfway}/>
    }
    <Controls/>
    <Arrows arrows={play.shown_arrows}/>
    <Crosshair/>
    if play.shows_homecoming { <Homecoming tumbles={play.status.tumbles}/> }
    if play.rescue?.outcome is some(outcome) {
      <Ending outcome={outcome}/>
    }
    <toasts.ToastList/>
    <tooltips.Tooltips/>
    if device.has_gpu == false { <p class="alert">"This page needs WebGPU."</p> }
  </main>
}
