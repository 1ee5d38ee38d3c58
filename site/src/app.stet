// The page: it finds the GPU, steps the game 60 times a second, and draws it on each frame.
import browser
import gpu
import graphics
import ./draw/scene { Scene }
import ./game { Game }

const step_seconds = 1.0 / 60.0

var screen: HTMLCanvasElement? = none
var has_gpu: Bool? = none

// A browser may take its GPU away, as after a long sleep, and then have none for a while.
task find_gpu {
  loop {
    @has_gpu = await gpu.start()
    if @has_gpu == true {
      await gpu.lost()
      @has_gpu = none
    }

    await sleep(2s)
  }
}

task play {
  run while @has_gpu == true and @screen is some(canvas)

  var game = Game(1)
  var scene = Scene(game)
  var last_frame = await Window.next_frame(), unspent = step_seconds / 4.0
  loop {
    now = await Window.next_frame()

    // Steps are all the same length. A hidden tab gets no frames, so the gap is limited.
    seconds = min((now - last_frame) / 1000.0, 0.25)
    last_frame = now
    unspent += seconds
    while unspent >= step_seconds {
      game.step(F32(step_seconds))
      unspent -= step_seconds
    }

    graphics.resize_to_display(canvas, most_pixels: 3_000_000)
    scene.camera.aspect = F32(max(canvas.width, 1)) / F32(max(canvas.height, 1))
    scene.follow(game, F32(seconds))
    scene.draw(game, canvas)
  }
}

view Page() {
  <main>
    <canvas role="img" aria-label="A snowy mountain" on.mount={@screen = element}></canvas>
    if @has_gpu == false { <p class="alert">"This page needs WebGPU."</p> }
  </main>
}
