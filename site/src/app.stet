// The page: it finds a GPU, and draws the river on each frame.
import browser
import gpu
import graphics
import ./draw/picture { Picture }
import ./page/game
import ./page/lens { Lens }

var screen: HTMLCanvasElement? = none
var has_gpu: Bool? = none

// A browser may take its GPU away, as after a long sleep, and then have none for a while.
task find_gpu {
  loop {
    @has_gpu = await gpu.start()
    if @has_gpu == true {
      await gpu.lost()
      @has_gpu = none
    }

    await sleep(2s)
  }
}

task play {
  run while @has_gpu == true and @screen is some(canvas)

  picture = Picture()
  var last_frame = await Window.next_frame()
  loop {
    now = await Window.next_frame()

    // A hidden tab gets no frames, so the gap is limited.
    game.advance(min(now - last_frame, 250.0) / 1000.0)
    last_frame = now
    graphics.resize_to_display(canvas)
    lens = Lens { width: F64(canvas.client_width), height: F64(canvas.client_height) }
    picture.draw(canvas, lens.camera(), game.world)
  }
}

view Page() {
  <main>
    <canvas
      role="img"
      aria-label="A map of a branching river"
      on.mount={@screen = element}
    ></canvas>
    if @has_gpu == false { <p>"This page needs WebGPU."</p> }
  </main>
}
