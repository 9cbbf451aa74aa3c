// The page: it finds a GPU, and draws the river on each frame.
import browser
import gpu
import graphics
import ./draw/picture { Picture }
import ./page/lens { Lens }
import ./traffic/company { Company }

var screen: HTMLCanvasElement? = none
var has_gpu: Bool? = none

// A browser may take its GPU away, as after a long sleep, and then have none for a while.
task find_gpu {
  loop {
    @has_gpu = await gpu.start()
    if @has_gpu == true {
      await gpu.lost()
      @has_gpu = none
    }

    await sleep(2s)
  }
}

task play {
  run while @has_gpu == true and @screen is some(canvas)

  picture = Picture()
  company = Company(1)
  loop {
    now = await Window.next_frame()
    graphics.resize_to_display(canvas)
    lens = Lens { width: F64(canvas.client_width), height: F64(canvas.client_height) }
    picture.draw(canvas, lens.camera(), company.traffic, F32(now / 1000.0))
  }
}

view Page() {
  <main>
    <canvas
      role="img"
      aria-label="A map of a branching river"
      on.mount={@screen = element}
    ></canvas>
    if @has_gpu == false { <p>"This page needs WebGPU."</p> }
  </main>
}
