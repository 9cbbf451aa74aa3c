// Finds a GPU, and on each frame moves the world on and draws it.
import browser
import gpu
import graphics
import ../draw/marks { run_marks }
import ../draw/picture { Picture }
import ../draw/shapes { Shape }
import ../traffic/river
import ./bottom_bar
import ./camera
import ./game
import ./sketch

var surface: HTMLCanvasElement? = none
pub var has_gpu: Bool? = none

pub fn draw_on(take canvas: HTMLCanvasElement) { @surface = canvas }

// A browser may take its GPU away, as after a long sleep, and then have none for a while.
task find_gpu {
  loop {
    @has_gpu = await gpu.start()
    if @has_gpu == true {
      await gpu.lost()
      @has_gpu = none
    }

    await sleep(2s)
  }
}

task play {
  run while @has_gpu == true and @surface is some(canvas)

  picture = Picture()
  var last_frame = await Window.next_frame()
  loop {
    now = await Window.next_frame()

    // A hidden tab gets no frames, so the gap is limited.
    seconds = min(now - last_frame, 250.0) / 1000.0
    last_frame = now
    game.advance(seconds)
    camera.advance(seconds)
    graphics.resize_to_display(canvas)
    camera.resize(F64(canvas.client_width), F64(canvas.client_height))
    picture.draw(canvas, camera.lens.camera(), game.world, marks_at(F32(now / 1000.0)))
  }
}

// The marks show the run that's being drawn, or else the run of the towboat that's pointed at.
fn marks_at(time: F32) -> List<Shape> {
  if sketch.start is not none { return sketch.shapes(time) }
  name = bottom_bar.hovered else return []
  if camera.followed == name { return [] }
  (first, last) = game.world.company.traffic.ends_of(name) else return []
  run_marks(river.run_between(first, last) else return [], time)
}
