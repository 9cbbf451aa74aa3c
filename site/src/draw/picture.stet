// Draws a frame, from the ground up.
import browser
import graphics { Frame }
import shading { Camera2d, black }
import ./chart { Chart }
import ./terrain { terrain_color }

// The parts of the picture that never change. They live on the GPU, and are lost with it.
pub type Picture { chart: Chart }

pub fn Picture.new() -> Picture { Picture { chart: Chart() } }

pub fn Picture.draw(self, canvas: HTMLCanvasElement, camera: Camera2d, time: F32) {
  frame = Frame.new(canvas)
  pixel_size = camera.size.y / F32(frame.height)
  frame.render_to_screen(black, (edit pass) => {
    pass.camera = camera
    pass.fill(pixel => {
      at = pixel.position_2d()
      terrain_color(at, @chart.ground(at), time, pixel_size)
    })
  })
}
