// Draws a frame, from the ground up.
import browser
import gpu
import graphics { Frame, RenderPass }
import shading { Camera2d, black }
import ../scene/scene { Scene }
import ../traffic/river
import ../world { World }
import ./chart { Chart }
import ./docks
import ./locks { lock_shapes }
import ./scenery { scenery }
import ./shapes { Shape, draw_layer }
import ./shoals { Shoal }
import ./terrain { terrain_color }
import ./vessels { vessel_shapes }

// The parts of the picture that never change. They live on the GPU, and are lost with it.
pub type Picture { chart: Chart, quays: gpu.Buffer<Shape>, skyline: gpu.Buffer<Shape> }

pub fn Picture.new() -> Picture {
  Picture {
    chart: Chart(),
    quays: gpu.Buffer.of(river.docks.flat_map(docks.quay)),
    skyline: gpu.Buffer.of(river.docks.flat_map(docks.buildings) + scenery()),
  }
}

pub fn Picture.draw(
  self,
  canvas: HTMLCanvasElement,
  camera: Camera2d,
  world: World,
  marks: [Shape],
) {
  frame = Frame.new(canvas)
  pixel_size = camera.size.y / F32(frame.height)
  time = F32(world.seconds)
  frame.render_to_screen(black, (edit pass) => {
    pass.camera = camera
    @draw_ground(edit pass, world.scene, time, pixel_size)
    draw_layer(edit pass, gpu.Buffer.of(marks), time, pixel_size)
    draw_layer(edit pass, @quays, time, pixel_size)
    draw_layer(edit pass, gpu.Buffer.of(all_locks(world.scene)), time, pixel_size)
    draw_layer(edit pass, gpu.Buffer.of(vessel_shapes(world.scene)), time, pixel_size)
    draw_layer(edit pass, @skyline, time, pixel_size)
  })
}

fn Picture.draw_ground(self, edit pass: RenderPass, scene: Scene, time: F32, pixel_size: F32) {
  pass.fill(pixel => {
    at = pixel.position_2d()
    terrain_color(at, @chart.ground(at), time, pixel_size)
  })

  bends = scene.narrows.filter(narrows => river.places[narrows.site].kind == :bend)
  shoals = gpu.Buffer.of(bends.map(Shoal.new))
  pass.draw_quads(
    shoals,
    :alpha,
    shoal => shoal.quad(),
    (pixel, shoal) => {
      at = pixel.position_2d()
      shoal.color_at(at, @chart.ground(at), pixel_size)
    },
  )
}

fn all_locks(scene: Scene) -> List<Shape> {
  scene.narrows.filter(narrows => river.places[narrows.site].kind == :lock).flat_map(lock_shapes)
}
