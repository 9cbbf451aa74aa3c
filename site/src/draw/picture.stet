// Draws a frame, from the ground up, and then lights it.
import browser
import gpu
import graphics { Frame, RenderPass }
import shading { Camera2d, black, transparent, white }
import ../scene/narrows { Narrows }
import ../scene/scene { Scene }
import ../traffic/river { Kind }
import ../world { World }
import ./chart { Chart }
import ./daylight { Sky }
import ./docks
import ./lamps { Lamp, boat_lamps, shore_lamps }
import ./locks { lock_shapes }
import ./marks { market_marks }
import ./scenery { scenery }
import ./shapes { Shape, draw_layer }
import ./shoals { Shoal }
import ./terrain { terrain_color }
import ./tint { Tint }
import ./vessels { vessel_shapes }

// The parts of the picture that never change. Most live on the GPU, and are lost with it.
pub type Picture {
  chart: Chart,
  quays: gpu.Buffer<Shape>,
  skyline: gpu.Buffer<Shape>,
  lamps: List<Lamp>,
}

pub fn Picture.new() -> Picture {
  countryside = scenery()
  Picture {
    chart: Chart(),
    quays: gpu.Buffer.of(river.docks.flat_map(docks.quay)),
    skyline: gpu.Buffer.of(river.docks.flat_map(docks.buildings) + countryside),
    lamps: shore_lamps(countryside),
  }
}

pub fn Picture.draw(
  self,
  canvas: HTMLCanvasElement,
  camera: Camera2d,
  world: World,
  marks: [Shape],
) {
  var frame = Frame.new(canvas)
  (time, pixel_size) = (F32(world.seconds), camera.size.y / F32(frame.height))
  (sky, tint) = (Sky(time), Tint(world.company.calendar))
  lit = gpu.Buffer.of(if sky.lamps > 0 { @lamps + boat_lamps(world.scene) } else { List<Lamp>() })

  market = gpu.Buffer.of(
    world.company.calendar.open_market().map(dock => market_marks(dock, time)) else List<Shape>()
  )

  // Light is soft, so it's worked out at a third of the size.
  light = frame.render_to_texture(
    frame.width.ceil_div(3),
    frame.height.ceil_div(3),
    transparent,
    (edit pass) => {
      pass.camera = camera
      draw_light(edit pass, sky, lit)
    },
  )

  frame.render_to_screen(black, (edit pass) => {
    pass.camera = camera
    @draw_ground(edit pass, world.scene, tint, time, pixel_size)
    draw_layer(edit pass, market, time, pixel_size)
    @draw_things(edit pass, world.scene, tint, time, pixel_size)
    pass.fill_with_alpha(
      :multiply,
      pixel => pixel.sample(light, pixel.uv).rgb().min(white).opaque(),
    )
    draw_haze(edit pass, sky, lit)
    draw_layer(edit pass, gpu.Buffer.of(marks), time, pixel_size)
  })
}

fn Picture.draw_ground(
  self,
  edit pass: RenderPass,
  scene: Scene,
  tint: Tint,
  time: F32,
  pixel_size: F32,
) {
  pass.fill(pixel => {
    at = pixel.position_2d()
    terrain_color(at, @chart.ground(at), tint, time, pixel_size)
  })

  shoals = gpu.Buffer.of(narrows_of(scene, :bend).map(Shoal.new))
  pass.draw_quads(
    shoals,
    :alpha,
    shoal => shoal.quad(),
    (pixel, shoal) => {
      at = pixel.position_2d()
      shoal.color_at(at, @chart.ground(at), pixel_size)
    },
  )
}

fn Picture.draw_things(
  self,
  edit pass: RenderPass,
  scene: Scene,
  tint: Tint,
  time: F32,
  pixel_size: F32,
) {
  lock_works = gpu.Buffer.of(narrows_of(scene, :lock).flat_map(lock_shapes))
  draw_layer(edit pass, @quays, time, pixel_size)
  draw_layer(edit pass, lock_works, time, pixel_size)
  draw_layer(edit pass, gpu.Buffer.of(vessel_shapes(scene)), time, pixel_size)
  draw_layer(edit pass, @skyline, time, pixel_size, tint: tint)
}

fn narrows_of(scene: Scene, kind: Kind) -> List<Narrows> {
  scene.narrows.filter(narrows => river.places[narrows.site].kind == kind)
}

fn draw_light(edit pass: RenderPass, sky: Sky, lit: gpu.Buffer<Lamp>) {
  pass.fill(pixel => sky.light_at(pixel.position_2d()))
  pass.draw_quads(
    lit,
    :add,
    lamp => lamp.quad(),
    (pixel, lamp) => lamp.color.with_alpha(lamp.strength_at(pixel.position_2d()) * sky.lamps),
  )
}

fn draw_haze(edit pass: RenderPass, sky: Sky, lit: gpu.Buffer<Lamp>) {
  pass.draw_quads(
    lit,
    :add,
    lamp => lamp.quad(),
    (pixel, lamp) => lamp.color.with_alpha(lamp.haze_at(pixel.position_2d()) * sky.lamps),
  )
}
