// A chart of the country, kept in a texture. It holds distances and not colors, so the banks stay
// sharp at any zoom.
import gpu
import graphics { RenderPass, Sampler, Texture }
import shading { Camera2d, Vec2, noise, rgba, vec2 }
import ./ink { shadow_slant }
import ./pools { all_pools }

pub const charted = Camera2d { top_left: vec2(-500, -450), size: vec2(3200, 2050) }

// Distances from the water are measured only this far inland.
const reach: F32 = 60

pub type Chart { texture: Texture }

// `depth` is how far inside the banks a point lies, and is negative on land. `sunward_depth` is the
// same a little way toward the sun. Woods grow where `woodland` is above 0, and `mottle` is noise.
pub data Ground { depth: F32, sunward_depth: F32, woodland: F32, mottle: F32 }

pub fn Chart.new() -> Chart {
  depths = survey(
    (edit pass) => pass.draw_quads(
      gpu.Buffer.of(all_pools()),
      :max,
      pool => pool.quad(reach),
      (pixel, pool) => rgba(pool.depth(pixel.position_2d()), 0, 0, 1),
    )
  )

  texture = survey((edit pass) => pass.fill_with_alpha(:replace, pixel => {
    at = pixel.position_2d()
    rough = at + (vec2(noise(at * 0.04), noise(at * 0.04 + 50)) - 0.5) * 7
    rgba(
      depths.sample(uv_of(rough)).r,
      depths.sample(uv_of(rough - shadow_slant * 3.5)).r,
      woodland(at),
      noise(at * 0.02),
    )
  }))

  Chart { texture }
}

pub fn Chart.ground(self, at: Vec2) -> Ground {
  texel = @texture.sample(uv_of(at))
  Ground { depth: texel.r, sunward_depth: texel.g, woodland: texel.b, mottle: texel.a }
}

// The woods thin out toward the chart's edge, since what's there is stretched on forever.
pub fn woodland(at: Vec2) -> F32 {
  past_margin = max((uv_of(at) - 0.5).max_abs_component() - 0.45, 0)
  noise(at * 0.0052 + 7) * 0.75 + noise(at * 0.019) * 0.25 - 0.66 - past_margin * 9
}

fn uv_of(at: Vec2) -> Vec2 { (at - charted.top_left) / charted.size }

fn survey(draw: fn(edit RenderPass)) -> Texture {
  graphics.create_texture_by_drawing(
    1024,
    656,
    rgba(-reach, 0, 0, 1),
    (edit pass) => {
      pass.camera = charted
      draw(edit pass)
    },
    sampler: Sampler { repeats: false, mipmaps: false },
  )
}
