// The ground and the water, which fill the picture behind everything else.
import shading { Rgb, Vec2, abs, noise, sin, smoothstep, srgb, vec2 }
import ./chart { Ground }
import ./ink { coverage }
import ./land { land_color }
import ./tint { Tint }

pub const shallows = srgb(0x4f9a9c)
pub const channel = srgb(0x1f5a70)
pub const foam = srgb(0xe4f4f0)
const open_sea = srgb(0x174660)
pub const sand = srgb(0xe2d3a4)
pub const wet_sand = srgb(0xb3a67c)

pub fn terrain_color(at: Vec2, ground: Ground, tint: Tint, time: F32, pixel_size: F32) -> Rgb {
  var color = sand.mix(wet_sand, smoothstep(-2.5, 0.5, ground.depth))
  grass = coverage(ground.depth + 1 + ground.mottle * 4, pixel_size)
  if grass > 0 {
    color = color.mix(tint.on(land_color(at, ground, pixel_size)), grass)
  }

  wet = coverage(-ground.depth, pixel_size)
  if wet == 0 { return color }
  bank_shadow = smoothstep(1, -2, ground.sunward_depth)
  color.mix(water_color(at, ground.depth, time) * (1 - bank_shadow * 0.3), wet)
}

fn water_color(at: Vec2, depth: F32, time: F32) -> Rgb {
  swell = noise(at * 0.025 - vec2(time * 0.12, time * 0.05))
  body = shallows
    .mix(channel, smoothstep(-6, 20 + swell * 10, depth))
    .mix(open_sea, smoothstep(30, 150, depth))

  // Light glints where two drifting patterns cross.
  first = noise(at * vec2(0.1, 0.3) + vec2(time * 0.35, swell * 2))
  second = noise(at * vec2(0.13, 0.34) - vec2(time * 0.25, time * 0.3))
  glint = smoothstep(0.55, 0.8, first * second) * 0.3

  lapping = smoothstep(0.9, 0, abs(depth - 1.6 - sin(time * 1.1 + swell * 14))) * 0.22
  body.mix(shallows, glint).mix(foam, lapping) * (0.94 + first * 0.12)
}
