// The countryside: a patchwork of grain fields, with meadows along the water and woods here and
// there. Its colors are muted, so that the barges stand out.
import shading { Rgb, Vec2, abs, direction, floor, fract, mix, noise, sin, smoothstep, srgb, vec2 }
import ./chart { Ground }
import ./ink { box_distance, cell_random, coverage }

const wheat = srgb(0xdcc684)
const stubble = srgb(0xcdbd8c)
const barley = srgb(0xb9bb78)
const pasture = srgb(0x96ad6e)
const plowed = srgb(0xb59c72)
const meadow = srgb(0x86a368)
const hedge = srgb(0x6f8c58)
const forest_floor = srgb(0x5b7d52)

const field_size = vec2(104, 76)

pub fn land_color(at: Vec2, ground: Ground, pixel_size: F32) -> Rgb {
  wildness = max(ground.depth + 14 + ground.mottle * 24, (ground.woodland + 0.02) * 700)
  wild = meadow.mix(forest_floor, smoothstep(-0.02, 0.05, ground.woodland))
  color = fields(at, wildness, pixel_size).mix(wild, coverage(-wildness, pixel_size))
  color * (0.93 + ground.mottle * 0.1 + noise(at * 0.3) * 0.05)
}

// Fields lie in staggered rows, and some are split in two. They end where `wildness` passes 0.
fn fields(at: Vec2, wildness: F32, pixel_size: F32) -> Rgb {
  sway = vec2(sin(at.y * 0.004), sin(at.x * 0.003 + 1)) * 45
  var place = (at + sway).rotate(direction(0.3)) / field_size, size = field_size
  place.x += cell_random(vec2(0, floor(place.y)), 1)
  split = cell_random(place.map(floor), 2)
  parts = if split < 0.3 { vec2(2, 1) } else if split < 0.55 { vec2(1, 2) } else { vec2(1, 1) }
  (place, size) = (place * parts, size / parts)

  cell = place.map(floor)
  offset = (place.map(fract) - 0.5) * size
  edge = max(box_distance(offset, size, 3), wildness)
  crop = crop_color(cell_random(cell, 3)) * furrows(offset, cell_random(cell, 4), pixel_size)
  crop.mix(hedge, coverage(-edge - 0.9, pixel_size) * 0.75)
}

fn crop_color(choice: F32) -> Rgb {
  if choice < 0.42 { return wheat.mix(stubble, choice / 0.42) }
  if choice < 0.9 { barley.mix(pasture, (choice - 0.42) / 0.48) } else { plowed }
}

// How much a point is lightened or darkened by the furrows, which fade when they're too fine to
// see.
fn furrows(offset: Vec2, choice: F32, pixel_size: F32) -> F32 {
  around = max(abs(offset.x) - 12, abs(offset.y))
  across = if choice < 0.4 { offset.x } else if choice < 0.8 { offset.y } else { around }
  1 + sin(across * mix(1, 1.6, fract(choice * 9))) * 0.055 * smoothstep(2.8, 0.8, pixel_size)
}
