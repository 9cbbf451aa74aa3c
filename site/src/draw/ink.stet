// What all of the shaders share. `pixel_size` is always in the map's units.
import shading { Vec2, fract, saturate, vec2 }

// Shadows fall this way, for each unit of height.
pub const shadow_slant: Vec2 = vec2(0.6, 0.8)

// How far a point is outside a box with rounded corners that's centered on the origin.
pub fn box_distance(point: Vec2, size: Vec2, rounding: F32) -> F32 {
  corner = point.abs() - size / 2 + rounding
  corner.max(Vec2.zero()).length() + min(max(corner.x, corner.y), 0) - rounding
}

// How much of a pixel is covered by a shape, given how far outside the shape it is.
pub fn coverage(distance: F32, pixel_size: F32) -> F32 { saturate(0.5 - distance / pixel_size) }

// A number from 0 to 1 that's fixed for each cell of a grid, and differs with `salt`.
pub fn cell_random(cell: Vec2, salt: F32) -> F32 {
  seed = ((cell + salt * 17.3) * vec2(0.1031, 0.1373)).map(fract)
  stirred = seed + seed.dot(vec2(seed.y, seed.x) + 33.33)
  fract(stirred.x * stirred.y)
}
