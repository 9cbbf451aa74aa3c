// Which part of the map the canvas shows. Points on the canvas are in CSS pixels.
import shading { Camera2d, Vec2, vec2 }
import extra/gestures { Motion }
import extra/zoomable/zoom { Extent, Zoom }
import ../traffic/river { map_height, map_width }

pub const max_scale = 12.0

pub data Lens { width: F64 = 1.0, height: F64 = 1.0, zoom: Zoom = Zoom() }

// On an upright screen the whole map would be tiny, so there it starts out filling the height.
pub fn Lens.resize(edit self, width: F64, height: F64) {
  was_upright = @height > @width
  (@width, @height) = (max(width, 1.0), max(height, 1.0))
  if @height > @width and not was_upright { @zoom = Zoom(scale: @height / @down().picture) }
}

pub fn Lens.is_measured(self) -> Bool { @width > 1.0 }

// Whether the map is so small that signs of the usual size would hide it.
pub fn Lens.is_distant(self) -> Bool { @fit() * @zoom.scale < 0.4 }

pub fn Lens.follow(edit self, motion: Motion) {
  (across, down) = (@across(), @down())
  @zoom.follow(motion, across, down, max_scale)
}

// Goes this share of the way to having `center` in the middle, at `scale`.
pub fn Lens.ease_toward(edit self, center: Vec2, scale: F64, share: F64) {
  @zoom = Zoom(
    scale: @zoom.scale + (scale - @zoom.scale) * share,
    x: @zoom.x + (F64(center.x) / F64(map_width) - @zoom.x) * share,
    y: @zoom.y + (F64(center.y) / F64(map_height) - @zoom.y) * share,
  )
}

// Puts `center` in the middle, with the map large enough for signs to be read and to stand apart.
pub fn Lens.close_in(edit self, center: Vec2) {
  @ease_toward(center, max(@zoom.scale, min(0.8 / @fit(), max_scale)), 1.0)
}

// Pixels for each of the map's units, when all of the map just fits.
fn Lens.fit(self) -> F64 { min(@width / F64(map_width), @height / F64(map_height)) }

fn Lens.across(self) -> Extent { Extent(@width, F64(map_width) * @fit()) }

fn Lens.down(self) -> Extent { Extent(@height, F64(map_height) * @fit()) }

pub fn Lens.to_map(self, x: F64, y: F64) -> Vec2 {
  vec2(
    F32(zoom.point_at(x, @zoom.x, @zoom.scale, @across()) * F64(map_width)),
    F32(zoom.point_at(y, @zoom.y, @zoom.scale, @down()) * F64(map_height)),
  )
}

pub fn Lens.to_canvas(self, at: Vec2) -> (F64, F64) {
  (
    zoom.drawn_at(F64(at.x) / F64(map_width), @zoom.x, @zoom.scale, @across()),
    zoom.drawn_at(F64(at.y) / F64(map_height), @zoom.y, @zoom.scale, @down()),
  )
}

// The left, top, right and bottom of all that panning can bring into view, less a small margin.
pub fn Lens.bounds(self) -> (F64, F64, F64, F64) {
  (left, top) = @to_canvas(Vec2.zero())
  (right, bottom) = @to_canvas(vec2(F32(map_width), F32(map_height)))
  (min(left, 0.0) + 2.0, min(top, 0.0) + 2.0, max(right, @width) - 2.0, max(bottom, @height) - 2.0)
}

pub fn Lens.camera(self) -> Camera2d {
  top_left = @to_map(0.0, 0.0)
  Camera2d { top_left, size: @to_map(@across().frame, @down().frame) - top_left }
}
