// Telling what's in the picture, by its colors. They're written out here, and not taken from draw/.
import test_tabs { TestColor }
import ../rules/tow { Site }
import ../scene/glide { Glide }
import ../traffic/river { docks, places }
import ./driving { RiverWindow }

pub const concrete: u32 = 0xc9c5b8
pub const door_paint: u32 = 0x3a2a22
pub const sand: u32 = 0xe2d3a4
const towboat_paint: u32 = 0xffffff

pub fn is_water(color: TestColor) -> Bool { color.r < 90 and color.r + 30 < color.b < 170 }

pub fn is_land(color: TestColor) -> Bool { color.g > color.b + 15 }

// The dock whose paint this is, allowing for shade.
pub fn paint_of(color: TestColor) -> Site? {
  docks.first_where(dock => is_shade_of(color, places[dock].color))
}

pub fn is_shade_of(color: TestColor, hex: u32) -> Bool {
  (r, g, b) = (Int(hex >> 16), Int((hex >> 8) & 255), Int(hex & 255))
  percent = (color.r + color.g + color.b) * 100 / (r + g + b)
  errors = [color.r - r * percent / 100, color.g - g * percent / 100, color.b - b * percent / 100]
  75 <= percent <= 110 and errors.all(error => error.abs() <= 10)
}

pub fn shows_towboat(towboat: Glide, window: RiverWindow) -> Bool {
  is_shade_of(window.color(towboat.pose.moved(-0.7, 0).at), towboat_paint)
}
