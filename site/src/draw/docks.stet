// A grain dock: a quay around a basin, a row of silos, and a shed in which barges are loaded and
// unloaded. Its roofs have the color of the barges that are bound for it.
import shading { Rgb, srgb }
import ../rules/tow { Site }
import ../scene/layout { beside, basin_length, quay_distance, quay_length, quay_shift, shed_berth }
import ../traffic/river { places }
import ./shapes { Shape, disc, house, line, slab }

pub const concrete = srgb(0xc9c5b8)
pub const steel = srgb(0x8e979c)
const whitewash = srgb(0xf4f2ea)

const site_colors: List<Rgb> = places.map(place => srgb(place.color))

pub fn dock_color(dock: Site) -> Rgb { site_colors[dock] }

pub fn quay(dock: Site) -> List<Shape> {
  apron = slab(beside(dock, quay_shift, quay_distance + 20), quay_length, 40, concrete, height: 1.5)
  [
    slab(beside(dock, basin_length / 2 + 4, quay_distance - 34), 12, 88, concrete, height: 1.5),
    slab(beside(dock, -basin_length / 2 - 4, quay_distance - 34), 12, 88, concrete, height: 1.5),
    Shape { ..apron, rounding: 4 },
    slab(beside(dock, 0, quay_distance + 2), basin_length - 6, 1.4, dock_color(dock)),
  ]
}

pub fn buildings(dock: Site) -> List<Shape> {
  var shapes = List<Shape>()
  for index in 0..14 {
    at = beside(dock, F32(index / 2) * 15.4 - 60, quay_distance + 14 + F32(index % 2) * 15).at
    shapes.push(disc(at, 7.4, whitewash, finish: :dome, height: 7))
  }

  elevator = beside(dock, 66, quay_distance + 21.5)
  shapes + [
    line(beside(dock, -60, quay_distance + 21.5).at, elevator.at, 2.6, steel),
    line(beside(dock, 82, quay_distance + 15).at, shed_berth(dock).at, 3, steel, height: 4),
    Shape { ..house(elevator, 42, 26, dock_color(dock)), height: 8 },
    house(elevator, 26, 9, whitewash),
    house(shed_berth(dock), 26, 15, dock_color(dock)),
  ]
}
