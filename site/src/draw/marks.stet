// Marks that are drawn over the map, to show a run or the market.
import shading { Vec2, direction, fract, srgb }
import ../rules/tow { Site }
import ../scene/course { route_pose }
import ../scene/layout { dock_center, dock_radius }
import ../traffic/river { is_sound }
import ./docks { dock_color }
import ./shapes { Shape, disc }

const dots_per_site = 7
const dot_spacing: F32 = 17
const market_beads = 32
const chalk = srgb(0xffffff)
const soot = srgb(0x10242e)

pub fn dock_ring(dock: Site) -> Shape { disc(dock_center(dock), dock_radius, chalk, finish: :ring) }

// Beads in the dock's color, each with a dark rim, go slowly round it.
pub fn market_marks(dock: Site, time: F32) -> List<Shape> {
  beads = List.filled_by(market_beads, index => {
    angle = (F32(index) + fract(time / 2)) * 6.2832 / F32(market_beads)
    dock_center(dock) + direction(angle) * (dock_radius + 12)
  })

  beads.flat_map(at => [disc(at, 7, soot), disc(at, 5, dock_color(dock))])
}

// Dots march along the river, and shade from the color of one dock to the other's.
pub fn run_marks(route: [Site], time: F32) -> List<Shape> {
  proved require is_sound(route)

  (first, last) = (route[0], route[route.size - 1])
  count = (route.size - 1) * dots_per_site
  dots = List.filled_by(count, index => {
    along = (F32(index) + fract(time * 2)) / F32(dots_per_site)
    color = dock_color(first).mix(dock_color(last), F32(index) / F32(count))
    disc(route_pose(route, along).at, 3, color, height: 1.5)
  })

  dots + [dock_ring(first), dock_ring(last)]
}

// Until a run reaches a second dock, it's a straight line of dots to the pointer.
pub fn loose_marks(dock: Site, pointer: Vec2) -> List<Shape> {
  reach = dock_center(dock) - pointer
  count = ((reach.length() - dock_radius) / dot_spacing).ceil().to_int_clamped(0, 500)
  step = reach.normalize_or_zero() * dot_spacing
  List.filled_by(count, index => disc(pointer + step * F32(index), 3, chalk, height: 1.5))
    + [dock_ring(dock)]
}
