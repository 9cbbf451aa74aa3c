// The sizes of things on the map, and where they lie at a dock.
import shading { Vec2 }
import ../rules/sections { Gauge }
import ../rules/tow { Site }
import ../traffic/river { docks, places }
import ./course { site_pose }
import ./pose { Pose }

// The room that each barge takes in a raft.
pub const barge_length: F32 = 13.4
pub const barge_width: F32 = 7.4
pub const boat_length: F32 = 17

// Each lane's middle is this far to the right of the river's.
pub const lane_offset: F32 = 23

// A lock or a bend has one channel in midstream, until at its full size it has one for each lane.
pub fn channel_offset(gauge: Gauge) -> F32 {
  if gauge == :full { lane_offset } else { 0 }
}

// A dock's basin reaches from the river to a quay, this far from the middle of the river.
pub const quay_distance: F32 = 138
pub const basin_length: F32 = 134

// The quay is longer than the basin, and its middle lies upstream of the basin's, so that it
// reaches as far as the shed does at that end.
pub const quay_length: F32 = basin_length + 36
pub const quay_shift: F32 = 8

// The river grows with each dock that it drains. It leaves room for rafts to swing, and for boats
// to anchor.
const half_widths: List<F32> = List.filled_by(places.size, site => {
  drained = docks.count(dock => river.route(0, dock).has(site))
  F32(drained) * 1.3 + (if places[site].kind == :bend { 58 } else { 53 })
})

pub fn half_width(site: Site) -> F32 { half_widths[site] }

// A place by a site, measured upstream and then out from the middle of the river toward its bank.
pub fn beside(site: Site, upstream: F32, out: F32) -> Pose {
  site_pose(site).moved(upstream, if places[site].bank == :right { out } else { -out })
}

// A circle of this radius takes in a dock's basin and its buildings.
pub const dock_radius: F32 = 112

pub fn dock_center(dock: Site) -> Vec2 { beside(dock, quay_shift, 116).at }

pub fn dock_at(point: Vec2) -> Site? { nearest_dock(point, dock_radius) }

// This is more forgiving, for the end of a drag.
pub fn dock_near(point: Vec2) -> Site? { nearest_dock(point, dock_radius * 2) }

fn nearest_dock(point: Vec2, reach: F32) -> Site? {
  distances = docks.map(dock => (dock_center(dock) - point).length())
  index = try distances.find_min_by(distance => distance)
  if distances[index] < reach { docks[index] } else { none }
}

// Barges moor side by side, in a tier for each other dock. `rank` counts out from the quay.
pub fn mooring(dock: Site, bound_for: Site, rank: Int) -> Pose {
  beside(dock, tier_offset(dock, bound_for), quay_distance - (F32(rank) + 0.6) * barge_width)
}

fn tier_offset(dock: Site, bound_for: Site) -> F32 {
  tier = docks.count(other => other != dock and other < bound_for)
  (F32(tier) - F32(docks.size - 2) / 2) * (barge_length + 2)
}

// Towboats anchor in lines, which fill from the middle of the dock outward. The first is between
// the lanes, the second is along the far bank, and the third is across the mouth of the basin.
const anchorages_in_line = 5

table line_distance(line: Int) -> F32 {
  0    => 0
  1    => -50
  else => 50
}

pub fn anchorage(dock: Site, number: Int) -> Vec2 {
  place = number % anchorages_in_line
  lengths = if place % 2 == 0 { place / 2 } else { -(place + 1) / 2 }
  beside(dock, F32(lengths) * (boat_length + 1), line_distance(number / anchorages_in_line)).at
}

// Barges move about a dock along an aisle, between the moorings and the passing tows.
const aisle_distance: F32 = 59

// This takes in the moorings, the shed and the quay round them, with a unit to spare at each end.
// Tows stay out of it.
pub fn is_in_basin(dock: Site, point: Vec2) -> Bool {
  offset = site_pose(dock).offset_of(point)
  out = if places[dock].bank == :right { offset.y } else { -offset.y }
  out >= aisle_distance and (offset.x - quay_shift).abs() <= quay_length / 2 + 1
}

pub fn tier_mouth(dock: Site, bound_for: Site) -> Pose {
  beside(dock, tier_offset(dock, bound_for), aisle_distance)
}

pub fn shed_door(dock: Site) -> Pose { beside(dock, basin_length / 2 - 20, aisle_distance) }

pub fn shed_berth(dock: Site) -> Pose { beside(dock, basin_length / 2 + 13, aisle_distance + 8) }
