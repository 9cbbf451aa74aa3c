// Trees, farms and villages. They're scattered from a fixed seed, so they're always the same.
import random { Rng }
import shading { Vec2, direction, noise, srgb, vec2 }
import ../scene/layout { beside, dock_center, dock_radius, half_width, quay_distance }
import ../scene/course { site_pose }
import ../scene/pose { Pose }
import ../traffic/river { docks, sites_of }
import ./chart { charted, woodland }
import ./pools { Pool, all_pools }
import ./shapes { Shape, disc, house }

const deep_leaves = srgb(0x3f6f4a)
const light_leaves = srgb(0x7ba055)
const autumn_leaves = srgb(0xb59a48)
const roofs = [srgb(0xa85f48), srgb(0x7b828c), srgb(0xc08a62), srgb(0xe0dccf)]
const barn_red = srgb(0xa34a3c)
const tin = srgb(0xd9dcdc)

const tree_spacing: F32 = 12
const locks = sites_of([:lock])

type Planter { rng: Rng, pools: List<Pool>, shapes: List<Shape> = [] }

pub fn scenery() -> List<Shape> {
  var planter = Planter { rng: random.new(7), pools: all_pools() }
  for dock in docks { planter.add_village(beside(dock, 0, quay_distance + 90)) }
  for _ in 0..130 { planter.add_farm() }
  planter.add_woods()
  planter.add_bankside_trees()
  planter.shapes
}

fn Planter.chance(edit self) -> F32 { F32(@rng.float()) }

fn Planter.point_in(edit self, size: Vec2) -> Vec2 { vec2(@chance(), @chance()) * size }

// Whether a point is this far from the water, and clear of the docks and locks.
fn Planter.is_open_land(self, at: Vec2, margin: F32) -> Bool {
  not @pools.any(pool => pool.is_within(margin, at))
    and docks.all(dock => (dock_center(dock) - at).length() > dock_radius)
    and locks.all(lock => (site_pose(lock).at - at).length() > half_width(lock) + 32)
}

fn Planter.add_village(edit self, center: Pose) {
  for lot in 0..36 {
    nudge = @point_in(vec2(5, 5))
    pose = center.moved(F32(lot / 4 - 4) * 19 + nudge.x, (F32(lot % 4) - 1.5) * 19 + nudge.y)
    is_built = @chance() > (pose.at - center.at).length() / 110
    if not is_built or woodland(pose.at) > -0.02 or not @is_open_land(pose.at, 14) { continue }
    plot = if @rng.chance(0.3) { pose.turned_right() } else { pose }
    cottage = house(plot, 9 + @chance() * 4, 7, roofs[@rng.below(roofs.size)])
    @shapes.push(cottage)
  }
}

fn Planter.add_farm(edit self) {
  yard = Pose { at: charted.top_left + @point_in(charted.size), facing: direction(-0.3) }
  if woodland(yard.at) > -0.08 or not @is_open_land(yard.at, 60) { return }
  @shapes.push(house(yard, 15, 9, barn_red))
  @shapes.push(house(yard.moved(-14, 10).turned_right(), 9, 6.5, tin))
  @shapes.push(disc(yard.moved(12, 1).at, 3.2, tin, finish: :dome, height: 4))
  @add_tree(yard.moved(2, 16).at)
}

fn Planter.add_woods(edit self) {
  cells = charted.size / tree_spacing
  for row in 0..cells.y.to_int_clamped() {
    for column in 0..cells.x.to_int_clamped() {
      cell = vec2(F32(column), F32(row)) + @point_in(vec2(1, 1))
      at = charted.top_left + cell * tree_spacing
      if woodland(at) > @chance() * 0.05 - 0.025 { @add_tree(at) }
    }
  }
}

fn Planter.add_bankside_trees(edit self) {
  for _ in 0..2600 {
    pool = @rng.choice(@pools) else return
    at = pool.pose.at + direction(@chance() * 6.283) * (pool.rounding + 11 + @chance() * 14)
    if noise(at * 0.015) > 0.45 { @add_tree(at) }
  }
}

fn Planter.add_tree(edit self, at: Vec2) {
  if not @is_open_land(at, 9) { return }
  color = if @rng.chance(0.04) {
    autumn_leaves
  } else {
    deep_leaves.mix(light_leaves, @chance().powi(2))
  }

  radius = 5 + @chance() * 4
  @shapes.push(disc(at, radius, color, finish: :leaves, height: 3))
}
