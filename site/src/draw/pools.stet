// The shape of the water: the river, its docks' basins, its creeks and the sea.
import shading { Quad, Vec2, direction, mix, noise, sin, vec2 }
import ../rules/tow { Site }
import ../scene/course { Curve, curve_through, site_pose, upstream_curve }
import ../scene/layout { beside, basin_length, half_width, quay_distance }
import ../scene/pose { Pose }
import ../traffic/river { docks, places, site_named }
import ./ink { box_distance }

// All of the water is made of overlapping boxes with rounded corners.
pub data Pool { pose: Pose, size: Vec2, rounding: F32 }

pub fn all_pools() -> List<Pool> { channels() + docks.map(basin) + creeks() + sea() }

pub fn Pool.quad(self, margin: F32) -> Quad { @pose.quad(@size + margin * 2) }

pub fn Pool.depth(self, at: Vec2) -> F32 { -box_distance(@pose.offset_of(at), @size, @rounding) }

// The first test is a quick way to rule out most pools.
pub fn Pool.is_within(self, margin: F32, at: Vec2) -> Bool {
  (at.x - @pose.at.x).abs() < (@size.x + @size.y) / 2 + margin and @depth(at) > -margin
}

fn stroke(from: Vec2, to: Vec2, radius: F32) -> Pool {
  size = vec2((to - from).length(), 0) + radius * 2
  Pool { pose: Pose.between(from, to), size, rounding: radius }
}

fn channels() -> List<Pool> {
  var pools = List<Pool>()
  for site in 0..places.size {
    radius = half_width(site)
    for curve in curves_at(site) {
      for eighth in -4..4 {
        pools.push(
          stroke(curve.pose(F32(eighth) / 8).at, curve.pose(F32(eighth + 1) / 8).at, radius)
        )
      }
    }
  }

  pools
}

fn curves_at(site: Site) -> List<Curve> {
  [main, tributary] = river.above(site) else return [upstream_curve(site)]
  [
    upstream_curve(site),
    curve_through(site - 1, site, tributary),
    curve_through(main, site, tributary),
  ]
}

fn basin(dock: Site) -> Pool {
  size = vec2(basin_length, quay_distance) + 8
  Pool { pose: beside(dock, 0, quay_distance / 2), size, rounding: 8 }
}

// Above its last dock, each stream dwindles to a creek. A few more come in from the sides.
fn creeks() -> List<Pool> {
  [
    headwater("Heather Falls", -2),
    headwater("Marigold", -2.6),
    headwater("Cornflower", -0.95),
    headwater("Rosebank", -0.5),
    headwater("Fern Hollow", 1.75),
    headwater("Mint Creek", 2.2),
    creek(Pose { at: vec2(250, 290), facing: direction(0) }, -0.1, 13, 58),
    creek(Pose { at: vec2(1400, 840), facing: direction(1.5) }, 1.4, 14, 60),
    creek(Pose { at: vec2(310, 540), facing: direction(2.7) }, 3, 13, 70),
    creek(Pose { at: vec2(1370, 770), facing: direction(-1.5) }, -1.35, 13, 44),
  ].flatten()
}

fn headwater(dock_name: Str, heading: F32) -> List<Pool> {
  creek(site_pose(site_named(dock_name)).moved(50, 0), heading, 46, 70)
}

// A creek wanders upstream from its mouth, and turns toward the angle `heading` as it goes.
fn creek(mouth: Pose, heading: F32, mouth_radius: F32, steps: Size) -> List<Pool> {
  var pools = List<Pool>(), at = mouth.at
  for step in 0..steps {
    along = F32(step)
    meander = sin(along * 0.33 + noise(vec2(along * 0.13, mouth.at.x)) * 5)
    next = at + mouth.facing.mix(direction(heading + meander), min(along / 10, 1)) * 10
    trickle = mix(8, 1, along / F32(steps))
    pools.push(stroke(at, next, mix(trickle, mouth_radius, (-along / 6).exp())))
    at = next
  }

  pools
}

fn sea() -> List<Pool> {
  [
    stroke(vec2(2080, 826), vec2(2140, 855), 66),
    stroke(vec2(2190, 900), vec2(2500, 860), 115),
    stroke(vec2(2230, 1130), vec2(2800, 800), 240),
    stroke(vec2(1960, 1230), vec2(2400, 1300), 230),
    stroke(vec2(1850, 1620), vec2(2800, 1350), 380),
  ]
}
