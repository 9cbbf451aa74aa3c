// The smooth line that the river takes through its sites.
import shading { Vec2, vec2 }
import ../rules/tow { Site }
import ../traffic/river { is_sound, places }
import ./pose { Pose }

// The way past a site at `middle`, between two of its neighbors.
pub data Curve { before: Vec2, middle: Vec2, after: Vec2 }

// As `along` goes from -0.5 to 0.5, this goes from halfway to one neighbor to halfway to the other.
// It's a quadratic B-spline, so the curves of neighboring sites meet without a kink.
pub fn Curve.pose(self, along: F32) -> Pose {
  first = @before.mix(@middle, 0.75 + along / 2)
  second = @middle.mix(@after, 0.25 + along / 2)
  Pose { at: first.mix(second, along + 0.5), facing: (second - first).normalize_or_zero() }
}

// At a distance x ahead of its middle, the curve has veered this times x² to the right.
pub fn Curve.veer(self) -> F32 {
  (@before + @after - @middle * 2).dot(@pose(0).right()) * 2 / (@after - @before).length_squared()
}

fn point(site: Site) -> Vec2 { vec2(F32(places[site].x), F32(places[site].y)) }

pub fn curve_through(before: Site, middle: Site, after: Site) -> Curve {
  Curve { before: point(before), middle: point(middle), after: point(after) }
}

// The way upstream past a site. At either end of a stream, it's straight.
pub fn upstream_curve(site: Site) -> Curve {
  require site < places.size
  claim never panics

  middle = point(site)
  has_next = places.get(site + 1)?.downstream == site
  before = places[site].downstream.map(below => point(below)) else (middle * 2 - point(site + 1))
  Curve { before, middle, after: if has_next { point(site + 1) } else { middle * 2 - before } }
}

// The middle of the river at a site, facing upstream.
pub fn site_pose(site: Site) -> Pose { upstream_curve(site).pose(0) }

// The middle of the river partway along a route, where `along` counts sites from its start.
pub fn route_pose(route: [Site], along: F32) -> Pose {
  proved require is_sound(route)
  claim never panics

  step = along.round().to_int_clamped(0, route.size - 1)
  rest = along - F32(step)
  if 0 < step < route.size - 1 {
    return curve_through(route[step - 1], route[step], route[step + 1]).pose(rest)
  }

  curve = upstream_curve(route[step])
  if river.heads_upstream(route, step) { curve.pose(rest) } else { curve.pose(-rest).reversed() }
}
