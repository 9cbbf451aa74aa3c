// The sandbars that pinch the river at a bend. They draw back as it's dredged.
import shading { Quad, Rgba, Vec2, abs, noise, sin, smoothstep, sqrt, vec2 }
import ../scene/course { upstream_curve }
import ../scene/narrows { Narrows }
import ../scene/pose { Pose }
import ./chart { Ground }
import ./ink { coverage }
import ./terrain { sand, shallows, wet_sand }

// `clearance` is the distance from midstream to the sand, where the channel is narrowest.
pub data Shoal { pose: Pose, veer: F32, clearance: F32 }

pub fn Shoal.new(bend: Narrows) -> Shoal {
  curve = upstream_curve(bend.site)
  Shoal {
    pose: curve.pose(0),
    veer: curve.veer(),
    clearance: bend.size.y * 0.7 + bend.spread * 1.1 + 1,
  }
}

pub fn Shoal.quad(self) -> Quad { @pose.quad(vec2(280, 220)) }

pub fn Shoal.color_at(self, at: Vec2, ground: Ground, pixel_size: F32) -> Rgba {
  height = @height(at) + (noise(at * 0.09) - 0.5) * 3
  ripples = 1 + sin(height * 1.3 + ground.mottle * 14) * 0.035
  dry = coverage(-height, pixel_size)
  color = shallows.mix(wet_sand.mix(sand, smoothstep(0, 4, height)) * ripples, dry)
  in_river = coverage(-ground.depth - dry * (1 + ground.mottle * 4), pixel_size)
  color.with_alpha(max(dry, smoothstep(-15, 3, height) * 0.8) * in_river)
}

// This is roughly how far a point is inside the sand, and is negative in the channel.
fn Shoal.height(self, at: Vec2) -> F32 {
  offset = @pose.offset_of(at)
  slope = 2 * @veer * offset.x
  from_midstream = (offset.y - @veer * offset.x * offset.x) / sqrt(1 + slope * slope)
  along = offset.x + from_midstream * slope * 0.7
  abs(from_midstream) - @clearance - smoothstep(8, 56, abs(along)) * 62
}
