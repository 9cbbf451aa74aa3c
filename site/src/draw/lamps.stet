// The lamps that light the river at night, so that the barges keep their colors.
import shading { Quad, Rgb, Vec2, abs, rgb, smoothstep, vec2 }
import ../scene/course { site_pose }
import ../scene/layout { beside }
import ../scene/pose { Pose }
import ../scene/scene { Scene }
import ../traffic/river { docks, narrows }
import ./shapes { Shape }

const floodlight = rgb(0.95, 0.78, 0.5)
const searchlight = rgb(0.95, 0.9, 0.7)
const window_light = rgb(1.3, 0.7, 0.15)

// A beam shines ahead, and any other lamp all round.
pub data Lamp { pose: Pose, reach: F32, color: Rgb, is_beam: Bool = false }

pub fn shore_lamps(scenery: [Shape]) -> List<Lamp> {
  var lamps = docks.map(dock => Lamp { pose: beside(dock, 5, 100), reach: 155, color: floodlight })
  for site in narrows {
    lamps.push(Lamp { pose: site_pose(site), reach: 100, color: floodlight * 0.8 })
    for approach in [site - 1, site + 1] {
      lamps.push(Lamp { pose: site_pose(approach), reach: 90, color: floodlight * 0.5 })
    }
  }

  for house in scenery.filter(shape => shape.finish == :gable) {
    lamps.push(Lamp { pose: house.pose.moved(0, 5), reach: 6.5, color: window_light })
  }

  lamps
}

pub fn boat_lamps(scene: Scene) -> List<Lamp> {
  var lamps = List<Lamp>()
  for _, towboat in scene.towboats {
    lamps.push(Lamp { pose: towboat.pose.moved(30, 0), reach: 70, color: floodlight * 0.5 })
    lamps.push(Lamp { pose: towboat.pose, reach: 190, color: searchlight, is_beam: true })
  }

  lamps
}

pub fn Lamp.quad(self) -> Quad {
  if not @is_beam { return Quad.square(@pose.at, @reach) }
  @pose.moved(@reach / 2, 0).quad(vec2(1, 0.7) * @reach)
}

// The share of the lamp's light that falls on a point.
pub fn Lamp.strength_at(self, at: Vec2) -> F32 {
  offset = @pose.offset_of(at)
  fade = smoothstep(1, 0.25, offset.length() / @reach)
  if not @is_beam { return fade }
  fade * smoothstep(0.33, 0.1, abs(offset.y) / max(offset.x, 0.01))
}

// The light that's seen in the air, as mist catches it.
pub fn Lamp.haze_at(self, at: Vec2) -> F32 {
  @strength_at(at).powi(2) * (if @is_beam { 0.07 } else { 0.015 })
}
