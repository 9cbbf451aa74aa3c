// The company and the scene that shows it, kept in step as time passes.
import ./scene/scene { Scene }
import ./traffic/boat { ticks_per_second }
import ./traffic/company { Company }

// `unspent` is the part of a tick that has passed since the last whole one.
pub type World {
  pub company: Company,
  pub readonly scene: Scene,
  pub readonly seconds: F64 = 0.0,
  unspent: F64 = 0.5,
}

pub fn World.new() -> World {
  company = Company(1)
  World { scene: Scene(company.traffic), company }
}

pub fn World.advance(edit self, seconds: F64) {
  @seconds += seconds
  @unspent += seconds * F64(ticks_per_second)
  while @unspent >= 1.0 {
    @company.tick()
    @unspent -= 1.0
  }

  @scene.follow(@company.traffic, F32(seconds))
}
