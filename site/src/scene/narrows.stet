// A lock or a bend as it's seen: its channels, which grow and narrow, and a lock's doors.
import shading { Vec2, clamp, mix, vec2 }
import ../rules/sections { Gauge }
import ../rules/tow { Site }
import ../traffic/boat { Stage }
import ../traffic/river { heads_upstream, places }
import ../traffic/traffic { Traffic }
import ./course { site_pose }
import ./glide { glide_share }
import ./layout { barge_length, barge_width, boat_length, channel_offset, half_width }
import ./pose { Pose }

// Each of these runs from 0 to 1: the water from low to high, and a door from shut to open.
pub data Chamber { level: F32 = 0, lower_door: F32 = 0, upper_door: F32 = 0 }

// There's a channel for each direction, `spread` from midstream. At 0 they're one and the same.
pub data Narrows {
  site: Site,
  size: Vec2,
  spread: F32,
  upbound: Chamber = Chamber {},
  downbound: Chamber = Chamber {},
} where site < places.size

pub fn Narrows.new(site: Site, gauge: Gauge) -> Narrows {
  Narrows { site, size: channel_size(gauge), spread: channel_offset(gauge) }
}

// A channel has room for the largest section and a boat behind it.
fn channel_size(gauge: Gauge) -> Vec2 {
  vec2(F32(gauge.length) * barge_length + boat_length + 7, F32(gauge.width) * barge_width + 5)
}

// The middle of a channel, facing upstream.
pub fn Narrows.channel_pose(self, is_upbound: Bool) -> Pose {
  site_pose(@site).moved(0, if is_upbound { @spread } else { -@spread })
}

// Whether a hull whose middle is here reaches into a channel. That may curve, so this looks from
// bank to bank.
pub fn Narrows.is_reached_by(self, at: Vec2) -> Bool {
  offset = site_pose(@site).offset_of(at).abs()
  offset.x < (@size.x + boat_length) / 2 and offset.y < half_width(@site)
}

pub fn Narrows.grow(edit self, gauge: Gauge, seconds: F32) {
  share = glide_share(seconds / 2)
  @size = @size.mix(channel_size(gauge), share)
  @spread = mix(@spread, channel_offset(gauge), share)
}

pub fn Narrows.follow(edit self, traffic: Traffic, seconds: F32) {
  gauge = traffic.standing_gauge(@site)
  @grow(gauge, seconds)

  var upbound = Chamber { level: @upbound.level }, downbound = Chamber { level: @downbound.level }
  for index, tow in traffic.ledger.tows {
    if tow.site() != @site { continue }
    :crossing(crossing) = traffic.boats[index].phase else continue
    if seconds > 0 and not traffic.is_closed(@site) { @finish_narrowing(gauge) }
    is_upbound = heads_upstream(tow.route, tow.at)
    wanted = chamber_at(crossing.stage, traffic.boats[index].progress(:lock), is_upbound)
    if is_upbound or gauge != :full { upbound = wanted }
    if not is_upbound or gauge != :full { downbound = wanted }
  }

  @upbound.approach(upbound, seconds)
  @downbound.approach(downbound, seconds)
}

// No raft waits for work that was bought and undone in one pause. So if the river runs again right
// away, the place has to be narrow before its time.
fn Narrows.finish_narrowing(edit self, gauge: Gauge) {
  @size = @size.min(channel_size(gauge))
  @spread = min(@spread, channel_offset(gauge))
}

fn chamber_at(stage: Stage, progress: F64, is_upbound: Bool) -> Chamber {
  // This is the chamber as an upbound tow needs it.
  chamber = match stage {
    :readying if progress < 0.8 => Chamber {}
    :readying | :entering => Chamber { lower_door: 1 }
    :lifting if progress < 0.27 => Chamber { lower_door: 1 }
    :lifting if progress < 0.8 => Chamber { level: 1 }
    :lifting | :leaving => Chamber { level: 1, upper_door: 1 }
  }

  if is_upbound { return chamber }
  Chamber {
    level: 1 - chamber.level,
    lower_door: chamber.upper_door,
    upper_door: chamber.lower_door,
  }
}

fn Chamber.approach(edit self, wanted: Chamber, seconds: F32) {
  @level += clamp(wanted.level - @level, -seconds, seconds)
  swing = seconds * 3
  @lower_door += clamp(wanted.lower_door - @lower_door, -swing, swing)
  @upper_door += clamp(wanted.upper_door - @upper_door, -swing, swing)
}
