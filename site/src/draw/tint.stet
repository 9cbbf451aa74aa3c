// The color that the season gives to all that grows.
import shading { Rgb, mix, rgb, smoothstep }
import ../company/calendar { Calendar, Season, season_ticks }

// A color is taken this share of the way to `hue`, at its own brightness.
pub data Tint { hue: Rgb = rgb(1, 1, 1), strength: F32 = 0 }

table tint_of(season: Season) -> Tint {
  :spring  => Tint { hue: rgb(0.6, 1.1, 0.34), strength: 0.62 }
  :harvest => Tint { hue: rgb(1.5, 1.02, 0.22), strength: 0.72 }
  :drought => Tint { hue: rgb(1.36, 1.02, 0.6), strength: 0.92 }
}

// The land turns for this long before each new season, and as long after it.
const turning_ticks = season_ticks / 8

pub fn Tint.new(calendar: Calendar) -> Tint {
  earlier = Calendar { ticks: max(calendar.ticks - turning_ticks, 0) }
  later = Calendar { ticks: earlier.ticks + season_ticks }
  (from, to) = (tint_of(earlier.season()), tint_of(later.season()))
  ticks = F32(earlier.ticks % season_ticks)
  share = smoothstep(F32(season_ticks - 2 * turning_ticks), F32(season_ticks), ticks)
  Tint { hue: from.hue.mix(to.hue, share), strength: mix(from.strength, to.strength, share) }
}

pub fn Tint.on(self, color: Rgb) -> Rgb {
  brightness = color.r * 0.3 + color.g * 0.6 + color.b * 0.1
  color.mix(@hue * brightness, @strength)
}
