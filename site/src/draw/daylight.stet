// The light from the sky, through a day of four minutes.
import shading { Rgb, Vec2, fract, noise, rgb, smoothstep, vec2, white }

const day_seconds: F32 = 240

const sunset = rgb(1, 0.78, 0.66)
const moonlight = rgb(0.07, 0.15, 0.44)
const sunrise = rgb(0.95, 0.72, 0.74)

// The light at each of these shares of the day, which starts in the morning.
const hours: List<(F32, Rgb)> = [
  (0, white),
  (0.5, white),
  (0.6, sunset),
  (0.68, moonlight),
  (0.84, moonlight),
  (0.92, sunrise),
  (1, white),
]

// `lamps` goes from 0 by day to 1 at night.
pub data Sky { color: Rgb, lamps: F32, time: F32 }

pub fn Sky.new(time: F32) -> Sky {
  hour = fract(time / day_seconds)
  var color = white
  for index in 1..hours.size {
    color = color.mix(hours[index].1, smoothstep(hours[index - 1].0, hours[index].0, hour))
  }

  Sky { color, lamps: smoothstep(0.9, 0.2, color.r), time }
}

// The first morning is clear, and then the shadows of clouds drift over the land.
pub fn Sky.light_at(self, at: Vec2) -> Rgb {
  place = (at - vec2(7, 2) * @time) * 0.0028
  cloud = smoothstep(0.64, 0.76, noise(place) * 0.75 + noise(place * 3.1) * 0.25)
  @color * white.mix(rgb(0.7, 0.75, 0.84), cloud * smoothstep(15, 45, @time))
}
