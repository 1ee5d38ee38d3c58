// The air and its light. Everything is lit and hazed by the same Light, which ties the picture
// together.
import math { pi }
import shading { Rgb, Vec2, Vec3, cos, exp, mix, rgb, sin, smoothstep, tanh, vec2, vec3 }
import ../season { sunset }
import ../weather { Day }

// How the weather looks, which follows the real weather gradually. `wind` is from -1 to 1, and the
// next three are from 0 to 1. `blown` is how far the air has moved, in cells.
pub data Air {
  wind: F32 = 0.15,
  cloud: F32 = 0,
  snowfall: F32 = 0,
  chill: F32 = 0,
  blown: F32 = 0,
  time: F32 = 0,
}

pub fn Air.follow(edit self, day: Day, intensity: F32, seconds: F32) {
  (wind, cloud, snowfall, chill) = look_of(day.sky)
  pace = 1 - exp(-seconds * 1.2)
  @wind = mix(@wind, mix(0.15, wind, intensity) * day.heading, pace)
  @cloud = mix(@cloud, cloud * intensity, pace)
  @snowfall = mix(@snowfall, snowfall * intensity, pace)
  @chill = mix(@chill, chill, pace)
  @blown += @wind * 30 * seconds
  @time += seconds
}

table look_of(sky: weather.Sky) -> (F32, F32, F32, F32) {
  :calm  => (0.15, 0, 0, 0.5)
  :storm => (0.5, 1, 1, 0.15)
  :wind  => (1, 0.15, 0.05, 0.2)
  :frost => (0.03, 0, 0, 1)
  :sleet => (0.25, 0.85, 0.4, 0)
}

// `toward_sun` has x to the right, y toward the viewer and z up. At night, it, `sun` and `orb`
// describe the moon. `pixel` is the size of a pixel, in cells.
pub data Light {
  air: Air,
  night: F32,
  toward_sun: Vec3,
  orb: Vec2,
  sun: Rgb,
  shade: Rgb,
  zenith: Rgb,
  horizon: Rgb,
  pixel: F32,
}

pub fn Light.new(air: Air, hour: F32, pixel: F32) -> Light {
  is_day = hour < sunset
  arc = pi * (if is_day { hour / sunset } else { (hour - sunset) / (1 - sunset) })
  climb = max(sin(arc), 0)
  day = if is_day { smoothstep(0.1, 0.8, climb) } else { 0 }
  night = if is_day { 0 } else { smoothstep(0, 0.5, climb) }

  // The sun and the moon fade at the horizon, so that shadows don't jump when they change places.
  strength = smoothstep(0, 0.1, climb) * (1 - air.cloud * 0.68)
  sun = if is_day {
    rgb(2.8, 1.15, 0.45).mix(rgb(1.75, 1.45, 0.95), day)
  } else {
    rgb(0.26, 0.38, 0.52)
  }

  shade = rgb(0.17, 0.22, 0.5)
    .mix(rgb(0.2, 0.37, 0.76), day)
    .mix(rgb(0.035, 0.07 + air.chill * 0.025, 0.19), night)
  zenith =
    rgb(0.04, 0.07, 0.28).mix(rgb(0.04, 0.21, 0.75), day).mix(rgb(0.002, 0.004, 0.025), night)
  horizon = rgb(1.2, 0.5, 0.36).mix(rgb(0.5, 0.75, 1.1), day).mix(rgb(0.02, 0.05, 0.14), night)
  murk = rgb(0.36, 0.5, 0.8) * (0.55 + day * 0.45 - night * 0.45)
  Light {
    air,
    night,
    toward_sun: vec3(-tanh(cos(arc) * 7), 0.22 - climb.powi(8) * 0.6, 0.2 + climb * 0.36)
      .normalize_or_zero(),
    orb: vec2(95 - cos(arc) * 88, -42 - climb * 24),
    sun: sun * strength,
    shade: shade.mix(murk, air.cloud * 0.8),
    zenith: zenith.mix(murk * 0.3, air.cloud),
    horizon: horizon.mix(murk * 1.1, air.cloud),
    pixel,
  }
}

// How a surface looks when `sunlit` of the sun's light reaches it.
pub fn Light.on(self, color: Rgb, sunlit: F32) -> Rgb { color * (@shade + @sun * sunlit) }

// How much of a pixel a shape covers, given the distance to its outline, which is negative inside.
pub fn Light.coverage(self, distance: F32) -> F32 {
  smoothstep(@pixel * 0.7, @pixel * -0.7, distance)
}
