// Everything behind the mountain: stars, the aurora, the sun or moon, clouds and far ranges.
import shading {
  Rgb, Vec2, abs, black, exp, floor, fract, mix, noise, rgb, sin, smoothstep, vec2, white,
}
import ./light { Light }

pub fn color_at(place: Vec2, light: Light) -> Rgb {
  clearness = 1 - light.air.cloud
  var color = light.zenith.mix(light.horizon, smoothstep(-88, -26, place.y).powi(2))
  if light.night > 0 {
    color += (white * stars(place, light) + aurora(place, light)) * (light.night * clearness)
  }

  color += orb(place, light) * clearness
  color = behind_clouds(color, place, light)
  color = behind_range(color, place, light, 0.7)
  behind_range(color, place, light, 0.4)
}

fn stars(place: Vec2, light: Light) -> F32 {
  square = (place * 0.4).map(floor)
  (luck, across) = (noise(square * 7), noise(square * 13))
  distance =
    ((place * 0.4).map(fract) - vec2(0.2 + across * 0.6, 0.2 + fract(luck * 9) * 0.6)).length()
  smoothstep(0.09, 0.02, distance) * luck.powi(6)
    * (1.2 + sin(light.air.time * 2 + across * 90) * 0.5)
}

// The curtain has a sharp green hem, and fades upward into violet rays.
fn aurora(place: Vec2, light: Light) -> Rgb {
  time = light.air.time
  hem = -50 + sin(place.x * 0.045 + time * 0.2) * 5 + noise(vec2(place.x * 0.06, time * 0.15)) * 7
  above = hem - place.y
  rays = 0.35
    + noise(vec2(place.x * 0.5 + above * 0.07, time * 0.5)) * noise(
      vec2(place.x * 0.07 + time * 0.2, 3)
    )
  glow = smoothstep(-2, 1.5, above) * exp(-max(above, 0) * 0.11) * rays
  rgb(0.05, 0.9, 0.4).mix(rgb(0.5, 0.15, 0.9), smoothstep(3, 20, above)) * (glow * light.air.chill)
}

fn orb(place: Vec2, light: Light) -> Rgb {
  distance = (place - light.orb).length()
  craters = 1 - light.night * noise((place - light.orb) * 0.9) * 0.6
  light.sun * (light.coverage(distance - 2.4) * 7 * craters + exp(-distance * 0.16) * 0.6)
}

fn behind_clouds(color: Rgb, place: Vec2, light: Light) -> Rgb {
  at = vec2((place.x - light.air.blown * 0.2) * 0.022, place.y * 0.13)
  density = noise(at) * 0.6 + noise(at * 2.7) * 0.27 + noise(at * vec2(9, 6)) * 0.13
  thinnest = mix(0.56, 0.2, light.air.cloud)
  cloud = light.horizon.mix(light.on(white, 0.55 - light.air.cloud * 0.45), 0.6)
    * (1.35 - density * (0.5 + light.air.cloud * 0.7))
  color.mix(cloud, smoothstep(thinnest, thinnest + 0.3, density) * 0.85)
}

// `haze` says how far away the range is, from 0 to 1.
fn behind_range(color: Rgb, place: Vec2, light: Light, haze: F32) -> Rgb {
  along = place.x * (0.03 + haze * 0.04) + haze * 40
  skyline =
    -28 - haze * 22 + abs(noise(vec2(along, 1)) * 2 - 1) * 13 + noise(vec2(along * 6, 2)) * 2.2
  below = place.y - skyline
  if below < -1 { return color }

  facet = noise(vec2(along * 5 + noise(place * 0.3) * 1.2, below * 0.1))
  snow = light.on(white * 0.7, smoothstep(0.45, 0.58, facet) * 0.5)
  color.mix(snow.mix(light.horizon, min(haze + below * 0.018, 1)), light.coverage(-below))
}
