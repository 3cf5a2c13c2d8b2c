// Everything that's behind the flowers: the sky, the hills and the grass.
import shading { Rgb, Vec2, abs, exp, floor, noise, random, saturate, sin, smoothstep, srgb, vec2 }
import ../places { horizon }
import ./ink { Ink, billow }
import ./scenery { Scenery }

const sunshine = srgb(0xffe2a0)
const cloud = srgb(0xfff6e6)
const sun = vec2(-47, 22)

// How far the breeze pushes things to the right. It rolls across the meadow in waves.
pub fn breeze(at: Vec2, seconds: F32) -> F32 {
  sin(seconds * 1.1 - at.x * 0.09 + at.y * 0.05) * 0.6 + sin(seconds * 1.9 - at.x * 0.23) * 0.25
}

pub fn color_at(at: Vec2, pen: Ink, look: Scenery) -> Rgb {
  below = at.y - horizon - sin(at.x * 0.04) * 0.6
  if below > pen.pixel { return grass(at, pen, look) }
  hills(at, sky(at, pen.seconds, look), pen, look).mix(look.far_grass, pen.cover(-below))
}

fn sky(at: Vec2, seconds: F32, look: Scenery) -> Rgb {
  clear = look.high_sky.mix(look.low_sky, smoothstep(-22, horizon, at.y).powi(2))
  drifted = at * vec2(0.035, 0.12) - vec2(seconds * 0.008, 0)
  clouded = clear.mix(cloud, smoothstep(0.52, 0.8, billow(drifted)) * 0.75)
  clouded.mix(sunshine * 1.4, exp((at - sun).length() * -0.09) * (1 - look.snow * 0.6))
}

// Three ridges, each nearer, darker and more wooded than the last.
fn hills(at: Vec2, behind: Rgb, pen: Ink, look: Scenery) -> Rgb {
  var color = behind
  for ridge in 0..3 {
    nearness = F32(ridge) / 2
    slopes = noise(vec2(at.x * 0.045, F32(ridge) * 7)) * (8 - nearness * 4)
    trees = noise(vec2(at.x * 0.9, F32(ridge))) * nearness * 0.9
    below = at.y - (horizon - 4.5 + nearness * 4.5 - slopes - trees)
    misted = look.far_hill.mix(look.near_hill, nearness).mix(look.low_sky, saturate(below * 0.022))
    color = color.mix(misted, pen.cover(-below))
  }

  color
}

// Blades grow in rows one unit apart, and those of the next three rows can reach a point.
fn grass(at: Vec2, pen: Ink, look: Scenery) -> Rgb {
  nearness = saturate((at.y - horizon) / 42).sqrt()
  sunlight = smoothstep(0.35, 0.85, noise(at * vec2(0.04, 0.13) - vec2(pen.seconds * 0.02, 0)))
  ground = look.far_grass.mix(look.near_grass.mix(look.sunlit_grass, sunlight * 0.45), nearness)
  wind = breeze(at, pen.seconds)
  var color = ground
  for ahead in 1..4 {
    row = floor(at.y) + F32(ahead)
    rise = row - at.y
    lean = wind * 0.06 + sin(row * 2.4 + at.x * 0.5) * 0.07
    across = (at.x - lean * rise * rise) * 2.2 + row * 0.37
    luck = random((floor(across) + row * 911).to_int_clamped(-999_999, 999_999))
    height = rise / (1.2 + luck * 1.8)
    outside = (abs(across - floor(across) - 0.5) - 0.36 * (1 - height * height)) / 2.2
    blade = ground * (0.55 + height * (0.7 + luck * 0.6))
    color =
      color.mix(blade, pen.cover(outside) * saturate(rise * 2) * nearness * (1 - look.snow * 0.88))
  }

  color
}
