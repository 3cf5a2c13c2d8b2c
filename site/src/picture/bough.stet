// The bough that the comb hangs from, and its leaves.
import graphics { Fragment }
import shading {
  Camera2d, Quad, Rgb, Rgba, Vec2, abs, direction, fract, noise, random, saturate, sin, smoothstep,
  srgb, vec2,
}
import ./ink { Ink, billow }
import ./landscape { breeze }
import ./scenery { Scenery }

const dark_bark = srgb(0x2a1a12)
const light_bark = srgb(0x87644a)
const honey_glow = srgb(0xb8660e)
const snow = srgb(0xf2f6fc)
const shaded_petal = srgb(0xe87ca8)
const sunlit_petal = srgb(0xfff0f6)

// The leaves are laid out a stretch at a time, and none is longer than `longest_leaf`.
const stretch_width: F32 = 260
const leaves_per_stretch = 1300
const longest_leaf: F32 = 6

// The strip of the view that the bough crosses.
pub fn strip(lens: Camera2d) -> Quad {
  Quad.rectangle(vec2(lens.top_left.x + lens.size.x / 2, -4), vec2(lens.size.x, 18), 0)
}

// The height of the bough's center line, which is level where the comb is.
fn spine(x: F32) -> F32 {
  -2.5 + smoothstep(34, 70, abs(x)) * (sin(x * 0.045 + 3.4) * 2.5 - 1)
}

pub fn bark_at(at: Vec2, pen: Ink, look: Scenery) -> Rgba {
  radius = 2.75 - sin(at.x * 0.012) * 0.6 + noise(vec2(at.x * 0.22, at.y * 0.2)) * 0.55
  across = (at.y - spine(at.x)) / radius
  furrows = abs(billow(vec2(at.x * 0.16, across * 4)) - 0.5) * 4
  bark = dark_bark.mix(light_bark, saturate(furrows + 0.15) * saturate(0.55 - across * 0.5))
  glow = honey_glow * (smoothstep(0.3, 1.2, across) * smoothstep(42, 30, abs(at.x)) * 0.4)
  snow_cover = pen.cover((across + 0.55 - noise(at * 0.4) * 0.4) * radius) * look.snow
  (bark + glow).mix(snow, snow_cover).with_alpha(pen.cover((abs(across) - 1) * radius))
}

// `span` goes from the stalk to the tip.
pub data Leaf { stalk: Vec2, span: Vec2, color: Rgb }

// The leaves that reach into the view, from back to front.
pub fn leaves(lens: Camera2d, seconds: F32, look: Scenery) -> List<Leaf> {
  (left, right) = (lens.top_left.x - longest_leaf, lens.top_left.x + lens.size.x + longest_leaf)
  var found = List<Leaf>()
  for index in 0..leaves_per_stretch {
    if random(index + 9000) >= look.foliage { continue }
    for stretch in stretch_at(left)..=stretch_at(right) {
      x = (F32(stretch) + random(index * 4) - 0.5) * stretch_width
      if left < x < right { found.push(leaf_at(x, index, seconds, look)) }
    }
  }

  found
}

// The limit keeps a window that's only a few pixels high from asking for millions of leaves.
fn stretch_at(x: F32) -> Int { (x / stretch_width).round().to_int_clamped(-20, 20) }

fn leaf_at(x: F32, index: Int, seconds: F32, look: Scenery) -> Leaf {
  thickness = 7 + noise(vec2(x * 0.09, 3)) * 20
  stalk = vec2(x, spine(x) + (0.28 - random(index * 4 + 1)) * thickness)
  angle = random(index * 4 + 2) * 3.6 - 0.2 - breeze(stalk, seconds) * 0.13
  light = (F32(index) / leaves_per_stretch * random(index * 4 + 3)).powi(2)
  span = direction(angle) * (3.8 + random(-index) * 2)
  if random(index + 19_000) < look.blossom {
    return Leaf { stalk, span: span * 0.6, color: shaded_petal.mix(sunlit_petal, light.sqrt()) }
  }

  Leaf { stalk, span, color: look.shaded_leaf.mix(look.sunlit_leaf, light) }
}

pub fn Leaf.quad(self) -> Quad {
  Quad { center: @stalk + @span / 2, across: @span / 2, down: @span.perpendicular() * 0.3 }
}

pub fn Leaf.color_at(self, pixel: Fragment, pen: Ink) -> Rgba {
  (along, across) = (pixel.uv.x, pixel.uv.y * 2 - 1)
  half_width = along * (1 - along) * (4.4 - along * 2)
  veins = smoothstep(0.07, 0, abs(across))
    + smoothstep(0.2, 0, fract(along * 6 - abs(across) * 1.5)) * 0.4
  fold: F32 = if across > 0 { 1 } else { 0.75 }
  color = @color * (fold + veins * 0.4)
  color.with_alpha(pen.cover((abs(across) - half_width) * @span.length() * 0.3))
}
