// The meadow's flowers. Points are measured from the middle of a flower's head, whose radius is 1.
import graphics { Fragment }
import shading {
  Quad, Rgb, Rgba, Vec2, abs, cos, noise, random, saturate, sin, smoothstep, srgb, transparent,
  vec2,
}
import ../meadow { Meadow, PlotId }
import ../places { horizon }
import ../rules/food { Flower }
import ../rules/season { Season }
import ./ink { Ink, oval, over }
import ./landscape { breeze }

const stem_green = srgb(0x4f8f3c)

// `notch` is how deeply the petals are parted, and `eye_radius` is the size of the dark middle.
data Shape { size: F32, petals: F32, notch: F32, eye_radius: F32, tip: Rgb, base: Rgb, eye: Rgb }

const sunflower = Shape {
  size: 1.15,
  petals: 14,
  notch: 0.36,
  eye_radius: 0.4,
  tip: srgb(0xffd836),
  base: srgb(0xe88a08),
  eye: srgb(0x52290e),
}

const clover = Shape {
  size: 0.72,
  petals: 17,
  notch: 0.2,
  eye_radius: 0.55,
  tip: srgb(0xffffff),
  base: srgb(0xdc9cb4),
  eye: srgb(0xf6e4e0),
}

const poppy = Shape {
  size: 0.95,
  petals: 5,
  notch: 0.17,
  eye_radius: 0.22,
  tip: srgb(0xf5442e),
  base: srgb(0xa81420),
  eye: srgb(0x20121c),
}

const cornflower = Shape {
  size: 0.9,
  petals: 9,
  notch: 0.5,
  eye_radius: 0.24,
  tip: srgb(0x7682ff),
  base: srgb(0x5440d0),
  eye: srgb(0x381c78),
}

// A plant that's out of bloom is only a dry husk on its stalk.
const husk = srgb(0x4a3018)
const husk_rim = srgb(0xb09868)
const dry_stem = srgb(0x5e4c28)

table shape_of(flower: Flower) -> Shape {
  :sunflower  => sunflower
  :clover     => clover
  :poppy      => poppy
  :cornflower => cornflower
}

// `lean` is how far the breeze has pushed the head from above the root.
pub data Bloom { head: Vec2, radius: F32, lean: F32, grain: F32, shape: Shape, has_flower: Bool }

pub fn blooms(field: Meadow, plots: [PlotId], when: Season, seconds: F32) -> List<Bloom> {
  plots.filter_map(plot => {
    plant = try field.plots[plot]
    (place, shape, grain) = (meadow.place_of(plot), shape_of(plant.flower), random(-plot))
    nearness = 0.5 + saturate((place.y - horizon) / 45) * 1.15
    openness = 0.2 + smoothstep(0, 0.25 + grain * 0.3, seconds - plant.sown_at) * 0.8
    radius = nearness * openness * shape.size * (0.85 + grain * 0.3)
    lean = breeze(place, seconds + grain) * 0.22
    Bloom {
      head: place + vec2(lean * radius, 0),
      radius,
      lean: lean + grain - 0.5,
      grain,
      shape,
      has_flower: field.flower_at(plot, when) is not none,
    }
  })
}

pub fn Bloom.quad(self) -> Quad {
  Quad.rectangle(@head + vec2(0, 1.3) * @radius, vec2(2.8, 5) * @radius, 0)
}

pub fn Bloom.color_at(self, pixel: Fragment, scene_pen: Ink) -> Rgba {
  (at, pen) = ((pixel.position_2d() - @head) / @radius, scene_pen.scaled(@radius))
  if not @has_flower { return @bare_stalk(at, pen) }

  // The head is tilted up toward the sky, so it looks oval.
  on_head = at.rotate(shading.direction(@lean * -0.7)) / vec2(1, 0.85)
  distance = on_head.length()
  petal = abs(cos(on_head.y.atan2(on_head.x + 1e-6) * @shape.petals / 2 + @grain * 9))
  petals = @shape.base.mix(@shape.tip, smoothstep(0.2, 0.95, distance)) * (0.72 + petal * 0.28)
  eye = @shape.eye * (0.6 + noise(on_head * 9 + @grain * 30) * 0.7)
  flower =
    over(@stem(at, pen, stem_green), petals, pen.cover(distance - 1 + @shape.notch * (1 - petal)))
  over(flower, eye, pen.cover(distance - @shape.eye_radius))
}

// The pale rim shows against dark ground, and the dark middle against snow.
fn Bloom.bare_stalk(self, at: Vec2, pen: Ink) -> Rgba {
  outside = oval(at, vec2(0.3, 0.44))
  rimmed = over(@stem(at, pen, dry_stem), husk_rim, pen.cover(outside - 0.08))
  over(rimmed, husk, pen.cover(outside))
}

fn Bloom.stem(self, at: Vec2, pen: Ink, color: Rgb) -> Rgba {
  x = at.x + @lean * sin(at.y * 0.42)
  stalk = max(abs(x) - 0.06, -at.y)
  on_leaf = vec2(abs(x) - 0.36, at.y - (if x > 0 { 1.7 } else { 2.2 })).rotate(vec2(0.8, 0.6))
  outside = min(stalk, oval(on_leaf, vec2(0.44, 0.15)))
  over(transparent, color * (1.2 - at.y * 0.2), pen.cover(outside) * smoothstep(3.7, 2.6, at.y))
}
