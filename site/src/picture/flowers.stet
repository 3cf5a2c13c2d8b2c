// The meadow's flowers. Points are measured from the middle of a flower's head, whose radius is 1.
import graphics { Fragment }
import shading {
  Quad, Rgb, Rgba, Vec2, abs, cos, noise, random, saturate, sin, smoothstep, srgb, transparent,
  vec2,
}
import ../meadow { Meadow, PlotId }
import ../places { horizon }
import ../rules/food { Flower }
import ../rules/season { Season }
import ./ink { Ink, line, oval, over }
import ./landscape { breeze }

const stem_green = srgb(0x4f8f3c)

// `notch` is how deeply the petals are parted, and `eye_radius` is the size of the dark middle.
data Shape { size: F32, petals: F32, notch: F32, eye_radius: F32, tip: Rgb, base: Rgb, eye: Rgb }

const sunflower = Shape {
  size: 1.15,
  petals: 14,
  notch: 0.36,
  eye_radius: 0.4,
  tip: srgb(0xffd836),
  base: srgb(0xe88a08),
  eye: srgb(0x52290e),
}

const clover = Shape {
  size: 0.72,
  petals: 17,
  notch: 0.2,
  eye_radius: 0.55,
  tip: srgb(0xffffff),
  base: srgb(0xdc9cb4),
  eye: srgb(0xf6e4e0),
}

const poppy = Shape {
  size: 0.95,
  petals: 5,
  notch: 0.17,
  eye_radius: 0.22,
  tip: srgb(0xf5442e),
  base: srgb(0xa81420),
  eye: srgb(0x20121c),
}

const cornflower = Shape {
  size: 0.9,
  petals: 9,
  notch: 0.5,
  eye_radius: 0.24,
  tip: srgb(0x7682ff),
  base: srgb(0x5440d0),
  eye: srgb(0x381c78),
}

// Out of bloom, each plant has its own outline and its own dull color, since from far off only the
// color shows.
const seed_brown = srgb(0x3c2412)
const leaf_green = srgb(0x3a7a40)
const pod_gray = srgb(0x808584)
const straw = srgb(0xc09a5c)
const dry_stem = srgb(0x5e4c28)

table shape_of(flower: Flower) -> Shape {
  :sunflower  => sunflower
  :clover     => clover
  :poppy      => poppy
  :cornflower => cornflower
}

// `lean` is how far the breeze has pushed the head from above the root.
pub data Bloom {
  head: Vec2,
  radius: F32,
  lean: F32,
  grain: F32,
  kind: Flower,
  shape: Shape,
  has_flower: Bool,
}

pub fn blooms(field: Meadow, plots: [PlotId], when: Season, seconds: F32) -> List<Bloom> {
  plots.filter_map(plot => {
    plant = try field.plots[plot]
    (place, shape, grain) = (meadow.place_of(plot), shape_of(plant.flower), random(-plot))
    nearness = 0.5 + saturate((place.y - horizon) / 45) * 1.15
    openness = 0.2 + smoothstep(0, 0.25 + grain * 0.3, seconds - plant.sown_at) * 0.8
    radius = nearness * openness * shape.size * (0.85 + grain * 0.3)
    lean = breeze(place, seconds + grain) * 0.22
    Bloom {
      head: place + vec2(lean * radius, 0),
      radius,
      lean: lean + grain - 0.5,
      grain,
      kind: plant.flower,
      shape,
      has_flower: field.flower_at(plot, when) is not none,
    }
  })
}

pub fn Bloom.quad(self) -> Quad {
  Quad.rectangle(@head + vec2(0, 1.3) * @radius, vec2(2.8, 5) * @radius, 0)
}

pub fn Bloom.color_at(self, pixel: Fragment, scene_pen: Ink) -> Rgba {
  (at, pen) = ((pixel.position_2d() - @head) / @radius, scene_pen.scaled(@radius))
  if not @has_flower { return @out_of_bloom(at, pen) }

  // The head is tilted up toward the sky, so it looks oval.
  on_head = at.rotate(shading.direction(@lean * -0.7)) / vec2(1, 0.85)
  distance = on_head.length()
  petal = abs(cos(on_head.y.atan2(on_head.x + 1e-6) * @shape.petals / 2 + @grain * 9))
  petals = @shape.base.mix(@shape.tip, smoothstep(0.2, 0.95, distance)) * (0.72 + petal * 0.28)
  eye = @shape.eye * (0.6 + noise(on_head * 9 + @grain * 30) * 0.7)
  flower =
    over(@stem(at, pen, stem_green), petals, pen.cover(distance - 1 + @shape.notch * (1 - petal)))
  over(flower, eye, pen.cover(distance - @shape.eye_radius))
}

// A dark edge lets the paler ones show against snow.
fn Bloom.out_of_bloom(self, at: Vec2, pen: Ink) -> Rgba {
  (outside, color) = match @kind {
    :sunflower => (seed_head(at), seed_brown * (0.5 + noise(at * 9 + @grain * 30)))
    :clover => (trefoil(at), leaf_green)
    :poppy => (pod(at), pod_gray)
    :cornflower => (fork(at), straw)
  }

  stalk = @stem(at, pen, if @kind == :clover { leaf_green * 0.6 } else { dry_stem })
  over(over(stalk, color * 0.25, pen.cover(outside - 0.06)), color, pen.cover(outside))
}

// Each of these four gives how far outside its shape a point is.
fn seed_head(at: Vec2) -> F32 { oval(at.rotate(vec2(0.87, 0.5)), vec2(0.58, 0.42)) }

fn trefoil(at: Vec2) -> F32 {
  to_side_leaf = (vec2(abs(at.x), at.y) - vec2(0.48, 0.3)).length()
  min(to_side_leaf, (at - vec2(0, -0.42)).length()) - 0.42
}

// It has a flat crown.
fn pod(at: Vec2) -> F32 {
  min(oval(at, vec2(0.36, 0.44)), line(at, vec2(-0.28, -0.54), vec2(0.28, -0.54)) - 0.06)
}

fn fork(at: Vec2) -> F32 {
  crotch = vec2(0, 0.9)
  to_side_twig = line(vec2(abs(at.x), at.y), crotch, vec2(0.62, -0.3))
  min(to_side_twig, line(at, crotch, vec2(0, -0.7))) - 0.11
}

fn Bloom.stem(self, at: Vec2, pen: Ink, color: Rgb) -> Rgba {
  x = at.x + @lean * sin(at.y * 0.42)
  stalk = max(abs(x) - 0.06, -at.y)
  on_leaf = vec2(abs(x) - 0.36, at.y - (if x > 0 { 1.7 } else { 2.2 })).rotate(vec2(0.8, 0.6))
  outside = min(stalk, oval(on_leaf, vec2(0.44, 0.15)))
  over(transparent, color * (1.2 - at.y * 0.2), pen.cover(outside) * smoothstep(3.7, 2.6, at.y))
}
