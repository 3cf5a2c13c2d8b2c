// The bees. Points are measured from the waist, with x toward the head, and a bee is 2 long.
import graphics { Fragment }
import shading {
  Quad, Rgb, Rgba, Vec2, abs, black, direction, noise, sin, smoothstep, srgb, vec2, white,
}
import ../bees/castes { Caste, caste_of, queen_id }
import ../figure { Pose }
import ../rules/hive { WorkerId, worker_count }
import ../world { World }
import ./cells { food_color }
import ./ink { Ink, line, oval, over }

const shell = srgb(0x1e1108)
const fur = srgb(0x96682c)
const wing = srgb(0xe4f0f8)
const nurse_gold = srgb(0xf0bc48)
const forager_gold = srgb(0xd98c1c)
const queen_gold = srgb(0xe07818)

// Beekeepers put a spot of paint on the queen, so that they can find her.
const queen_spot = srgb(0x20e0e0)

table gold_of(caste: Caste) -> Rgb {
  :nurse   => nurse_gold
  :forager => forager_gold
  :queen   => queen_gold
}

// `load` is clear if she isn't carrying anything. She's faint while the viewer follows another bee.
pub data Insect {
  pose: Pose,
  size: F32,
  gold: Rgb,
  phase: F32,
  is_queen: Bool = false,
  load: Rgba = shading.transparent,
  has_pollen: Bool = false,
  is_faint: Bool = false,
}

// They're in the order to draw them, with those in the air last.
pub fn all(shown: World) -> List<Insect> {
  var found = List.filled_by(worker_count, id => worker(shown, id))
  pose = shown.pose(queen_id)
  found.push(Insect { pose, size: 1.5, gold: gold_of(:queen), phase: stride(pose), is_queen: true })
  if shown.followed is some(star) {
    for bee in 0..found.size { found[bee].is_faint = bee != star }
  }

  found.sorted_by(insect => (not insect.is_faint, insect.pose.is_flying()))
}

fn worker(shown: World, id: WorkerId) -> Insect {
  (pose, load) = (shown.pose(id), shown.colony.hive.loads[id])
  Insect {
    pose,
    size: 0.9 + pose.lift * 0.1,
    gold: gold_of(caste_of(id)),
    phase: stride(pose),
    load: load.map(held => food_color(held.flower).opaque()) else shading.transparent,
    has_pollen: load?.food() == :pollen,
  }
}

// Her legs swing with the ground that she covers, so they're still when she is.
fn stride(pose: Pose) -> F32 { pose.at.x * 9 + pose.at.y * 13 }

pub fn Insect.quad(self) -> Quad { Quad.square(@pose.at, @size * 1.7) }

pub fn Insect.color_at(self, pixel: Fragment, scene_pen: Ink) -> Rgba {
  (offset, pen) = ((pixel.position_2d() - @pose.at) / @size, scene_pen.scaled(@size))
  unturn = @pose.facing * vec2(1, -1)
  on_shadow = (offset - vec2(0.1, 0.14) * (1 + @pose.lift * 3)).rotate(unturn)
  shadow = smoothstep(0.2, -0.15, oval(on_shadow, vec2(0.9, 0.38))) * (0.85 - @pose.lift * 0.55)

  // Her two sides are alike, but their legs swing in turn.
  at = offset.rotate(unturn)
  half = vec2(at.x, abs(at.y))
  legs = over(black.with_alpha(shadow), shell, limbs(half, sin(@phase) * shading.sign(at.y), pen))
  @wings(@cargo(@body(legs, half, pen), half, pen), half, pen) * (if @is_faint { 0.3 } else { 1 })
}

// How much of a pixel the legs and feelers cover.
fn limbs(at: Vec2, swing: F32, pen: Ink) -> F32 {
  var nearest =
    min(line(at, vec2(0.7, 0.05), vec2(0.9, 0.12)), line(at, vec2(0.9, 0.12), vec2(1, 0.3)))
  for leg in 0..3 {
    reach = 0.3 - F32(leg) * 0.38 + swing * (if leg == 1 { -0.09 } else { 0.09 })
    knee = vec2(0.22 + reach, 0.42)
    nearest = min(
      nearest,
      min(line(at, vec2(0.22, 0.1), knee), line(at, knee, knee + vec2(reach * 0.7, 0.17))),
    )
  }

  pen.cover(nearest - 0.025) * min(0.08 / pen.pixel, 1)
}

fn Insect.body(self, below: Rgba, at: Vec2, pen: Ink) -> Rgba {
  length: F32 = if @is_queen { 0.74 } else { 0.52 }
  bands = smoothstep(-0.3, 0.3, sin((at.x - at.y * at.y) * 19)) * (if @is_queen { 0.45 } else { 1 })
  striped = @gold.mix(shell, max(bands, smoothstep(-1.4, -1.8, at.x / length)))
  abdomen = striped * max(1.15 - at.y * at.y * 14, 0.04)
  var color = over(below, abdomen, pen.cover(oval(at + vec2(length - 0.06, 0), vec2(length, 0.3))))
  color = over(color, shell, pen.cover(oval(at - vec2(0.62, 0), vec2(0.17, 0.22))))

  from_back = (at - vec2(0.25, 0)).length()
  fuzzy = from_back + noise(at * 34) * 0.06
  color = over(color, shell.mix(fur, smoothstep(0.1, 0.4, fuzzy)), pen.cover(fuzzy - 0.32))
  over(color, queen_spot, if @is_queen { pen.cover(from_back - 0.2) } else { 0 })
}

// Pollen is packed on the hind legs, and honey is a drop on the tongue.
fn Insect.cargo(self, below: Rgba, at: Vec2, pen: Ink) -> Rgba {
  distance = (at - (if @has_pollen { vec2(-0.2, 0.5) } else { vec2(0.92, 0) })).length()
  over(
    below,
    @load.rgb() * max(1.6 - distance * 5, 0),
    pen.cover(distance - (if @has_pollen { 0.18 } else { 0.13 })) * @load.a,
  )
}

fn Insect.wings(self, below: Rgba, at: Vec2, pen: Ink) -> Rgba {
  spread = 0.22 + @pose.lift * (0.85 + sin(pen.seconds * 70 + @phase) * 0.3)
  on_wing = (at - vec2(0.24, 0.16)).rotate(direction(spread)) + vec2(0.48, 0)
  outside = oval(on_wing, vec2(0.48, 0.15))

  // From far off, the shine on folded wings would only turn the whole bee gray.
  rim = (0.04 + smoothstep(-0.03, 0, outside) * 0.2) * smoothstep(0.1, 0.03, pen.pixel)
  over(below, wing.mix(white, @pose.lift), pen.cover(outside) * (0.015 + @pose.lift * 0.35 + rim))
}
