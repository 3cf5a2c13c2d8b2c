// The comb's cells, each drawn on a quad of its own. Points are measured from a cell's center.
import graphics { Fragment }
import math { tau }
import shading {
  Quad, Rgb, Rgba, Vec2, abs, direction, exp, floor, fract, mix, noise, random, sin, smoothstep,
  srgb, vec2, white,
}
import ../cut { Cut }
import ../places { center_of }
import ../rules/cell { Cell }
import ../rules/comb { Comb }
import ../rules/food { Flower, capacity }
import ../rules/grid { CellId }
import ../rules/young { pupa_hours }
import ./ink { Ink, line, oval }
import ./light { dapple, sunward }

const wax = srgb(0xf6cf72)
const nursery_wax = srgb(0x8a5a2c)
const hollow = srgb(0x42250e)
const pearl = srgb(0xfffaf0)
const fresh_cap = srgb(0xe6c596)
const old_cap = srgb(0xa87748)

const food_colors: [Rgb; 4] = [srgb(0xf09a0a), srgb(0xf7b828), srgb(0xdb3a30), srgb(0x7060dc)]

pub fn food_color(flower: Flower) -> Rgb { food_colors[Int(flower)] }

pub type Look = empty | honey | pollen | egg | larva | pupa

// `amount` is how full or how grown it is, and `grain` makes it unlike its neighbors. Both run from
// 0 to 1. `twist` is the direction that its hexagon is turned to.
pub data Tile {
  center: Vec2,
  look: Look,
  color: Rgb,
  amount: F32,
  grain: F32,
  twist: Vec2 = vec2(1, 0),
}

pub fn fixed_tiles(cells: Comb, lifted: Cut?) -> List<Tile> {
  tiles(cells, id => lifted?.piece.has(id) != true)
}

pub fn lifted_tiles(cells: Comb, lifted: Cut) -> List<Tile> {
  tiles(cells, id => lifted.piece.has(id))
    .map(tile => Tile { ..tile, center: lifted.carry(tile.center), twist: lifted.twist() })
}

fn tiles(cells: Comb, is_wanted: fn(CellId) -> Bool) -> List<Tile> {
  var found = List<Tile>()
  for id, content in cells {
    if content is :air or not is_wanted(id) { continue }
    (look, amount) = appearance(content)
    color = if content is :stored(load) { food_color(load.flower) } else { hollow }
    found.push(Tile { center: center_of(id), look, color, amount, grain: random(id) })
  }

  found
}

fn appearance(content: Cell) -> (Look, F32) {
  match content {
    :air | :empty => (:empty, 0)
    :stored(load) if load.food() == :honey => (:honey, F32(load.portions) / capacity)
    :stored(load) => (:pollen, F32(load.portions) / capacity)
    :young(:egg(_)) => (:egg, 0)
    :young(:larva(meals, _)) => (:larva, F32(meals) / 3)
    :young(:pupa(hours)) => (:pupa, F32(hours) / pupa_hours)
  }
}

pub fn Tile.quad(self, pen: Ink) -> Quad { Quad.square(@center, 0.6 + pen.pixel) }

pub fn Tile.color_at(self, pixel: Fragment, pen: Ink, is_still: Bool) -> Rgba {
  at = pixel.position_2d() - @center
  folded = at.rotate(@twist * vec2(1, -1)).abs()
  hexagon = max(folded.x, folded.dot(vec2(0.5, 0.866)))
  inside = match @look {
    :empty => cell_floor(at)
    :honey => @honey(at, pen)
    :pollen => @pollen(at, pen)
    :egg => @egg(at, pen)
    :larva => @larva(at, if is_still { Ink { ..pen, seconds: 0 } } else { pen })
    :pupa => @cap(at)
  }

  // The mouth of a cell is rounder than its outside.
  mouth = mix(hexagon, at.length(), 0.3) - 0.445
  wall = wax.mix(nursery_wax, if @look == :honey { 0 } else { 0.93 })
  bevel = 1 - at.dot(sunward) * smoothstep(0.05, 0, mouth)

  // Tiles overlap by a pixel, so that the sky doesn't show between them.
  color = (wall * bevel).mix(inside, pen.cover(mouth)) * dapple(pixel.position_2d(), pen.seconds)
  color.with_alpha(pen.cover(hexagon - 0.5 - pen.pixel * 0.5))
}

// The bottom of a cell is made of three slanting faces.
fn cell_floor(at: Vec2) -> Rgb {
  face = floor(fract(at.x.atan2(at.y + 1e-6) / tau) * 3)
  hollow * (0.75 + face * 0.25) * (1 - at.dot(sunward) * 1.7)
}

fn Tile.honey(self, at: Vec2, pen: Ink) -> Rgb {
  radius = 0.14 + 0.4 * @amount
  in_drop = at / radius

  // The drop is a lens, which gathers the light on the side that's away from the sun.
  focus = exp((in_drop + sunward * 0.3).length_squared() * -2.2)
  liquid = (@color * @color * 0.8).mix(@color * 1.2, focus) * (0.88 + @grain * 0.24)
  glint =
    pen.cover(oval((at - sunward * radius * 0.48).rotate(vec2(0.8, 0.6)), vec2(0.2, 0.08) * radius))
  cell_floor(at).mix(liquid.mix(white, glint * 0.5), pen.cover(at.length() - radius))
}

fn Tile.pollen(self, at: Vec2, pen: Ink) -> Rgb {
  crumbs = noise(at * 22 + @grain * 90) * 0.5 + noise(at * 7 + @grain * 50) * 0.5
  packed = @color * (0.5 + crumbs * 0.7 + @grain * 0.3)
    * (1.1 - at.dot(sunward) * 0.7 - at.length_squared() * 2)
  cell_floor(at).mix(packed, pen.cover(at.length() - 0.1 - 0.32 * @amount - crumbs * 0.08))
}

fn Tile.egg(self, at: Vec2, pen: Ink) -> Rgb {
  tip = direction(@grain * tau) * 0.11
  cell_floor(at).mix(pearl, pen.cover(line(at, tip, tip * -1) - 0.055))
}

// A larva lies curled in a C, and fattens until she fills her cell.
fn Tile.larva(self, at: Vec2, pen: Ink) -> Rgb {
  turned = at.rotate(direction(@grain * tau + sin(pen.seconds + @grain * 40) * 0.15))
  angle = turned.y.atan2(turned.x + 1e-6)
  spine = direction(shading.clamp(angle, -2.2, 2.2)) * (0.14 + 0.09 * @amount)
  ridge = abs(sin(angle * 6))
  girth = (0.085 + 0.09 * @amount) * (0.95 + ridge * 0.07 + angle * 0.04)
  depth = min((turned - spine).length() / girth, 1)
  skin = pearl.mix(fresh_cap * 0.7, depth * depth * 0.7) * (0.88 + ridge * 0.14)
  jelly = cell_floor(at).mix(pearl, 0.12 * smoothstep(0.42, 0.25, at.length()))
  jelly.mix(skin, pen.cover((turned - spine).length() - girth))
}

fn Tile.cap(self, at: Vec2) -> Rgb {
  dome = 1 + at.dot(sunward) * 0.7 - at.length_squared() * 1.1
  fresh_cap.mix(old_cap, @amount) * dome
    * (0.9 + noise(at * 18 + @grain * 70) * 0.16 + @grain * 0.1)
}
