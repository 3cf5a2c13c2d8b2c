// Rings that are drawn over the scene, to show what the viewer is pointing at or following.
import graphics { Fragment }
import shading { Quad, Rgb, Rgba, Vec2, abs, black, srgb, vec2, white }
import ../bees/castes { BeeId, caste_of }
import ../hand { Hand }
import ../places { center_of, row_height }
import ../rules/comb { sensing_steps }
import ../rules/grid { CellId }
import ../rules/piece { Piece }
import ../tools { brush_radius }
import ../world { World }
import ./ink { Ink, over }

const turquoise = srgb(0x20e0e0)

pub data Mark { center: Vec2, radius: F32, color: Rgb = white, is_hexagon: Bool = false }

pub fn all(shown: World, viewer: Hand) -> List<Mark> {
  var found = List<Mark>()
  if viewer.place(shown) is some(at) and viewer.intent(shown) is some(:brushing | :harvesting) {
    found.push(Mark { center: at, radius: brush_radius })
  }

  if viewer.intent(shown) is some(:cutting(center, radius)) {
    found.push(Mark { center: center_of(Piece(center, radius).center), radius: F32(radius) + 0.5 })
  }

  if viewer.is_on_keys() and viewer.place(shown) is some(at) {
    found.push(Mark { center: at, radius: 0.6 })
  }

  if shown.followed is some(bee) { found.extend(around_bee(shown, bee)) }
  found
}

// The cells that she can sense make a hexagon, and the one that she has chosen gets a ring. A
// forager, or a bee who has starved, only gets a circle.
fn around_bee(shown: World, bee: BeeId) -> List<Mark> {
  (center, bees) = (shown.pose(bee).at, shown.colony)
  if bees.has_starved { return circled(center) }
  match caste_of(bee) {
    :queen => sensing(center, bees.queen.body.goal)
    :nurse => sensing(center, bees.nurses[bee].destination(bees.hive))
    :forager => circled(center)
  }
}

fn circled(center: Vec2) -> List<Mark> { [Mark { center, radius: 1.8 }] }

fn sensing(center: Vec2, chosen_cell: CellId?) -> List<Mark> {
  sensed = Mark { center, radius: (F32(sensing_steps) + 0.5) * row_height, is_hexagon: true }
  goal = chosen_cell else return [sensed]
  [sensed, Mark { center: center_of(goal), radius: 0.6, color: turquoise }]
}

pub fn Mark.quad(self, pen: Ink) -> Quad { Quad.square(@center, @radius * 1.16 + pen.pixel * 5) }

// A dark edge lets the ring show against pale things too.
pub fn Mark.color_at(self, pixel: Fragment, pen: Ink) -> Rgba {
  at = (pixel.position_2d() - @center).abs()
  from_center = if @is_hexagon { max(at.y, at.dot(vec2(0.866, 0.5))) } else { at.length() }
  distance = abs(from_center - @radius)
  edge = black.with_alpha(pen.cover(distance - pen.pixel * 3) * 0.6)
  over(edge, @color, pen.cover(distance - pen.pixel * 1.5))
}
