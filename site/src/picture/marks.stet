// Rings that are drawn over the scene, to show what the viewer is pointing at.
import graphics { Fragment }
import shading { Quad, Rgb, Rgba, Vec2, abs, black, white }
import ../hand { Hand }
import ../places { center_of }
import ../rules/piece { Piece }
import ../tools { brush_radius }
import ../world { World }
import ./ink { Ink, over }

pub data Mark { center: Vec2, radius: F32, color: Rgb = white }

pub fn all(shown: World, viewer: Hand) -> List<Mark> {
  var found = List<Mark>()
  if viewer.place(shown) is some(at) and viewer.intent(shown) == :brushing {
    found.push(Mark { center: at, radius: brush_radius })
  }

  if viewer.intent(shown) is some(:cutting(center, radius)) {
    found.push(Mark { center: center_of(Piece(center, radius).center), radius: F32(radius) + 0.5 })
  }

  found
}

pub fn Mark.quad(self, pen: Ink) -> Quad { Quad.square(@center, @radius + pen.pixel * 5) }

// A dark edge lets the ring show against pale things too.
pub fn Mark.color_at(self, pixel: Fragment, pen: Ink) -> Rgba {
  distance = abs((pixel.position_2d() - @center).length() - @radius)
  edge = black.with_alpha(pen.cover(distance - pen.pixel * 2.6) * 0.6)
  over(edge, @color, pen.cover(distance - pen.pixel * 1.2))
}
