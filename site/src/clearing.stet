// Finds a place in the window that the panels leave clear. Everything is in the window's pixels.
import shading { Vec2, vec2 }
import ./places { Area }

// The spots that are tried divide the window into this many parts each way. It's even, so that the
// middle is one of them.
const parts = 24

// A circle that's in the window, and under no panel.
pub data Clearing { center: Vec2, radius: F32 }

// The one nearest the middle that has the wanted radius, or failing that the largest.
pub fn Clearing.among(panels: [Area], window: Vec2, wanted_radius: F32) -> Clearing {
  var found = List<Clearing>()
  for row in 1..parts {
    for column in 1..parts {
      center = window * vec2(F32(column), F32(row)) / F32(parts)
      to_edge = center.min(window - center)
      var radius = min(wanted_radius, min(to_edge.x, to_edge.y))
      for panel in panels { radius = min(radius, panel.distance_to(center)) }
      found.push(Clearing { center, radius })
    }
  }

  best = found.min_by(spot => (-spot.radius, (spot.center - window / 2).length()))
  best else panic("no spot was tried")
}
