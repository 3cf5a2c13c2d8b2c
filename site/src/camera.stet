// Which part of the scene the window shows.
import shading { Camera2d, Vec2, vec2 }
import extra/gestures { Motion }
import extra/zoomable/zoom { Extent, Zoom }
import ./places { Area }

// The comb with its bough and a strip of meadow, which any window has room for.
const essentials = vec2(86, 94)

pub const most_zoom = 12.0

// `window` is its size in CSS pixels. The zoom glides to `wanted_scale`, unless the viewer takes
// over.
pub data Camera { window: Vec2, zoom: Zoom = Zoom(), wanted_scale: F64? = none }

// All that shows when the viewer isn't zoomed in.
pub fn Camera.whole(self) -> Area {
  size = @window * max(essentials.x / @window.x, essentials.y / @window.y)
  top_left = vec2(size.x / -2, -9 - (size.y - essentials.y) * 0.15)
  Area { top_left, bottom_right: top_left + size }
}

pub fn Camera.view(self) -> Camera2d {
  whole = @whole()
  whole_size = whole.bottom_right - whole.top_left
  size = whole_size / F32(@zoom.scale)
  center = whole.top_left + whole_size * vec2(F32(@zoom.x), F32(@zoom.y))
  Camera2d { top_left: center - size / 2, size }
}

pub fn Camera.move(edit self, motion: Motion) {
  @wanted_scale = none
  @apply(motion)
}

// Eases toward the wanted scale, and toward having `subject` in the middle of the window.
pub fn Camera.glide(edit self, subject: Vec2?, seconds: F64) {
  if subject is none and @wanted_scale is none { return }
  share = 1.0 - (seconds * -3.0).exp()
  from = subject.map(at => @to_window(at)) else (@window / 2)
  shift = (@window / 2 - from) * F32(share)
  scale = ((@wanted_scale else @zoom.scale) / @zoom.scale).pow(share)
  @apply(Motion { x: from.x + shift.x, y: from.y + shift.y, dx: shift.x, dy: shift.y, scale })
}

fn Camera.apply(edit self, motion: Motion) {
  @zoom.follow(motion, Extent(@window.x, @window.x), Extent(@window.y, @window.y), most_zoom)
}

pub fn Camera.to_window(self, at: Vec2) -> Vec2 { (at - @view().top_left) / @view().size * @window }

pub fn Camera.to_scene(self, at: Vec2) -> Vec2 { @view().top_left + at / @window * @view().size }
