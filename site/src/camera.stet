// Which part of the scene the window shows.
import shading { Camera2d, Vec2, vec2 }
import extra/gestures { Motion }
import extra/zoomable/zoom { Extent, Zoom }
import ./places { Area }

// The comb with its bough and a strip of meadow, which any window has room for.
const essentials = vec2(86, 94)

pub const most_zoom = 12.0

// `window` is its size in CSS pixels.
pub data Camera { window: Vec2, zoom: Zoom = Zoom() }

// All that shows when the viewer isn't zoomed in.
pub fn Camera.whole(self) -> Area {
  size = @window * max(essentials.x / @window.x, essentials.y / @window.y)
  top_left = vec2(size.x / -2, -9 - (size.y - essentials.y) * 0.3)
  Area { top_left, bottom_right: top_left + size }
}

pub fn Camera.view(self) -> Camera2d {
  whole = @whole()
  whole_size = whole.bottom_right - whole.top_left
  size = whole_size / F32(@zoom.scale)
  center = whole.top_left + whole_size * vec2(F32(@zoom.x), F32(@zoom.y))
  Camera2d { top_left: center - size / 2, size }
}

pub fn Camera.move(edit self, motion: Motion) {
  @zoom.follow(motion, Extent(@window.x, @window.x), Extent(@window.y, @window.y), most_zoom)
}

pub fn Camera.to_window(self, at: Vec2) -> Vec2 { (at - @view().top_left) / @view().size * @window }

pub fn Camera.to_scene(self, at: Vec2) -> Vec2 { @view().top_left + at / @window * @view().size }
