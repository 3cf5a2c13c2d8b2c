// Which part of the scene the window shows.
import shading { Camera2d, Vec2, vec2 }
import ./places { Area }

// The comb with its bough and a strip of meadow, which any window has room for.
const essentials = vec2(86, 94)

// `window` is its size in CSS pixels.
pub type Camera { pub window: Vec2 }

// All that shows when the viewer isn't zoomed in.
pub fn Camera.whole(self) -> Area {
  size = @window * max(essentials.x / @window.x, essentials.y / @window.y)
  top_left = vec2(size.x / -2, -9 - (size.y - essentials.y) * 0.3)
  Area { top_left, bottom_right: top_left + size }
}

pub fn Camera.view(self) -> Camera2d {
  whole = @whole()
  Camera2d { top_left: whole.top_left, size: whole.bottom_right - whole.top_left }
}

pub fn Camera.to_window(self, at: Vec2) -> Vec2 { (at - @view().top_left) / @view().size * @window }

pub fn Camera.to_scene(self, at: Vec2) -> Vec2 { @view().top_left + at / @window * @view().size }
