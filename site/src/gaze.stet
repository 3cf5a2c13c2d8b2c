// Where the camera looks, and how closely.
import shading { Camera2d, Vec2, vec2 }
import extra/gestures { Motion }
import extra/zoomable/zoom { Extent, Zoom }
import ./places { Area }

// `whole` is what fills the window at a scale of 1, and `window` is its size in pixels.
pub data Stage { whole: Area, window: Vec2, most_scale: F64 }

// How much of the window a move has to keep on the stage.
pub type Keeping = middle | whole_window

fn Stage.moved(self, take from: Zoom, motion: Motion, keeping: Keeping) -> Zoom {
  kept = if keeping == :whole_window { @window } else { vec2(1, 1) }
  corner = (@window - kept) / 2
  from.follow(
    Motion { ..motion, x: motion.x - F64(corner.x), y: motion.y - F64(corner.y) },
    Extent(kept.x, @window.x),
    Extent(kept.y, @window.y),
    @most_scale,
  )
  from
}

// A Zoom can't look outside the stage, but a followed bee can fly there. So `overshoot` is how many
// cells farther it looks than `zoom` can.
pub type Gaze { zoom: Zoom, overshoot: Vec2 = Vec2.zero() }

pub fn Gaze.at_everything() -> Gaze { Gaze { zoom: Zoom() } }

// As near to `center` as the stage allows.
pub fn Gaze.at(center: Vec2, scale: F64, whole: Area) -> Gaze {
  share = (center - whole.top_left) / whole.size()
  Gaze { zoom: Zoom(scale, F64(share.x), F64(share.y)) }
}

pub fn Gaze.scale(self) -> F64 { @zoom.scale }

// Turning the wheel in and out again can leave a rounding error.
pub fn is_zoomed_in(scale: F64) -> Bool { scale > 1.001 }

pub fn Gaze.view(self, whole: Area) -> Camera2d { view_of(@zoom, whole, beyond: @overshoot) }

// Zooming out takes the overshoot back in step, so that none is left at the end.
pub fn Gaze.moved(self, motion: Motion, keeping: Keeping, stage: Stage) -> Gaze {
  next = stage.moved(@zoom, motion, keeping)
  share_left = if next.scale < @scale() { (next.scale - 1.0) / (@scale() - 1.0) } else { 1.0 }
  Gaze { zoom: next, overshoot: @overshoot * F32(share_left) }
}

// Zooms by `scale`, with a place brought to this pixel. The zoom goes as far toward it as the stage
// allows, and the overshoot makes up the rest, unless it's zoomed all the way out.
pub fn Gaze.pinned(self, place: Vec2, pixel: Vec2, scale: F64, stage: Stage) -> Gaze {
  shift = pixel - to_window(place, view_of(@zoom, stage.whole), stage.window)
  motion = Motion { x: pixel.x, y: pixel.y, dx: shift.x, dy: shift.y, scale }
  next = stage.moved(@zoom, motion, :whole_window)
  if not is_zoomed_in(next.scale) { return Gaze { zoom: next } }
  Gaze { zoom: next, overshoot: place - to_scene(pixel, view_of(next, stage.whole), stage.window) }
}

fn view_of(shown: Zoom, whole: Area, beyond: Vec2 = Vec2.zero()) -> Camera2d {
  size = whole.size() / F32(shown.scale)
  center = whole.top_left + whole.size() * vec2(F32(shown.x), F32(shown.y)) + beyond
  Camera2d { top_left: center - size / 2, size }
}

pub fn to_window(place: Vec2, seen: Camera2d, window: Vec2) -> Vec2 {
  (place - seen.top_left) / seen.size * window
}

pub fn to_scene(pixel: Vec2, seen: Camera2d, window: Vec2) -> Vec2 {
  seen.top_left + pixel / window * seen.size
}
