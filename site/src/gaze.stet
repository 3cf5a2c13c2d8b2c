// Where the camera looks, and how closely.
import shading { Camera2d, Vec2, vec2 }
import extra/gestures { Motion }
import extra/zoomable/zoom { Extent, Zoom }
import ./places { Area }

// `whole` is what fills the window at a scale of 1, and `window` is its size in pixels.
pub data Stage { whole: Area, window: Vec2, most_scale: F64 }

// A Zoom can't look outside the stage, but a followed bee can fly there. So `overshoot` is how many
// cells farther it looks than `zoom` can.
pub type Gaze { zoom: Zoom, overshoot: Vec2 = Vec2.zero() }

pub fn Gaze.at_everything() -> Gaze { Gaze { zoom: Zoom() } }

// As near to `center` as the stage allows.
pub fn Gaze.at(center: Vec2, scale: F64, stage: Stage) -> Gaze {
  share = (center - stage.whole.top_left) / stage.whole.size()
  Gaze { zoom: Zoom(scale, F64(share.x), F64(share.y)) }
}

// With a place at this pixel of the window, even if that shows what's outside the stage. But when
// it's zoomed all the way out, it shows just the stage.
pub fn Gaze.pinning(place: Vec2, pixel: Vec2, scale: F64, stage: Stage) -> Gaze {
  center = place + (stage.window / 2 - pixel) / stage.window * stage.whole.size() / F32(scale)
  var gaze = Gaze.at(center, scale, stage)
  gaze.keep_on(stage)
  if is_zoomed_in(gaze.scale()) { gaze.overshoot = center - gaze.center(stage.whole) }
  gaze
}

// Zoom only applies its limits as it follows a motion, so this gives it one that goes nowhere.
fn Gaze.keep_on(edit self, stage: Stage) { @move(Motion { x: 0.0, y: 0.0 }, :whole_window, stage) }

pub fn Gaze.scale(self) -> F64 { @zoom.scale }

// Turning the wheel in and out again can leave a rounding error.
pub fn is_zoomed_in(scale: F64) -> Bool { scale > 1.001 }

fn Gaze.center(self, whole: Area) -> Vec2 {
  whole.top_left + whole.size() * vec2(F32(@zoom.x), F32(@zoom.y)) + @overshoot
}

pub fn Gaze.view(self, whole: Area) -> Camera2d {
  size = whole.size() / F32(@scale())
  Camera2d { top_left: @center(whole) - size / 2, size }
}

// How much of the window a move has to keep on the stage.
pub type Keeping = middle | whole_window

pub fn Gaze.move(edit self, motion: Motion, keeping: Keeping, stage: Stage) {
  kept = if keeping == :whole_window { stage.window } else { vec2(1, 1) }
  (corner, old_scale) = ((stage.window - kept) / 2, @scale())
  @zoom.follow(
    Motion { ..motion, x: motion.x - F64(corner.x), y: motion.y - F64(corner.y) },
    Extent(kept.x, stage.window.x),
    Extent(kept.y, stage.window.y),
    stage.most_scale,
  )

  // Zooming out takes the overshoot back in step, so that none is left at the end.
  if @scale() < old_scale { @overshoot *= F32((@scale() - 1.0) / (old_scale - 1.0)) }
}
