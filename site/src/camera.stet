// Which part of the scene the window shows.
import shading { Camera2d, Vec2, abs, vec2 }
import extra/gestures { Motion }
import extra/zoomable/zoom { Extent, Zoom }
import ./clearing { Clearing }
import ./meadow { Meadow }
import ./places { Area }

// The comb with its bough and a strip of meadow, which any window has room for. Its size is
// measured down from `top`, and equally to each side of the comb.
const essentials = vec2(86, 94)
const top: F32 = -9

// A plant that the view widens for gets this much room, so that its whole head shows.
const plant_room: F32 = 2.5

// These are how many times larger the comb is than at home.
const most_zoom = 12.0
const close_up_zoom = 4.0

// In a close-up, the cells that a bee senses reach about this share of the window's shorter side.
const subject_room: F32 = 0.28

// Where the zoom glides to, until the viewer takes over.
pub type Aim = close_up | all_the_way_out

// `window` is its size in CSS pixels. `must_show` is the essentials, widened to hold the plants
// that there were when the view last took everything in. It lags behind the meadow so that
// brushing never changes the zoom. `overshoot` is how many cells the view has followed a subject
// past the limits of `zoom`, and `leash` is how many pixels she may be from her place in the
// window.
pub type Camera {
  pub readonly window: Vec2,
  pub readonly zoom: Zoom = Zoom(),
  aim: Aim? = none,
  must_show: Vec2 = essentials,
  overshoot: Vec2 = Vec2.zero(),
  leash: F32? = none,
}

pub fn Camera.new(window: Vec2) -> Camera { Camera { window } }

// What a page that was opened in this window would show.
pub fn Camera.home(self) -> Area { @frame(essentials) }

// All that shows when the viewer hasn't zoomed in or panned. It has all of home's meadow.
fn Camera.whole(self) -> Area { @frame(@must_show) }

fn Camera.frame(self, needed: Vec2) -> Area {
  size = @window * max(needed.x / @window.x, needed.y / @window.y)
  top_left = vec2(size.x / -2, top - (size.y - needed.y) * 0.15)
  Area { top_left, bottom_right: top_left + size }
}

// The zoom's scale at which the comb is as large as at home.
fn Camera.home_scale(self) -> F64 { F64(@whole().size().x / @home().size().x) }

pub fn Camera.view(self) -> Camera2d {
  whole = @whole()
  size = whole.size() / F32(@zoom.scale)
  center = whole.top_left + whole.size() * vec2(F32(@zoom.x), F32(@zoom.y)) + @overshoot
  Camera2d { top_left: center - size / 2, size }
}

pub fn Camera.can_zoom_in(self) -> Bool { @zoom.scale < most_zoom * @home_scale() }

// Whether the viewer has zoomed in or panned, or has sown beyond the window's edge.
pub fn Camera.can_zoom_out(self, field: Meadow) -> Bool {
  whole = @whole()
  @zoom != Zoom() or field.heads().any(at => not whole.has(at))
}

// A viewer who has zoomed in stays zoomed in, on the same spot. Any other is shown everything.
pub fn Camera.resize(edit self, window: Vec2, field: Meadow) {
  (center, old_scale, old_home_scale) = (@to_scene(@window / 2), @zoom.scale, @home_scale())
  @window = window
  (@must_show, @zoom, @overshoot) = (@room_for(field), Zoom(), Vec2.zero())
  if not is_zoomed_in(old_scale) { return }

  same_size = old_scale / old_home_scale * @home_scale()
  at = (center - @whole().top_left) / @whole().size()
  scale = if is_zoomed_in(same_size) { same_size } else { old_scale }
  @zoom = Zoom(scale, F64(at.x), F64(at.y))
}

// Turning the wheel in and out again can leave a rounding error.
fn is_zoomed_in(scale: F64) -> Bool { scale > 1.001 }

// The size that holds the essentials and every plant.
fn Camera.room_for(self, field: Meadow) -> Vec2 {
  home = @home()
  var needed = essentials
  for at in field.heads() {
    if home.has(at) { continue }
    needed = needed.max(vec2(2 * (abs(at.x) + plant_room), at.y + plant_room - top))
  }

  needed
}

// A drag, a pinch or an arrow key can bring any spot to the middle of the window, and so out from
// under a panel. Zooming out by wheel, key or button leads back to the view of everything.
pub fn Camera.move(edit self, motion: Motion, field: Meadow) {
  @aim_for(none)
  is_leading_back = motion.scale < 1.0 and motion.pointer_count == 0
  @apply(motion, kept_full: if is_leading_back { @window } else { vec2(1, 1) })
  if motion.scale >= 1.0 or is_zoomed_in(@zoom.scale) { return }

  // Show all is a scale of 0. Only that closes in again where the far plants have been mown.
  needed = @room_for(field)
  @must_show = if motion.scale == 0.0 { needed } else { needed.max(@must_show) }
  if is_leading_back { (@zoom, @overshoot) = (Zoom(), Vec2.zero()) }
}

// Starts a new glide, from wherever the view is.
pub fn Camera.aim_for(edit self, aim: Aim?) { (@aim, @leash) = (aim, none) }

// Eases toward its aim, and toward having `subject` in the middle of the window, or as near there
// as the panels allow.
pub fn Camera.glide(edit self, subject: Vec2?, panels: [Area], seconds: F64) {
  if subject is none and @aim is none { return }
  wanted_scale = match @aim {
    some(:close_up) => close_up_zoom * @home_scale()
    // It aims a little past all the way out, so that it gets there.
    some(:all_the_way_out) => 0.98
    none => @zoom.scale
  }

  share = 1.0 - (seconds * -3.0).exp()
  scale = (wanted_scale / @zoom.scale).pow(share)
  at = subject else {
    @apply(Motion { x: @window.x / 2, y: @window.y / 2, scale }, kept_full: @window)
    return
  }

  to = @draw_in(@to_window(at), panels, F32(1.0 - share))
  @overshoot = Vec2.zero()
  shift = to - @to_window(at)
  @apply(Motion { x: to.x, y: to.y, dx: shift.x, dy: shift.y, scale }, kept_full: @window)
  if is_zoomed_in(@zoom.scale) { @overshoot = at - @to_scene(to) }
}

// Where in the window to show a subject who's now at `from`, with this share of the way left to go.
// Easing alone would fall behind a quick one, so she's also kept on a leash, which shortens until
// it holds her well inside the clearing.
fn Camera.draw_in(edit self, from: Vec2, panels: [Area], share_left: F32) -> Vec2 {
  clear = Clearing.among(panels, @window, min(@window.x, @window.y) * subject_room)
  gap = from - clear.center
  leash = max((@leash else gap.length()) * share_left, clear.radius / 2)
  @leash = leash
  clear.center + gap.normalize_or_zero() * min(gap.length() * share_left, leash)
}

// `kept_full` is the size of the part in the middle of the window that has to stay within `whole`.
fn Camera.apply(edit self, motion: Motion, kept_full: Vec2) {
  (corner, old_scale) = ((@window - kept_full) / 2, @zoom.scale)
  @zoom.follow(
    Motion { ..motion, x: motion.x - F64(corner.x), y: motion.y - F64(corner.y) },
    Extent(kept_full.x, @window.x),
    Extent(kept_full.y, @window.y),
    most_zoom * @home_scale(),
  )

  // Zooming out takes the overshoot back in step, so that none is left at the end.
  if @zoom.scale < old_scale { @overshoot *= F32((@zoom.scale - 1.0) / (old_scale - 1.0)) }
}

pub fn Camera.to_window(self, at: Vec2) -> Vec2 { (at - @view().top_left) / @view().size * @window }

pub fn Camera.to_scene(self, at: Vec2) -> Vec2 { @view().top_left + at / @window * @view().size }
