// Which part of the scene the window shows.
import shading { Camera2d, Vec2, abs, vec2 }
import extra/gestures { Motion }
import ./clearing { Clearing }
import ./gaze { Gaze, Stage, is_zoomed_in }
import ./meadow { Meadow }
import ./places { Area }

// The comb with its bough and a strip of meadow, which any window has room for. Its size is
// measured down from `top`, and equally to each side of the comb.
const essentials = vec2(86, 94)
const top: F32 = -9

// A plant that the view widens for gets this much room, so that its whole head shows.
const plant_room: F32 = 2.5

// These are how many times larger the comb is than at home.
const most_zoom = 12.0
const close_up_zoom = 4.0

// In a close-up, the cells that a bee senses reach about this share of the window's shorter side.
const subject_room: F32 = 0.28

// `drag` is by hand: a drag, a pinch or an arrow key. `zoom` is by wheel, key or button.
pub type Move = drag(Motion) | zoom(Motion) | show_all

// Where the zoom glides to, until the viewer takes over.
pub type Aim = close_up | all_the_way_out

// `window` is its size in CSS pixels. `must_show` is the essentials, widened to hold the plants
// that there were when the view last took everything in. It lags behind the meadow so that
// brushing never changes the zoom. `leash` is how many pixels a followed bee may be from her place
// in the window.
pub type Camera {
  pub readonly window: Vec2,
  gaze: Gaze = Gaze.at_everything(),
  must_show: Vec2 = essentials,
  aim: Aim? = none,
  leash: F32? = none,
}

pub fn Camera.new(window: Vec2) -> Camera { Camera { window } }

// ## What it shows

// What a page that was opened in this window would show.
pub fn Camera.home(self) -> Area { @frame(essentials) }

// All that shows when the viewer hasn't zoomed in or panned. It has all of home's meadow.
fn Camera.whole(self) -> Area { @frame(@must_show) }

fn Camera.frame(self, needed: Vec2) -> Area {
  size = @window * max(needed.x / @window.x, needed.y / @window.y)
  top_left = vec2(size.x / -2, top - (size.y - needed.y) * 0.15)
  Area { top_left, bottom_right: top_left + size }
}

// The scale at which the comb is as large as at home.
fn Camera.home_scale(self) -> F64 { F64(@whole().size().x / @home().size().x) }

fn Camera.most_scale(self) -> F64 { most_zoom * @home_scale() }

fn Camera.stage(self) -> Stage {
  Stage { whole: @whole(), window: @window, most_scale: @most_scale() }
}

pub fn Camera.scale(self) -> F64 { @gaze.scale() }

pub fn Camera.view(self) -> Camera2d { @gaze.view(@whole()) }

pub fn Camera.to_window(self, at: Vec2) -> Vec2 { gaze.to_window(at, @view(), @window) }

pub fn Camera.to_scene(self, at: Vec2) -> Vec2 { gaze.to_scene(at, @view(), @window) }

// ## The viewer's moves

pub fn Camera.can_zoom_in(self) -> Bool { @scale() < @most_scale() }

// Whether the viewer has zoomed in or panned, or has sown beyond the window's edge.
pub fn Camera.can_zoom_out(self, field: Meadow) -> Bool {
  whole = @whole()
  @gaze != Gaze.at_everything() or field.heads().any(at => not whole.has(at))
}

pub fn Camera.move(edit self, how: Move, field: Meadow) {
  @aim_for(none)
  match how {
    :drag(motion) => @drag(motion, field)
    :zoom(motion) => @zoom(motion, field)
    :show_all => @show_all(field)
  }
}

// It can bring any spot to the middle of the window, and so out from under a panel.
fn Camera.drag(edit self, motion: Motion, field: Meadow) {
  @gaze = @gaze.moved(motion, :middle, @stage())
  if motion.scale < 1.0 and not is_zoomed_in(@scale()) { @widen_for(field) }
}

// Zooming out leads back to the view of everything.
fn Camera.zoom(edit self, motion: Motion, field: Meadow) {
  is_outward = motion.scale < 1.0
  @gaze = @gaze.moved(motion, if is_outward { :whole_window } else { :middle }, @stage())
  if is_outward and not is_zoomed_in(@scale()) {
    @widen_for(field)
    @gaze = Gaze.at_everything()
  }
}

// Unlike zooming out, it closes in again where the far plants have been mown.
fn Camera.show_all(edit self, field: Meadow) {
  (@must_show, @gaze) = (@room_for(field), Gaze.at_everything())
}

// A viewer who has zoomed in stays zoomed in, on the same spot. Any other is shown everything.
pub fn Camera.resize(edit self, window: Vec2, field: Meadow) {
  (center, old_scale, old_home_scale) = (@to_scene(@window / 2), @scale(), @home_scale())
  @window = window
  @show_all(field)
  if not is_zoomed_in(old_scale) { return }

  same_size = old_scale / old_home_scale * @home_scale()
  @gaze = Gaze.at(center, if is_zoomed_in(same_size) { same_size } else { old_scale }, @whole())
}

fn Camera.widen_for(edit self, field: Meadow) { @must_show = @room_for(field).max(@must_show) }

// The size that holds the essentials and every plant.
fn Camera.room_for(self, field: Meadow) -> Vec2 {
  home = @home()
  var needed = essentials
  for at in field.heads() {
    if home.has(at) { continue }
    needed = needed.max(vec2(2 * (abs(at.x) + plant_room), at.y + plant_room - top))
  }

  needed
}

// ## Following a bee

// Starts a new glide, from wherever the view is.
pub fn Camera.aim_for(edit self, aim: Aim?) { (@aim, @leash) = (aim, none) }

// Eases toward its aim, with no bee to follow.
pub fn Camera.glide(edit self, seconds: F64) {
  if @aim is none { return }
  motion = Motion { x: @window.x / 2, y: @window.y / 2, scale: @zoom_toward_aim(seconds) }
  @gaze = @gaze.moved(motion, :whole_window, @stage())
}

// Eases toward its aim, and toward having her in the middle of the window, or as near there as the
// panels allow.
pub fn Camera.follow(edit self, subject: Vec2, panels: [Area], seconds: F64) {
  pixel = @draw_in(@to_window(subject), panels, F32(1.0 - share_eased(seconds)))
  @gaze = @gaze.pinned(subject, pixel, @zoom_toward_aim(seconds), @stage())
}

// How much of the way a glide goes in this time.
fn share_eased(seconds: F64) -> F64 { 1.0 - (seconds * -3.0).exp() }

// What the scale is multiplied by in this time.
fn Camera.zoom_toward_aim(self, seconds: F64) -> F64 {
  wanted_scale = match @aim {
    some(:close_up) => close_up_zoom * @home_scale()
    // It aims a little past all the way out, so that it gets there.
    some(:all_the_way_out) => 0.98
    none => @scale()
  }

  (wanted_scale / @scale()).pow(share_eased(seconds))
}

// Where in the window to show a subject who's now at `from`, with this share of the way left to go.
// Easing alone would fall behind a quick one, so she's also kept on a leash, which shortens until
// it holds her well inside the clearing.
fn Camera.draw_in(edit self, from: Vec2, panels: [Area], share_left: F32) -> Vec2 {
  clear = Clearing.among(panels, @window, min(@window.x, @window.y) * subject_room)
  gap = from - clear.center
  leash = max((@leash else gap.length()) * share_left, clear.radius / 2)
  @leash = leash
  clear.center + gap.normalize_or_zero() * min(gap.length() * share_left, leash)
}
