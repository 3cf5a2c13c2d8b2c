// What the viewer's pointer does to the world.
import shading { Vec2 }
import extra/gestures { Motion }
import ./meadow
import ./places
import ./rules/grid { CellId }
import ./rules/piece { Piece, Radius, max_radius, min_radius }
import ./tools { Tool }
import ./world { World }

// The size of the piece that a click cuts.
pub const usual_radius = 14

// A press becomes a drag once it has moved this many pixels.
const slack: F32 = 10

// The keys keep the pointer this many pixels inside the window, where it can be seen.
const margin: F32 = 10

// What a press of the pointer is doing.
pub type Grip = panning | brushing | harvesting | cutting(center: CellId, radius: Radius) | turning

// The browser gives the mouse, and each finger or pen, an id of its own.
pub type Device = keys | pointer(id: Int)

// `pointer` is in the window's pixels, since the scene may move under it, and `device` is what put
// it there. `pressed_at` is where a press began, for as long as it may still turn out to be a click
// or the start of a pinch.
pub data Hand {
  tool: Tool,
  pointer: Vec2? = none,
  device: Device? = none,
  grip: Grip? = none,
  pressed_at: Vec2? = none,
}

pub fn Hand.is_on_keys(self) -> Bool { @device == :keys }

pub fn Hand.is_pressed_by(self, source: Device) -> Bool { @grip is not none and @device == source }

// A press belongs to the device that began it, and the others are ignored until it's over.
fn Hand.ignores(self, source: Device) -> Bool {
  claim result == (@grip is not none and @device != source)

  @grip is not none and not @is_pressed_by(source)
}

pub fn Hand.place(self, shown: World) -> Vec2? { @pointer.map(at => shown.camera.to_scene(at)) }

pub fn Hand.is_sowing_in_vain(self, shown: World) -> Bool {
  @tool.sows is not none and @place(shown) is some(at) and meadow.is_beyond(at)
}

// What the pointer is doing, or else what it would do if it were pressed.
pub fn Hand.intent(self, shown: World) -> Grip? {
  if @grip is not none { return @grip }
  at = try @place(shown)
  match (@tool, places.cell_at(at)) {
    (:knife, _) if shown.cut?.is_held == true => :turning
    (:knife, some(center)) if shown.cut is none => :cutting(center, usual_radius)
    (:harvest, some(_)) => :harvesting
    (:knife | :harvest, _) => :panning
    (_, none) if at.y > places.horizon => :brushing
    else => :panning
  }
}

// Only the device that's pressing can change the world, or its own press, and none begins one.
spec fn is_only_for(source: Device, before: Hand, after: Hand, was: World, now: World) -> Bool {
  if before.grip is none {
    identical(now, was) and after.grip is none
  } else if before.device == source {
    after.device == source
  } else {
    identical(now, was) and identical(after, before)
  }
}

pub fn Hand.press(edit self, source: Device, in_window: Vec2, shown: World) {
  claim if (old self).ignores(source) { identical(self, old self) } else { @device == source }

  if @ignores(source) { return }
  self = Hand { tool: @tool, pointer: in_window, device: source, pressed_at: in_window }
  @grip = @intent(shown)
}

pub fn Hand.move(edit self, source: Device, in_window: Vec2, edit shown: World) {
  claim is_only_for(source, old self, self, old shown, shown)

  if @ignores(source) { return }
  @device = source
  last = replace(edit @pointer, in_window) else in_window
  if @pressed_at is some(start) and (in_window - start).length() < slack { return }

  from = shown.camera.to_scene(@pressed_at.take() else last)
  to = shown.camera.to_scene(in_window)
  match @grip {
    some(:brushing) => shown.brush(from, to, @tool.sows)
    some(:harvesting) => shown.harvest(from, to)
    some(:turning) => shown.drag_cut(from, to)
    some(:cutting(center, _)) => {
      reach = (to - places.center_of(center)).length().round().to_int_clamped(0, max_radius)
      if reach >= min_radius { @grip = :cutting(center, reach) }
    }
    some(:panning) | none => return
  }
}

// Moves the pointer by some cells, for someone who has only keys. It starts in the middle of the
// window, and at an edge it moves the view instead. It drags the view as a mouse does.
pub fn Hand.nudge(edit self, cells: Vec2, edit shown: World) {
  claim if (old self).ignores(:keys) { identical(self, old self) and identical(shown, old shown) }
  claim if old @grip is none {
    @grip is none
      and identical(shown.colony, old shown.colony)
      and identical(shown.meadow, old shown.meadow)
  }

  if @ignores(:keys) { return }
  window = shown.camera.window
  step = cells * window / shown.camera.view().size
  wanted = (@pointer else (window / 2)) + step
  at = wanted.min(window - margin).max(Vec2.zero() + margin)
  shift = if @grip == :panning { step } else { at - wanted }
  if shift != Vec2.zero() {
    shown.move_camera(:drag(Motion { x: at.x, y: at.y, dx: shift.x, dy: shift.y }))
  }

  @move(:keys, at, edit shown)
}

// ## How a press ends

// It's let go, and does what it was for, such as a click or a cut. The pointer stays.
pub fn Hand.finish_stroke(edit self, source: Device, edit shown: World) {
  claim is_only_for(source, old self, self, old shown, shown)
  claim @grip is none or @device != source

  if @ignores(source) { return }
  click = @pressed_at.take().map(at => shown.camera.to_scene(at))
  match @grip.take() {
    some(:brushing) => if click is some(at) { shown.brush(at, at, @tool.sows) }
    some(:harvesting) => if click is some(at) { shown.harvest(at, at) }
    some(:cutting(center, radius)) => shown.cut_out(Piece(center, radius))
    // A click, with no dragging, turns the piece halfway around.
    some(:turning) => shown.put_back(more_sixths: if click is none { 0 } else { 3 })
    some(:panning) | none => return
  }
}

// It does nothing more, and the pointer stays.
pub fn Hand.drop_stroke(edit self) { (@grip, @pressed_at) = (none, none) }

// It's dropped, and the hand no longer points anywhere.
pub fn Hand.forget_pointer(edit self) { self = Hand { tool: @tool } }

// The same, for a device that has left the scene or been interrupted, unless another is pressing.
pub fn Hand.forget_pointer_of(edit self, source: Device) {
  claim if (old self).ignores(source) { identical(self, old self) } else { @grip is none }

  if not @ignores(source) { @forget_pointer() }
}
