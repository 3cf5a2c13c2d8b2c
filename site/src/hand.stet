// What the viewer's pointer does to the world.
import shading { Vec2 }
import ./places
import ./tools { Tool }
import ./world { World }

// What a press of the pointer is doing.
pub type Grip = panning | brushing

// `pointer` is in the window's pixels, since the scene may move under it.
pub data Hand { tool: Tool, pointer: Vec2? = none, grip: Grip? = none }

pub fn Hand.place(self, shown: World) -> Vec2? { @pointer.map(at => shown.camera.to_scene(at)) }

// What the pointer is doing, or else what it would do if it were pressed.
pub fn Hand.intent(self, shown: World) -> Grip? {
  if @grip is not none { return @grip }
  at = try @place(shown)
  if at.y > places.horizon and places.cell_at(at) is none { :brushing } else { :panning }
}

pub fn Hand.press(edit self, in_window: Vec2, edit shown: World) {
  @pointer = in_window
  @grip = @intent(shown)
  @move(in_window, edit shown)
}

pub fn Hand.move(edit self, in_window: Vec2, edit shown: World) {
  to = shown.camera.to_scene(in_window)
  from = @place(shown) else to
  @pointer = in_window
  if @grip == :brushing { shown.brush(from, to, @tool.sows) }
}

pub fn Hand.release(edit self) { @grip = none }

// The pointer has gone, without finishing what it was doing.
pub fn Hand.leave(edit self) { (@pointer, @grip) = (none, none) }
