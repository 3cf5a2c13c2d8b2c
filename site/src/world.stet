// The colony, its meadow and the viewer, moved on by the time between frames.
import shading { Vec2 }
import ./bees/colony { Colony, ticks_per_day }
import ./camera { Camera }
import ./figure { Figure, Pose }
import ./meadow { Meadow }
import ./opening
import ./places
import ./rules/food { Flower }
import ./rules/hive { worker_count }
import ./tools { Pace, Tool, brush_radius }

// What a press of the pointer is doing. A brush that has no flower mows.
pub type Grip = panning | brushing(Flower?)

// The queen's figure comes after those of the workers.
pub const queen_id = worker_count

// `between_ticks` is how far it is from the last tick to the next, from 0 to 1. `pointer` is in the
// window's pixels.
pub type World {
  pub readonly colony: Colony,
  pub readonly meadow: Meadow,
  pub camera: Camera,
  figures: List<Figure>,
  pointer: Vec2? = none,
  pub readonly grip: Grip? = none,
  pub readonly seconds: F64 = 0.0,
  pub readonly between_ticks: F64 = 0.0,
}

// The bees get a head start, so that the first picture finds them in the middle of their errands.
pub fn World.new(window: Vec2) -> World {
  lens = Camera { window }
  bees = Colony(opening.cells(), 1)
  var started = World {
    colony: bees,
    meadow: Meadow.wild(lens.whole()),
    camera: lens,
    figures: figures_of(bees),
  }

  for _ in 0..2 * ticks_per_day { started.tick() }
  started
}

fn figures_of(bees: Colony) -> List<Figure> {
  bodies = bees.nurses.map(bee => bee.body) + bees.foragers.map(bee => bee.body) + [bees.queen.body]
  bodies.map(body => Figure(body))
}

pub fn World.pose(self, bee: Int) -> Pose { @figures[bee].pose(@between_ticks) }

pub fn World.advance(edit self, seconds: F64, pace: Pace) {
  @seconds += seconds
  @between_ticks += seconds * pace.ticks_per_second
  while @between_ticks >= 1.0 {
    @tick()
    @between_ticks -= 1.0
  }
}

fn World.tick(edit self) {
  @colony.step(edit @meadow)
  @figures[queen_id].follow(@colony.queen.body)
  for bee in @colony.nurses { @figures[bee.id].follow(bee.body) }
  for bee in @colony.foragers { @figures[bee.id].follow(bee.body, flying_at: bee.flying_at) }
}

// ## The pointer

pub fn World.pointed_at(self) -> Vec2? { @pointer.map(at => @camera.to_scene(at)) }

// What the pointer is doing, or else what it would do if it were pressed at this place.
pub fn World.grip_at(self, at: Vec2, tool: Tool) -> Grip {
  if @grip is some(held) { return held }
  if at.y > places.horizon and places.cell_at(at) is none { :brushing(tool.sows) } else { :panning }
}

pub fn World.press(edit self, in_window: Vec2, tool: Tool) {
  @pointer = in_window
  @grip = @grip_at(@camera.to_scene(in_window), tool)
  @point(in_window)
}

pub fn World.point(edit self, in_window: Vec2) {
  to = @camera.to_scene(in_window)
  from = @pointed_at() else to
  @pointer = in_window
  if @grip is some(:brushing(flower)) { @brush(from, to, flower) }
}

pub fn World.release(edit self) { @grip = none }

// The pointer has gone, without finishing what it was doing.
pub fn World.let_go(edit self) { (@pointer, @grip) = (none, none) }

fn World.brush(edit self, from: Vec2, to: Vec2, flower: Flower?) {
  dabs = ((to - from).length() * 2 / brush_radius).ceil().to_int_clamped(1, 200)
  for dab in 1..=dabs {
    @meadow.paint(from.mix(to, F32(dab) / F32(dabs)), brush_radius, flower, seconds: F32(@seconds))
  }
}
