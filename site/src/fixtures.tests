// What the tests of several modules start from, and how they move it on.
import shading { Vec2, vec2 }
import extra/gestures { Motion }
import ./bees/castes { bee_count }
import ./bees/colony { Colony, ticks_per_day }
import ./figure { Pose }
import ./meadow { Meadow }
import ./places { Area }
import ./rules/cell { Cell }
import ./rules/comb
import ./rules/grid
import ./rules/hive { Hive }
import ./world { World }

// Each pair is a number of cells to the right of the middle, and what to put there.
pub fn hive_with(contents: [(Int, Cell)]) -> Hive {
  var cells = comb.bare()
  for (offset, content) in contents { cells[grid.middle + offset] = content }
  Hive(cells)
}

pub fn wild_meadow() -> Meadow {
  Meadow.wild(Area { top_left: vec2(-72, 0), bottom_right: vec2(72, 82) })
}

// The bees visit a copy of the meadow, so the caller's is left as it was.
pub fn run(edit bees: Colony, days: Int, take field: Meadow = Meadow.bare()) {
  for _ in 0..days * ticks_per_day { bees.step(edit field) }
}

// The world as the page opens it, in a window where a cell is ten pixels wide.
pub fn new_world() -> World { World(vec2(1400, 940)) }

pub fn poses(shown: World) -> List<Pose> { List.filled_by(bee_count, bee => shown.pose(bee)) }

pub fn is_in_window(shown: World, at: Vec2) -> Bool {
  window = Area { top_left: Vec2.zero(), bottom_right: shown.camera.window }
  window.has(shown.camera.to_window(at))
}

pub fn harvest_everything(edit shown: World) {
  for y in 0..70 by 10 { shown.harvest(vec2(-40, F32(y)), vec2(40, F32(y))) }
  expect shown.colony.hive.cells.all(content => content.portions(:honey) == 0)
}

pub fn pan(edit shown: World, way: Vec2) {
  shown.move_camera(:drag(Motion { x: 0.0, y: 0.0, dx: way.x, dy: way.y }))
}
