// The colony, its meadow and the viewer, moved on by the time between frames.
import shading { Vec2 }
import ./bees/colony { Colony }
import ./camera { Camera }
import ./meadow { Meadow }
import ./rules/comb { Comb }

const ticks_per_second = 12.0

// `between_ticks` is how far it is from the last tick to the next, from 0 to 1.
pub type World {
  pub readonly colony: Colony,
  pub readonly meadow: Meadow,
  pub camera: Camera,
  pub readonly seconds: F64 = 0.0,
  pub readonly between_ticks: F64 = 0.0,
}

pub fn World.new(cells: Comb, window: Vec2) -> World {
  lens = Camera { window }
  World { colony: Colony(cells, 1), meadow: Meadow.wild(lens.whole()), camera: lens }
}

pub fn World.advance(edit self, seconds: F64) {
  @seconds += seconds
  @between_ticks += seconds * ticks_per_second
  while @between_ticks >= 1.0 {
    @colony.step(edit @meadow)
    @between_ticks -= 1.0
  }
}
