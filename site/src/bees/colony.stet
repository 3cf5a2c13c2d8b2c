// The bees and their hive, moved on one tick at a time.
import random { Rng }
import ../meadow { Meadow }
import ../rules/comb { Comb }
import ../rules/grid
import ../rules/hive { Hive, worker_count }
import ../rules/piece { Piece }
import ../rules/young
import ./census { Census }
import ./forager { Forager }
import ./nurse { Nurse }
import ./queen { Queen }
import ./walker { Walker }

pub const nurse_count = 140
pub const ticks_per_day = 60
const growth_ticks = ticks_per_day * young.growth_hours / 24

pub type Colony {
  pub readonly hive: Hive,
  pub readonly census: Census,
  pub readonly queen: Queen,
  pub readonly nurses: List<Nurse>,
  pub readonly foragers: List<Forager>,
  pub readonly ticks: Size = 0,
  rng: Rng,
}

pub fn Colony.new(cells: Comb, seed: Int) -> Colony {
  var rng = random.new(seed), nurses = List<Nurse>(), foragers = List<Forager>()
  for id in 0..nurse_count {
    nurses.push(Nurse(id, Walker.anywhere(cells, edit rng), edit rng))
  }

  for id in nurse_count..worker_count {
    foragers.push(Forager { id, body: Walker.anywhere(cells, edit rng) })
  }

  Colony {
    hive: Hive(cells),
    census: Census.of(cells),
    queen: Queen { body: Walker { at: grid.middle } },
    nurses,
    foragers,
    rng,
  }
}

pub fn Colony.step(edit self, edit field: Meadow) {
  // The cells take turns, so that the young don't all change in the same instant.
  for id in @ticks % growth_ticks..grid.cell_count by growth_ticks { @hive.grow(id) }

  @queen.step(edit @hive, @census, edit @rng)
  for edit bee in @nurses { bee.step(edit @hive, @census, edit @rng) }
  for edit bee in @foragers { bee.step(edit @hive, edit field, @census, @ticks, edit @rng) }

  @ticks += 1
  if @ticks % growth_ticks == 0 { @census = Census.of(@hive.cells) }
}

// Turns a piece a sixth of the way around, along with the bees who are standing on it.
pub fn Colony.turn(edit self, cut: Piece) {
  @hive.turn(cut)
  @queen.body.ride(cut)
  for edit bee in @nurses { bee.body.ride(cut) }
  for edit bee in @foragers {
    if bee.flying_at is none { bee.body.ride(cut) }
  }
}

pub fn Colony.jumble(edit self) {
  for id in 0..grid.cell_count { @hive.swap(id, walker.any_cell(@hive.cells, edit @rng)) }
}
