// The bees and their hive, moved on one tick at a time.
import random { Rng }
import ../rules/comb { Comb }
import ../rules/grid
import ../rules/hive { Hive }
import ../rules/young
import ./census { Census }
import ./queen { Queen }
import ./walker { Walker }

pub const ticks_per_day = 60
const growth_ticks = ticks_per_day * young.growth_hours / 24

pub type Colony {
  pub readonly hive: Hive,
  pub readonly census: Census,
  pub readonly queen: Queen,
  pub readonly ticks: Size = 0,
  rng: Rng,
}

pub fn Colony.new(cells: Comb, seed: Int) -> Colony {
  rng = random.new(seed)
  Colony {
    hive: Hive(cells),
    census: Census.of(cells),
    queen: Queen { body: Walker { at: grid.middle } },
    rng,
  }
}

pub fn Colony.step(edit self) {
  // The cells take turns, so that the young don't all change in the same instant.
  for id in @ticks % growth_ticks..grid.cell_count by growth_ticks { @hive.grow(id) }

  @queen.step(edit @hive, @census, edit @rng)

  @ticks += 1
  if @ticks % growth_ticks == 0 { @census = Census.of(@hive.cells) }
}
