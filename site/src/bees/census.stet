// The little that every bee can tell about the whole hive: where it's warm, and what it's short of.
import shading { Vec2 }
import ../places { center_of }
import ../rules/cell { Cell }
import ../rules/comb { Comb }
import ../rules/grid { CellId }

// How far from its warmest point the colony can keep an egg alive.
const warm_radius: F32 = 15

// The counts are of cells.
pub data Census { young: Int = 0, pollen: Int = 0, honey: Int = 0, warmest: CellId = grid.middle }

spec fn Census.is_count_of(self, cells: [Cell]) -> Bool {
  @young == cells.count(content => content is :young(_))
    and @pollen == cells.count(content => content.portions(:pollen) > 0)
    and @honey == cells.count(content => content.portions(:honey) > 0)
}

pub fn Census.of(cells: Comb) -> Census {
  claim result.is_count_of(cells)

  var census = Census {}, total = Vec2.zero()
  for id, content in cells {
    invariant census.is_count_of(cells[..id])

    match content {
      :young(_) => {
        census.young += 1
        total += center_of(id)
      }
      :stored(load) if load.food() == :pollen => census.pollen += 1
      :stored(_) => census.honey += 1
      :air | :empty => continue
    }
  }

  // The young give off the heat, but the comb loses it at the edges.
  if census.young > 0 {
    warmest = (total / F32(census.young)).mix(center_of(grid.middle), 0.17)
    census.warmest = places.cell_at(warmest) else grid.middle
  }

  census
}

// How far a cell is from the warmest one.
pub fn Census.chill(self, cell: CellId) -> F32 { (center_of(cell) - center_of(@warmest)).length() }

pub fn Census.is_warm(self, cell: CellId) -> Bool { @chill(cell) <= warm_radius }

pub fn Census.needs_heating(self, cell: CellId) -> Bool { @young < 200 and @chill(cell) < 4 }

pub fn Census.needs_pollen(self) -> Bool { @pollen < 60 + @young * 4 / 5 }

// A few stray cells of food aren't enough to raise more young on.
pub fn Census.is_famine(self) -> Bool { min(@pollen, @honey) < 10 + @young / 20 }
