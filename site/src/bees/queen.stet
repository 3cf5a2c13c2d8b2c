// The queen's habit: she lays near the young that are already there.
import random { Rng }
import ../rules/comb { Comb, sensing_steps }
import ../rules/grid { CellId, cell_count, steps }
import ../rules/hive { Hive }
import ./census { Census }
import ./walker { Walker }

pub data Queen { body: Walker }

pub fn Queen.step(edit self, edit home: Hive, census: Census, edit rng: Rng) {
  spec before = old home.cells
  spec is_first = every content in before { content is not :young(_) }
  claim every id in 0..cell_count {
    if home.cells[id] != before[id] {
      before[id] is :empty and home.cells[id] == :young(:egg(0)) and steps(@body.at, id) <= 1
    }
  }

  claim every id in 0..cell_count {
    if home.cells[id] != before[id] and not is_first {
      any other in 0..cell_count { before[other] is :young(_) and steps(id, other) <= 2 }
    }
  }

  // She does lay in the cell that she has chosen, once she can touch it, if it's near the young.
  claim if @body.goal is some(chosen) and steps(@body.at, chosen) <= 1 {
    home.cells[chosen] == :young(:egg(0)) or not (is_first or comb.is_near_young(before, chosen))
  }

  claim steps(old @body.at, @body.at) <= 1
  claim home.loads == old home.loads
  claim home.brought_in == old home.brought_in and home.eaten == old home.eaten

  chosen = @choose_cell(home.cells, census) else {
    @body.keep_warm(census, home.cells, edit rng)
    return
  }

  @body.approach(chosen, home.cells)
  if @body.can_touch(chosen) { home.lay(chosen) }
}

// Of the empty cells that she can sense near the young, she likes one that's both close and warm.
fn Queen.choose_cell(self, cells: Comb, census: Census) -> CellId? {
  claim if result is some(chosen) { cells[chosen] is :empty }

  if census.is_famine() { return none }

  var best: CellId? = none, lowest = F32.infinity()
  for id in grid.around(@body.at, sensing_steps) {
    if cells[id] is not :empty or not census.is_warm(id) { continue }
    effort = census.chill(id) + F32(steps(@body.at, id))
    if effort < lowest and (census.young == 0 or comb.is_near_young(cells, id)) {
      (best, lowest) = (id, effort)
    }
  }

  best
}
