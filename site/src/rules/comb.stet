// The whole sheet of cells, and what a bee can tell about the part that's around her.
import ./cell { Cell }
import ./food { Food }
import ./grid { CellId, Heading, cell_count, remoteness, steps }

pub type Comb = List<Cell> where it.size == cell_count

// How many steps away a bee can sense what's in a cell.
pub const sensing_steps = 6

// An egg is laid no more than this many steps from other young.
pub const laying_steps = 2

// A comb with nothing in it. It hangs by its top edge, and is rounded below.
pub fn bare() -> Comb {
  claim is_whole(result)

  List.filled_by(cell_count, id => if is_in_outline(id) { Cell.empty } else { Cell.air })
}

const outline: List<Bool> = List.filled_by(cell_count, id => is_in_rounded_oval(id))

pub fn is_in_outline(id: CellId) -> Bool { outline[id] }

// Whether there are cells all through the outline, and nowhere else.
pub fn is_whole(cells: Comb) -> Bool {
  claim result == every id in 0..cell_count { (cells[id] is not :air) == is_in_outline(id) }

  for id, content in cells {
    if (content is :air) == is_in_outline(id) { return false }
  }

  true
}

fn is_in_rounded_oval(id: CellId) -> Bool {
  // Both are in half cells, measured from the middle of the widest row.
  across = 2 * grid.column(id) + grid.row(id) % 2 - grid.columns
  down = 2 * (grid.row(id) - 26)
  half_height = if down > 0 { 91.0 } else { 84.0 }
  (F64(across) / 78.9).abs().pow(2.3) + (F64(down) / half_height).abs().pow(2.3) < 1.0
}

// Whether a bee who stands at `from` can sense this food in a cell.
pub spec fn senses(cells: Comb, from: CellId, wanted: Food, id: CellId) -> Bool {
  cells[id].portions(wanted) > 0 and steps(from, id) <= 6
}

pub spec fn is_nearest(cells: Comb, from: CellId, wanted: Food, chosen: CellId) -> Bool {
  senses(cells, from, wanted, chosen) and every id in 0..cell_count {
    if senses(cells, from, wanted, id) { steps(from, chosen) <= steps(from, id) }
  }
}

pub fn nearest_food(cells: Comb, from: CellId, facing: Heading, wanted: Food) -> CellId? {
  grid.nearest(from, facing, sensing_steps, id => cells[id].portions(wanted) > 0)
}

pub fn is_near_young(cells: Comb, at: CellId) -> Bool {
  claim result
    == any id in 0..cell_count { cells[id] is :young(_) and steps(at, id) <= laying_steps }

  grid.nearest(at, 0, laying_steps, id => cells[id] is :young(_)) is not none
}

// The empty cell that's nearest the middle.
pub fn innermost_empty(cells: Comb) -> CellId? {
  claim if result is some(found) { cells[found] is :empty }
  claim every id in 0..cell_count {
    if cells[id] is :empty {
      result is some(found) and remoteness(found) <= remoteness(id)
    }
  }

  var best: CellId? = none
  for id, content in cells {
    if content is not :empty { continue }
    if best is some(rival) and remoteness(rival) <= remoteness(id) { continue }
    best = id
  }

  best
}
