// How any bee gets around the comb, one cell at a time.
import random { Rng }
import ../rules/comb { Comb }
import ../rules/grid { CellId, Heading }
import ../rules/piece { Piece }
import ./census { Census }

// `goal` is the cell that she has in mind, if any.
pub data Walker { at: CellId, heading: Heading = 0, goal: CellId? = none, rest_ticks: Size = 0 }

pub fn any_cell(cells: Comb, edit rng: Rng) -> CellId {
  loop {
    id = rng.below(grid.cell_count)
    if cells[id] is not :air { return id }
  }
}

pub fn Walker.anywhere(cells: Comb, edit rng: Rng) -> Walker {
  Walker { at: any_cell(cells, edit rng), heading: rng.below(6), rest_ticks: rng.below(6) }
}

// Spends this tick resting, and returns true, if she has any rest left to take.
pub fn Walker.rests(edit self) -> Bool {
  if @rest_ticks == 0 { return false }
  @rest_ticks -= 1
  true
}

pub fn Walker.can_touch(self, cell: CellId) -> Bool { grid.steps(@at, cell) <= 1 }

pub fn Walker.wander(edit self, cells: Comb, edit rng: Rng) {
  @goal = none
  if rng.below(3) == 0 { @heading = grid.turned(@heading, rng.below(3) - 1) }
  @advance(cells)
}

pub fn Walker.face(edit self, goal: CellId) {
  @goal = goal
  if goal != @at { @heading = grid.heading_to(@at, goal) }
}

pub fn Walker.approach(edit self, goal: CellId, cells: Comb) {
  @face(goal)
  if goal != @at { @advance(cells) }
}

// Wanders, but turns back when it gets cool.
pub fn Walker.keep_warm(edit self, census: Census, cells: Comb, edit rng: Rng) {
  if census.chill(@at) > 12 { @face(census.warmest) }
  @wander(cells, edit rng)
}

pub fn Walker.ride(edit self, cut: Piece) {
  claim @heading == (if cut.has(old @at) { (old @heading + 1) % 6 } else { old @heading })

  if cut.has(@at) {
    (@at, @heading) = (cut.destination(@at), grid.turned(@heading, 1))
  }
}

// Steps forward, or as nearly forward as the comb's edge allows.
fn Walker.advance(edit self, cells: Comb) {
  for swerve in [0, 1, -1, 2, -2, 3] {
    heading = grid.turned(@heading, swerve)
    if grid.neighbor(@at, heading) is some(next) and cells[next] is not :air {
      (@at, @heading) = (next, heading)
      return
    }
  }
}
