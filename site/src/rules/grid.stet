// The hexagons that the comb is made of. They're numbered in rows from the top left, and each odd
// row sits half a cell to the right.

pub const columns = 80
pub const rows = 72
pub const cell_count = columns * rows

pub type CellId = Int where 0 <= it < cell_count

// The six ways out of a cell, counted clockwise from the right.
pub type Heading = Int where 0 <= it < 6

pub const middle: CellId = 34 * columns + 40

pub fn row(cell: CellId) -> Int { cell / columns }
pub fn column(cell: CellId) -> Int { cell % columns }

// Cells on a line that runs down and to the right have the same diagonal. Distances and turns are
// simpler in diagonals and rows than in columns, which zigzag.
pub fn diagonal(cell: CellId) -> Int { column(cell) - row(cell) / 2 }

// The cell where a diagonal crosses a row, or none if that's off the grid.
pub fn crossing(in_diagonal: Int, in_row: Int) -> CellId? {
  claim if result is some(cell) { diagonal(cell) == in_diagonal and row(cell) == in_row }
  claim every cell in 0..cell_count {
    if diagonal(cell) == in_diagonal and row(cell) == in_row { result == cell }
  }

  if not 0 <= in_row < rows { return none }
  in_column = in_diagonal + in_row / 2
  if 0 <= in_column < columns { in_row * columns + in_column } else { none }
}

const diagonal_steps: [Int; 6] = [1, 0, -1, -1, 0, 1]
const row_steps: [Int; 6] = [0, 1, 1, 0, -1, -1]

pub fn neighbor(cell: CellId, heading: Heading) -> CellId? {
  crossing(diagonal(cell) + diagonal_steps[heading], row(cell) + row_steps[heading])
}

pub fn turned(heading: Heading, sixths: Int) -> Heading { (heading + sixths.floor_mod(6)) % 6 }

// The heading that points most directly from one cell to another.
pub fn heading_to(from: CellId, to: CellId) -> Heading {
  var best: Heading = 0, most = 0
  for heading in 0..6 {
    gain = progress(to, heading) - progress(from, heading)
    if gain > most { (best, most) = (heading, gain) }
  }

  best
}

// How many steps a bee takes to walk from one cell to another.
pub fn steps(from: CellId, to: CellId) -> Int {
  claim (result == 0) == (from == to)
  claim result >= (row(to) - row(from)).abs() and result >= (column(to) - column(from)).abs()

  (across, down) = (diagonal(to) - diagonal(from), row(to) - row(from))
  max(max(across.abs(), down.abs()), (across + down).abs())
}

// It's the length of the shortest walk, since no step gains more than one, and some step gains one.
pub proof fn steps_are_shortest(from: CellId, to: CellId) {
  claim every heading in 0..6 {
    if neighbor(from, heading) is some(next) { steps(next, to) >= steps(from, to) - 1 }
  }

  claim from == to or any heading in 0..6 {
    neighbor(from, heading) is some(next) and steps(next, to) == steps(from, to) - 1
  }
}

// The square of a cell's distance from the middle, by straight line, in half cells.
pub fn remoteness(cell: CellId) -> Int {
  // By Pythagoras. Odd rows sit half a cell to the right, and rows are √3 half cells apart.
  spec across = 2 * (column(cell) - 40) + row(cell) % 2
  claim result == across * across + 3 * (row(cell) - 34) * (row(cell) - 34)

  down = row(cell) - row(middle)
  right = 2 * (diagonal(cell) - diagonal(middle)) + down
  right * right + 3 * down * down
}

// Every cell within `reach` steps.
pub fn around(center: CellId, reach: u8) -> List<CellId> {
  var found = List<CellId>()
  for down in -Int(reach)..=reach {
    for across in -Int(reach)..=reach {
      cell = crossing(diagonal(center) + across, row(center) + down) else continue
      if (across + down).abs() <= reach { found.push(cell) }
    }
  }

  found
}

// The nearest cell that suits, among those within `reach` steps. A tie goes to the cell that lies
// ahead, since always taking the first would drag the whole pattern to one side.
pub fn nearest(
  from: CellId,
  facing: Heading,
  reach: u8,
  suits: pure fn(CellId) -> Bool,
) -> CellId? {
  claim match result {
    some(found) => suits(found) and steps(from, found) <= reach and every cell in 0..cell_count {
      if suits(cell) { steps(from, found) <= steps(from, cell) }
    }
    none => every cell in 0..cell_count {
      if suits(cell) { steps(from, cell) > reach }
    }
  }

  var best: CellId? = none, fewest = Int(reach) + 1
  for y in max(row(from) - reach, 0)..min(row(from) + reach + 1, rows) {
    invariant if best is some(found) {
      suits(found) and steps(from, found) == fewest and fewest <= reach
    } else {
      fewest == reach + 1
    }

    invariant every seen in 0..y * columns {
      if suits(seen) { fewest <= steps(from, seen) }
    }

    for x in max(column(from) - reach, 0)..min(column(from) + reach + 1, columns) {
      invariant every seen in 0..y * columns + x {
        if suits(seen) { fewest <= steps(from, seen) }
      }

      cell = y * columns + x
      if not suits(cell) { continue }
      distance = steps(from, cell)
      wins_tie = distance == fewest and best is some(rival) and is_ahead(cell, rival, facing)
      if distance < fewest or wins_tie { (best, fewest) = (cell, distance) }
    }
  }

  best
}

// Of two cells that are level, the one on the bee's right counts as ahead.
fn is_ahead(cell: CellId, rival: CellId, facing: Heading) -> Bool {
  right = turned(facing, 1)
  (progress(cell, facing), progress(cell, right))
    > (progress(rival, facing), progress(rival, right))
}

// How far a cell lies in one direction, in quarters of a cell.
fn progress(cell: CellId, heading: Heading) -> Int {
  (across, down) = (2 * diagonal_steps[heading] + row_steps[heading], row_steps[heading])
  (2 * diagonal(cell) + row(cell)) * across + 3 * row(cell) * down
}
