test "a cell's neighbors are exactly the cells that are one step away" (cell: CellId) {
  neighbors = [0, 1, 2, 3, 4, 5].filter_map(heading => neighbor(cell, heading))
  for other in 0..cell_count { expect neighbors.has(other) == (steps(cell, other) == 1) }
}

test "the best first step of a walk leaves one step fewer to go" (from: CellId, to: CellId) {
  left =
    [0, 1, 2, 3, 4, 5].filter_map(heading => neighbor(from, heading)).map(next => steps(next, to))
  expect from == to or left.min() == steps(from, to) - 1
}

test "rows don't wrap around" {
  expect neighbor(columns - 1, 0) is none
  expect nearest(columns - 1, 0, 6, cell => cell == columns) is none
}

test "a tie goes to the cell ahead, so that no direction is favored" (facing: Heading) {
  expect nearest(middle, facing, 3, cell => cell != middle) == neighbor(middle, facing)

  (left, right) = (neighbor(middle, turned(facing, -1)), neighbor(middle, turned(facing, 1)))
  expect nearest(middle, facing, 3, cell => cell == left or cell == right) == right
}

test "the heading to a neighbor is the one that leads there" (cell: CellId, heading: Heading) {
  if neighbor(cell, heading) is some(next) { expect heading_to(cell, next) == heading }
}

test "around lists the cells within reach" (center: CellId) {
  expect around(center, 3)
    == List.filled_by(cell_count, id => id).filter(id => steps(center, id) <= 3)
}
