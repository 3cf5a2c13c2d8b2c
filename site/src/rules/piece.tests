import ./cell { Cell }
import ./grid { middle }

// No two cells of this comb are alike.
fn numbered() -> Comb { List.filled_by(cell_count, id => Cell.young(:egg(id))) }

test "a turn moves each spoke of the piece to the next one clockwise" (heading: grid.Heading) {
  var cells: Comb = numbered(), from = middle, to = middle
  Piece(middle, 9).turn(edit cells)
  for distance in 1..=10 {
    from = grid.neighbor(from, heading) else panic("off the grid")
    to = grid.neighbor(to, grid.turned(heading, 1)) else panic("off the grid")
    expect cells[to] == :young(:egg(if distance <= 9 { from } else { to }))
  }
}

test "any piece stays on the comb and turns as a whole" (center: CellId, radius: Radius) {
  piece = Piece(center, radius)
  var cells: Comb = numbered()
  piece.turn(edit cells)
  for id in 0..cell_count {
    expect cells[piece.destination(id)] == :young(:egg(id))
    if not piece.has(id) { continue }
    expect comb.is_in_outline(id)
    if grid.neighbor(id, 0) is some(next) and piece.has(next) {
      expect piece.destination(next) == grid.neighbor(piece.destination(id), 1)
    }
  }
}

test "six turns put everything back" {
  piece = Piece(each(0, middle + 11, cell_count - 1), each(min_radius, max_radius))
  var cells: Comb = numbered()
  for _ in 0..6 { piece.turn(edit cells) }
  expect cells == numbered()
}

expect Piece(middle + 11, 14).center == middle + 11

test "a piece of any size fits in the middle, so there's always somewhere to move it" {
  expect Piece(middle, each(min_radius..max_radius + 1)).center == middle
}
