// A round piece of the comb, which can be turned in its place.
import ./comb { Comb }
import ./grid { CellId, cell_count, diagonal, row }

pub const min_radius = 3
pub const max_radius = 28

pub type Radius = Int where min_radius <= it <= max_radius

pub type Piece { pub readonly center: CellId, pub readonly radius: Radius }

// A piece that would overhang the comb's edge is moved toward the middle until it doesn't.
pub fn Piece.new(center: CellId, radius: Radius) -> Piece {
  var piece = Piece { center, radius }
  while not piece.fits() and piece.center != grid.middle {
    piece.center =
      grid.neighbor(piece.center, grid.heading_to(piece.center, grid.middle)) else grid.middle
  }

  piece
}

fn Piece.fits(self) -> Bool {
  for down in -2 * @radius..=2 * @radius {
    for across in -2 * @radius..=2 * @radius {
      if not @reaches(across, down) { continue }
      if not (@offset(across, down) is some(id) and comb.is_in_outline(id)) { return false }
    }
  }

  true
}

fn Piece.offset(self, across: Int, down: Int) -> CellId? {
  grid.crossing(diagonal(@center) + across, row(@center) + down)
}

fn Piece.reaches(self, across: Int, down: Int) -> Bool {
  across * across + across * down + down * down <= @radius * (@radius + 1)
}

pub fn Piece.has(self, id: CellId) -> Bool {
  @reaches(diagonal(id) - diagonal(@center), row(id) - row(@center))
}

// Two lines through the center, 30 degrees apart. Reflecting in one and then the other is a turn of
// 60 degrees, and a reflection only swaps pairs of cells, so it can't lose or copy any.
type Mirror = level | slanted

fn Piece.reflected(self, id: CellId, mirror: Mirror) -> CellId {
  claim if @has(id) { @has(result) } else { result == id }

  if not @has(id) { return id }
  (across, down) = (diagonal(id) - diagonal(@center), row(id) - row(@center))
  match mirror {
    :level => @offset(across + down, -down) else id
    :slanted => @offset(down, across) else id
  }
}

fn Piece.reflect(self, edit cells: Comb, mirror: Mirror) {
  claim is_permutation(cells, old cells)
  claim every id in 0..cell_count { @has(id) or cells[id] == (old cells)[id] }

  for id in 0..cell_count {
    opposite = @reflected(id, mirror)
    if id < opposite { cells.swap(id, opposite) }
  }
}

// Turns the piece a sixth of the way around, clockwise.
pub fn Piece.turn(self, edit cells: Comb) {
  claim is_permutation(cells, old cells)
  claim every id in 0..cell_count { @has(id) or cells[id] == (old cells)[id] }

  @reflect(edit cells, :level)
  @reflect(edit cells, :slanted)
}

// Where `turn` takes a cell.
pub fn Piece.destination(self, id: CellId) -> CellId {
  @reflected(@reflected(id, :level), :slanted)
}
