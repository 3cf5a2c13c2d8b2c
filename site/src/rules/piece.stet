// A round piece of the comb, which can be turned in its place.
import ./comb { Comb }
import ./grid { CellId, cell_count, diagonal, row }

pub const min_radius = 3
pub const max_radius = 28

pub type Radius = Int where min_radius <= it <= max_radius

pub type Piece { pub readonly center: CellId, pub readonly radius: Radius }
  // No part of it overhangs the comb's edge.
  claim is_on_the_comb(@center, @radius)

spec fn is_on_the_comb(center: CellId, radius: Radius) -> Bool {
  every down in -2 * radius..2 * radius + 1 {
    every across in -2 * radius..2 * radius + 1 {
      if is_in_circle(radius, across, down) {
        any id in 0..cell_count {
          diagonal(id) == diagonal(center) + across
            and row(id) == row(center) + down
            and comb.is_in_outline(id)
        }
      }
    }
  }
}

// By Pythagoras, in half cells. The knife passes half a cell beyond the radius.
spec fn is_in_circle(radius: Radius, across: Int, down: Int) -> Bool {
  (right, reach) = (2 * across + down, 2 * radius + 1)
  right * right + 3 * down * down <= reach * reach
}

// A piece that would overhang the comb's edge is moved toward the middle until it doesn't.
pub fn Piece.new(center: CellId, radius: Radius) -> Piece {
  claim result.radius == radius
  claim if is_on_the_comb(center, radius) { result.center == center }

  var at = center
  while not fits(at, radius) {
    if at == grid.middle { panic("the comb is too small for the largest piece") }
    at = grid.neighbor(at, grid.heading_to(at, grid.middle)) else grid.middle
  }

  Piece { center: at, radius }
}

fn fits(center: CellId, radius: Radius) -> Bool {
  claim result == is_on_the_comb(center, radius)

  for down in -2 * radius..2 * radius + 1 {
    for across in -2 * radius..2 * radius + 1 {
      if not reaches(radius, across, down) { continue }
      if not (offset(center, across, down) is some(id) and comb.is_in_outline(id)) { return false }
    }
  }

  true
}

fn offset(center: CellId, across: Int, down: Int) -> CellId? {
  grid.crossing(diagonal(center) + across, row(center) + down)
}

fn reaches(radius: Radius, across: Int, down: Int) -> Bool {
  claim result == is_in_circle(radius, across, down)

  across * across + across * down + down * down <= radius * (radius + 1)
}

// How many diagonals and rows a cell is from the center.
fn Piece.place(self, id: CellId) -> (Int, Int) {
  (diagonal(id) - diagonal(@center), row(id) - row(@center))
}

pub fn Piece.has(self, id: CellId) -> Bool {
  claim result == is_in_circle(@radius, diagonal(id) - diagonal(@center), row(id) - row(@center))

  (across, down) = @place(id)
  reaches(@radius, across, down)
}

// Two lines through the center, 30 degrees apart. Reflecting in one and then the other is a turn of
// 60 degrees, and a reflection only swaps pairs of cells, so it can't lose or copy any.
type Mirror = level | slanted

fn Mirror.image(self, across: Int, down: Int) -> (Int, Int) {
  match self {
    :level => (across + down, -down)
    :slanted => (down, across)
  }
}

// The square that `is_on_the_comb` searches takes in the whole circle.
proof fn stays_near(radius: Radius, across: Int, down: Int) {
  require is_in_circle(radius, across, down)
  claim -2 * radius <= across <= 2 * radius and -2 * radius <= down <= 2 * radius
}

fn Piece.reflected(self, id: CellId, mirror: Mirror) -> CellId {
  claim if @has(id) { @has(result) } else { result == id }
  claim if @has(id) { @place(result) == mirror.image(@place(id).0, @place(id).1) }
  claim if @has(id) { comb.is_in_outline(result) }

  if not @has(id) { return id }
  (across, down) = mirror.image(@place(id).0, @place(id).1)
  proof stays_near(@radius, across, down)
  offset(@center, across, down) else id
}

fn Piece.reflect(self, edit cells: Comb, mirror: Mirror) {
  claim is_permutation(cells, old cells)
  claim every id in 0..cell_count { @has(id) or cells[id] == (old cells)[id] }
  claim every id in 0..cell_count { cells[@reflected(id, mirror)] == (old cells)[id] }
  claim if comb.is_whole(old cells) { comb.is_whole(cells) }

  // Reflecting twice gives the same cell, so the cells fall into pairs.
  prove every id in 0..cell_count { @reflected(@reflected(id, mirror), mirror) == id }
  for id in 0..cell_count {
    // A pair has been swapped once the loop has passed the first of them.
    invariant every other in 0..cell_count {
      cells[other]
        == (old cells)[
          if min(other, @reflected(other, mirror)) < id { @reflected(other, mirror) } else { other }
        ]
    }

    opposite = @reflected(id, mirror)
    if id < opposite { cells.swap(id, opposite) }
  }
}

// Turns the piece a sixth of the way around, clockwise.
pub fn Piece.turn(self, edit cells: Comb) {
  claim is_permutation(cells, old cells)
  claim every id in 0..cell_count { @has(id) or cells[id] == (old cells)[id] }
  claim every id in 0..cell_count { cells[@destination(id)] == (old cells)[id] }
  claim if comb.is_whole(old cells) { comb.is_whole(cells) }

  @reflect(edit cells, :level)
  @reflect(edit cells, :slanted)
}

// Where `turn` takes a cell.
pub fn Piece.destination(self, id: CellId) -> CellId {
  claim if @has(id) { @has(result) } else { result == id }

  // A step to the right of the center becomes one down and to the right, and that becomes one down
  // and to the left.
  claim if @has(id) {
    @place(result) == (-@place(id).1, @place(id).0 + @place(id).1)
  }

  @reflected(@reflected(id, :level), :slanted)
}
