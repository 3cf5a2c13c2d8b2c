// Where things are in the scene. A cell is one unit wide, x runs right from the comb's center line,
// and y runs down from its top row.
import shading { Vec2, round, vec2 }
import ./rules/comb
import ./rules/grid { CellId }

pub const row_height: F32 = 0.8660254
pub const horizon: F32 = 31

pub data Area { top_left: Vec2, bottom_right: Vec2 }

pub fn Area.size(self) -> Vec2 { @bottom_right - @top_left }

pub fn Area.has(self, at: Vec2) -> Bool {
  @top_left.x <= at.x <= @bottom_right.x and @top_left.y <= at.y <= @bottom_right.y
}

// It's 0 inside the area.
pub fn Area.distance_to(self, at: Vec2) -> F32 {
  (at - at.max(@top_left).min(@bottom_right)).length()
}

pub fn center_of(cell: CellId) -> Vec2 {
  half_cells = 2 * grid.column(cell) + grid.row(cell) % 2 - grid.columns
  vec2(F32(half_cells) / 2, F32(grid.row(cell)) * row_height)
}

// The cell at a place, or none if the comb isn't there.
pub fn cell_at(at: Vec2) -> CellId? {
  above = (at.y / row_height).floor().to_int_clamped(-9, 999)
  candidates = [above, above + 1].filter_map(row => {
    diagonal = round(at.x + F32(grid.columns - row) / 2).to_int_clamped(-999, 999)
    grid.crossing(diagonal, row)
  })

  cell = try candidates.min_by(id => (center_of(id) - at).length())
  if comb.is_in_outline(cell) and (center_of(cell) - at).length() < 0.6 { cell } else { none }
}

// The cells whose centers a round brush passes over, as it's drawn along a line.
pub fn cells_along(from: Vec2, to: Vec2, radius: F32) -> List<CellId> {
  way = to - from
  var swept = List<CellId>()
  for id in 0..grid.cell_count {
    offset = center_of(id) - from
    along = shading.saturate(offset.dot(way) / max(way.length_squared(), 1e-6))
    if (offset - way * along).length() <= radius { swept.push(id) }
  }

  swept
}
