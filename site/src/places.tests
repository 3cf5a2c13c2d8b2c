test "every part of a cell belongs to that cell" (cell: CellId, degrees: u16) {
  at = center_of(cell) + shading.direction(F32(degrees).to_radians()) * 0.49
  expect cell_at(at) == (if comb.is_in_outline(cell) { some(cell) } else { none })
}

test "there's no cell above, below or beside the comb" {
  expect cell_at(each(vec2(0, -0.7), vec2(0, 63), vec2(41, 22), vec2(-1e9, 1e9))) is none
}
