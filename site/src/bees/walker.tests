// Otherwise a bee could be stuck for good at the comb's edge, which is jagged.
test "a bee gets from any cell to any other by a shortest way" {
  set_time_limit(120s)
  cells = comb.bare()
  for at in 0..grid.cell_count {
    for goal in 0..grid.cell_count {
      if at == goal or cells[at] is :air or cells[goal] is :air { continue }
      var body = Walker { at }
      body.approach(goal, cells)
      expect grid.steps(body.at, goal) == grid.steps(at, goal) - 1
    }
  }
}
