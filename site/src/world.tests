import ./fixtures { new_world }
import ./rules/grid { middle }

test "the pace sets how many ticks there are in a second" {
  (pace, ticks) = each((Pace.paused, 0), (Pace.slow, 4), (Pace.normal, 15), (Pace.fast, 150))
  var shown = new_world()
  before = shown.colony.ticks
  for _ in 0..16 { shown.advance(1.0 / 16.0, pace) }
  expect shown.colony.ticks - before == ticks
}

test "a second cut doesn't stop a piece that's still turning" {
  var shown = new_world()
  var expected: comb.Comb = copy shown.colony.hive.cells
  for _ in 0..3 { Piece(middle + 16, 14).turn(edit expected) }

  shown.cut_out(Piece(middle + 16, 14))
  shown.put_back(more_sixths: 3)
  shown.advance(0.1, :paused)
  shown.cut_out(Piece(middle - 16, 14))
  for _ in 0..20 { shown.advance(0.1, :paused) }
  expect shown.cut is none and shown.colony.hive.cells == expected
}

test "a new comb has no piece out of it" {
  var shown = new_world()
  shown.cut_out(Piece(middle, 14))
  shown.upset(:new_comb)
  expect shown.cut is none and shown.colony.hive.cells == comb.bare()
}
